// Chooses which of the clocks that may sing goes next. A scheduler moves a clock by its slot in the
// ring's list of singers, so it can't move one that the rule doesn't allow.
must only panic explicitly

import random
import ./ring { Ring }
import ./rounds_queue { RoundsQueue }
import ./rounds_rule { is_next }
import ./tokens

pub type Policy =
  | random  // Any bird may be next.
  | rounds  // It goes down the ring, and gives each waiting bird a turn.
  | unfair  // It favors one token for as long as that lasts.

// Only `rounds` has birds in its queue, so the others don't pay for it.
pub type Scheduler { pub readonly policy: Policy, rng: random.Rng, pub readonly queue: RoundsQueue }

// It can pick from a ring with these counters, in which `last` has just sung, or else none has.
pub spec fn Scheduler.is_ready(self, counters: [u32], last: Int?) -> Bool {
  @policy is not :rounds or (@queue.counters == counters and @queue.last == last)
}

pub fn Scheduler.new(policy: Policy, rng: random.Rng, ring: Ring) -> Scheduler {
  claim result.policy == policy and result.is_ready(ring.counters, none)

  var scheduler = Scheduler { policy, rng, queue: RoundsQueue.empty() }
  scheduler.begin(ring)
  scheduler
}

// Gets ready to pick from this ring, going on from `last` if a clock has just sung.
pub fn Scheduler.begin(edit self, ring: Ring, last: Size? = none) {
  proved require if last is some(singer) { singer < ring.shape.clocks }
  claim @policy == old @policy and @is_ready(ring.counters, last)

  @queue = if @policy is :rounds { RoundsQueue.new(ring, last) } else { RoundsQueue.empty() }
}

pub fn Scheduler.switch_policy(edit self, ring: Ring) {
  claim @is_ready(ring.counters, none)

  @policy = Policy.all[(Int(@policy) + 1) % Policy.all.size]
  @begin(ring)
}

// Picks a bird, lets it sing and returns its clock. The list of singers starts in ring order, so
// `unfair` moves a token before the one behind it, as `rounds` does. That keeps tokens apart, and
// the din long.
pub inline fn Scheduler.move_next(edit self, edit ring: Ring) -> Size {
  proved require @is_ready(ring.counters, @queue.last)
  claim @policy == old @policy and @is_ready(ring.counters, result)
  claim ring.shape == old ring.shape and ring.singers.size <= old ring.singers.size
  claim any clock in old ring.singers { clock == result }
  claim tokens.is_move(old ring.counters, ring.counters, result, ring.shape.values)
  claim if @policy is :rounds { is_next(old ring.counters, old @queue.last, result) }

  match @policy {
    :random => ring.sing(@rng.below(ring.singers.size))
    :rounds => {
      clock = ring.sing(ring.slot_of(@queue.first()))
      @queue.advance(ring, clock)
      clock
    }
    :unfair => ring.sing(ring.singers.size - 1)
  }
}
