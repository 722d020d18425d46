// Chooses which of the clocks that may sing goes next. A scheduler only picks a slot in the ring's
// list of singers, so it can't move a clock that the rule doesn't allow.
must only panic explicitly

import random
import ./ring { Ring }
import ./rota { Rota }
import ./tokens
import ./turns { is_next }

pub type Policy =
  | random  // Any bird may be next.
  | rounds  // It goes down the ring, and gives each waiting bird a turn.
  | unfair  // It favors one token for as long as that lasts.

// Only `rounds` has birds in its rota, so the others don't pay for it.
pub type Scheduler { pub readonly policy: Policy, rng: random.Rng, pub readonly rota: Rota }

// It can pick from a ring with these counters, in which `last` has just sung.
pub spec fn Scheduler.is_ready(self, counters: [u32], last: Int) -> Bool {
  @policy is not :rounds or (@rota.counters == counters and @rota.last == last)
}

pub fn Scheduler.new(policy: Policy, rng: random.Rng, ring: Ring) -> Scheduler {
  claim result.policy == policy and result.is_ready(ring.counters, 0)

  var scheduler = Scheduler { policy, rng, rota: Rota.empty() }
  scheduler.begin(ring)
  scheduler
}

// Gets ready to pick from this ring. No clock is below 0, so by default `rounds` begins at the top.
pub fn Scheduler.begin(edit self, ring: Ring, last: Size = 0) {
  proved require last < ring.shape.clocks
  claim @policy == old @policy and @is_ready(ring.counters, last)

  @rota = if @policy is :rounds { Rota.new(ring, last) } else { Rota.empty() }
}

pub fn Scheduler.switch_policy(edit self, ring: Ring) {
  claim @is_ready(ring.counters, 0)

  @policy = Policy.all[(Int(@policy) + 1) % Policy.all.size]
  @begin(ring)
}

// Returns a slot in the ring's list of singers. The list starts in ring order, so `unfair` moves a
// token before the one behind it, as `rounds` does. That keeps tokens apart, and the din long.
pub inline fn Scheduler.pick(edit self, ring: Ring) -> Size {
  proved require @is_ready(ring.counters, @rota.last)
  claim result < ring.singers.size
  claim @policy == old @policy and identical(@rota, old @rota)
  claim if @policy is :rounds { is_next(ring.counters, @rota.last, ring.singers[result]) }

  match @policy {
    :random => @rng.below(ring.singers.size)
    :rounds => ring.slot_of(@rota.first())
    :unfair => ring.singers.size - 1
  }
}

// Takes the ring as it is after the bird that `rounds` picked has sung.
pub inline fn Scheduler.advance(edit self, ring: Ring, singer: Size) {
  proved require is_next(@rota.counters, @rota.last, singer)
  proved require tokens.is_ring(@rota.counters, ring.shape.values)
  proved require tokens.is_move(@rota.counters, ring.counters, singer, ring.shape.values)
  claim @policy == old @policy and @is_ready(ring.counters, singer)

  @rota.advance(ring, singer)
}
