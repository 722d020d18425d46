// Chooses which of the clocks that may sing goes next. A scheduler only picks a slot in the ring's
// list of singers, so it can't move a clock that the rule doesn't allow.
must only panic explicitly

import random
import ./ring { Ring }
import ./rota { Rota }

pub type Policy =
  | random  // Any bird may be next.
  | rounds  // It goes down the ring, and gives each waiting bird a turn.
  | unfair  // It favors one token for as long as that lasts.

// Only `rounds` has birds in its rota, so the others don't pay for it.
pub type Scheduler { pub readonly policy: Policy, rng: random.Rng, rota: Rota }

pub fn Scheduler.new(policy: Policy, rng: random.Rng, ring: Ring) -> Scheduler {
  var scheduler = Scheduler { policy, rng, rota: Rota.empty() }
  scheduler.begin(ring)
  scheduler
}

// Gets ready to pick from this ring. No clock is below 0, so by default `rounds` begins at the top.
pub fn Scheduler.begin(edit self, ring: Ring, below: Size = 0) {
  @rota = if @policy is :rounds { Rota.new(ring, below) } else { Rota.empty() }
}

pub fn Scheduler.switch_policy(edit self, ring: Ring) {
  @policy = Policy.all[(Int(@policy) + 1) % Policy.all.size]
  @begin(ring)
}

// Returns a slot in the ring's list of singers. The list starts in ring order, so `unfair` moves a
// token before the one behind it, as `rounds` does. That keeps tokens apart, and the din long.
pub inline fn Scheduler.pick(edit self, ring: Ring) -> Size {
  claim result < ring.singers.size

  match @policy {
    :random => @rng.below(ring.singers.size)
    :rounds => ring.slot_of(@rota.first())
    :unfair => ring.singers.size - 1
  }
}

// Takes the ring as it is after the bird that was picked has sung.
pub inline fn Scheduler.advance(edit self, ring: Ring) {
  if @policy is :rounds { @rota.advance(ring) }
}
