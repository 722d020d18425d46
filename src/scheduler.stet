// Chooses which of the clocks that may sing goes next. A scheduler only picks a slot in the ring's
// list of singers, so it can't move a clock that the rule doesn't allow.
must only panic explicitly

import random

pub type Policy =
  | random  // Any bird may be next.
  | rounds  // It goes round the birds that are waiting.
  | unfair  // It favors one token for as long as that lasts.

pub type Scheduler { pub readonly policy: Policy, rng: random.Rng, last_slot: Size = 0 }

pub fn Scheduler.new(policy: Policy, rng: random.Rng) -> Scheduler { Scheduler { policy, rng } }

pub fn Scheduler.switch_policy(edit self) {
  @policy = Policy.all[(Int(@policy) + 1) % Policy.all.size]
}

// Returns a slot in a list of this many singers. The list starts in ring order, so `rounds` and
// `unfair` both move a token before the one behind it. That keeps tokens apart, and the din long.
pub fn Scheduler.pick(edit self, singers: Size) -> Size {
  require singers >= 1
  claim result < singers

  @last_slot = match @policy {
    :random => @rng.below(singers)
    :rounds => if 1 <= @last_slot <= singers { @last_slot - 1 } else { singers - 1 }
    :unfair => singers - 1
  }

  @last_slot
}
