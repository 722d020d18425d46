// How long the slowest run keeps a ring from settling. This is only for proofs, and calls none of
// the code that it judges.
import ./given_order { after_move }
import ./rule { Values }
import ./tokens { din, is_entitled }

// Some schedule needs at least this many moves to get from these counters to one bird.
pub spec fn can_take(counters: [u32], values: Values, moves: Int) -> Bool {
  decreases moves

  if moves <= 0 { return true }
  din(counters) > 1 and any clock in 0..counters.size {
    is_entitled(counters, clock)
      and can_take(after_move(counters, clock, values), values, moves - 1)
  }
}

// Some schedule needs this many moves, and none needs more.
pub spec fn slowest_takes(counters: [u32], values: Values, moves: Int) -> Bool {
  can_take(counters, values, moves) and not can_take(counters, values, moves + 1)
}

pub proof fn can_take_fewer(counters: [u32], values: Values, fewer: Int, moves: Int) {
  require fewer <= moves
  decreases moves
  claim if can_take(counters, values, moves) { can_take(counters, values, fewer) }

  if fewer > 0 {
    prove every clock in 0..counters.size {
      if can_take(after_move(counters, clock, values), values, moves - 1) {
        can_take(after_move(counters, clock, values), values, fewer - 1)
      }
    } by {
      can_take_fewer(after_move(counters, clock, values), values, fewer - 1, moves - 1)
    }
  }
}

pub proof fn slowest_is_limit(counters: [u32], values: Values, most: Int, moves: Int) {
  claim if slowest_takes(counters, values, most) {
    can_take(counters, values, moves) == (moves <= most)
  }

  if moves <= most { can_take_fewer(counters, values, moves, most) }
}

pub proof fn settled_takes_none(counters: [u32], values: Values, moves: Int) {
  claim if counters.size >= 1 and slowest_takes(counters, values, moves) {
    (moves == 0) == (din(counters) == 1)
  }

  if counters.size >= 1 { tokens.never_silent(counters) }
  some_clock_is_entitled(counters, counters.size)
}

proof fn some_clock_is_entitled(counters: [u32], end: Int) {
  claim if tokens.din_below(counters, end) >= 1 {
    any clock in 0..end { is_entitled(counters, clock) }
  }
}
