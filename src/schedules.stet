// How long the slowest schedule keeps a ring from settling, which is what `check` works out. This
// is only for proofs, and calls none of the code that it judges.
import ./rule { Values }
import ./tokens { din, is_entitled, is_move }

pub spec fn after_move(counters: [u32], clock: Int, values: Values) -> [u32] {
  claim if is_entitled(counters, clock) { is_move(counters, result, clock, values) }

  if not is_entitled(counters, clock) { return counters }
  counter = if clock == 0 { u32((counters[0] + 1) % values) } else { counters[clock - 1] }
  counters.with_item_at(clock, counter)
}

// Some schedule needs at least this many moves to get from these counters to one bird.
pub spec fn can_take(counters: [u32], values: Values, moves: Int) -> Bool {
  decreases moves

  if moves <= 0 { return true }
  din(counters) > 1 and any clock in 0..counters.size {
    is_entitled(counters, clock)
      and can_take(after_move(counters, clock, values), values, moves - 1)
  }
}

// Some schedule needs this many moves, and none needs more.
pub spec fn slowest_takes(counters: [u32], values: Values, moves: Int) -> Bool {
  can_take(counters, values, moves) and not can_take(counters, values, moves + 1)
}

pub proof fn can_take_fewer(counters: [u32], values: Values, fewer: Int, moves: Int) {
  require fewer <= moves
  decreases moves
  claim if can_take(counters, values, moves) { can_take(counters, values, fewer) }

  if fewer > 0 {
    prove every clock in 0..counters.size {
      if can_take(after_move(counters, clock, values), values, moves - 1) {
        can_take(after_move(counters, clock, values), values, fewer - 1)
      }
    } by {
      can_take_fewer(after_move(counters, clock, values), values, fewer - 1, moves - 1)
    }
  }
}

pub proof fn settled_takes_none(counters: [u32], values: Values, moves: Int) {
  claim if counters.size >= 1 and slowest_takes(counters, values, moves) {
    (moves == 0) == (din(counters) == 1)
  }

  if counters.size >= 1 { tokens.never_silent(counters) }
  some_clock_is_entitled(counters, counters.size)
}

proof fn some_clock_is_entitled(counters: [u32], end: Int) {
  claim if tokens.din_below(counters, end) >= 1 {
    any clock in 0..end { is_entitled(counters, clock) }
  }
}
