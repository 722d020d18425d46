// Where a given order leads, and how long the slowest schedule keeps a ring from settling. This
// is only for proofs, and calls none of the code that it judges.
import ./rule { Values }
import ./tokens { din, is_entitled, is_move }

pub spec fn after_move(counters: [u32], clock: Int, values: Values) -> [u32] {
  claim if is_entitled(counters, clock) { is_move(counters, result, clock, values) }

  if not is_entitled(counters, clock) { return counters }
  counter = if clock == 0 { u32((counters[0] + 1) % values) } else { counters[clock - 1] }
  counters.with_item_at(clock, counter)
}

pub spec fn after_order(start: [u32], order: [u32], values: Values) -> [u32] {
  last = order.last() else return start
  after_move(after_order(start, order[..order.size - 1], values), last, values)
}

// Each clock in the order may sing when its turn comes.
pub spec fn is_allowed(start: [u32], order: [u32], values: Values) -> Bool {
  every at in 0..order.size {
    is_entitled(after_order(start, order[..at], values), order[at])
  }
}

// The order is allowed from the first of these states, and leads through them for as long as it
// lasts.
pub spec fn keeps_to(states: [List<u32>], order: [u32], values: Values) -> Bool {
  opaque
  states.size >= 1 and is_allowed(states[0], order, values) and every at in 0..states.size {
    if at <= order.size { states[at] == after_order(states[0], order[..at], values) }
  }
}

// The order is allowed, and several birds may sing before each of its moves.
pub spec fn keeps_din_up(start: [u32], order: [u32], values: Values) -> Bool {
  is_allowed(start, order, values)
    and every at in 0..order.size { din(after_order(start, order[..at], values)) > 1 }
}

// The order is allowed, and leaves one bird at its end but no sooner.
pub spec fn settles_at_end(start: [u32], order: [u32], values: Values) -> Bool {
  keeps_din_up(start, order, values) and din(after_order(start, order, values)) == 1
}

// Some schedule needs at least this many moves to get from these counters to one bird.
pub spec fn can_take(counters: [u32], values: Values, moves: Int) -> Bool {
  decreases moves

  if moves <= 0 { return true }
  din(counters) > 1 and any clock in 0..counters.size {
    is_entitled(counters, clock)
      and can_take(after_move(counters, clock, values), values, moves - 1)
  }
}

// Some schedule needs this many moves, and none needs more.
pub spec fn slowest_takes(counters: [u32], values: Values, moves: Int) -> Bool {
  can_take(counters, values, moves) and not can_take(counters, values, moves + 1)
}

pub proof fn can_take_fewer(counters: [u32], values: Values, fewer: Int, moves: Int) {
  require fewer <= moves
  decreases moves
  claim if can_take(counters, values, moves) { can_take(counters, values, fewer) }

  if fewer > 0 {
    prove every clock in 0..counters.size {
      if can_take(after_move(counters, clock, values), values, moves - 1) {
        can_take(after_move(counters, clock, values), values, fewer - 1)
      }
    } by {
      can_take_fewer(after_move(counters, clock, values), values, fewer - 1, moves - 1)
    }
  }
}

pub proof fn slowest_is_limit(counters: [u32], values: Values, most: Int, moves: Int) {
  claim if slowest_takes(counters, values, most) {
    can_take(counters, values, moves) == (moves <= most)
  }

  if moves <= most { can_take_fewer(counters, values, moves, most) }
}

pub proof fn settled_takes_none(counters: [u32], values: Values, moves: Int) {
  claim if counters.size >= 1 and slowest_takes(counters, values, moves) {
    (moves == 0) == (din(counters) == 1)
  }

  if counters.size >= 1 { tokens.never_silent(counters) }
  some_clock_is_entitled(counters, counters.size)
}

proof fn some_clock_is_entitled(counters: [u32], end: Int) {
  claim if tokens.din_below(counters, end) >= 1 {
    any clock in 0..end { is_entitled(counters, clock) }
  }
}
