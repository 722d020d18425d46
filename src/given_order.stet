// Where a given order of moves leads, and whether the rule allows it. This is only for proofs, and
// calls none of the code that it judges.
import ./rule { Values }
import ./tokens { din, is_entitled, is_move }

pub spec fn after_move(counters: [u32], clock: Int, values: Values) -> [u32] {
  claim if is_entitled(counters, clock) { is_move(counters, result, clock, values) }

  if not is_entitled(counters, clock) { return counters }
  counter = if clock == 0 { u32((counters[0] + 1) % values) } else { counters[clock - 1] }
  counters.with_item_at(clock, counter)
}

pub spec fn after_order(start: [u32], order: [u32], values: Values) -> [u32] {
  last = order.last() else return start
  after_move(after_order(start, order[..order.size - 1], values), last, values)
}

// Each clock in the order may sing when its turn comes.
pub spec fn is_allowed(start: [u32], order: [u32], values: Values) -> Bool {
  every at in 0..order.size {
    is_entitled(after_order(start, order[..at], values), order[at])
  }
}

// The order is allowed from the first of these states, and leads through them for as long as it
// lasts.
pub spec fn keeps_to(states: [List<u32>], order: [u32], values: Values) -> Bool {
  opaque
  states.size >= 1 and is_allowed(states[0], order, values) and every at in 0..states.size {
    if at <= order.size { states[at] == after_order(states[0], order[..at], values) }
  }
}

// The order is allowed, and several birds may sing before each of its moves.
pub spec fn keeps_din_up(start: [u32], order: [u32], values: Values) -> Bool {
  is_allowed(start, order, values)
    and every at in 0..order.size { din(after_order(start, order[..at], values)) > 1 }
}

// The order is allowed, and leaves one bird at its end but no sooner.
pub spec fn settles_at_end(start: [u32], order: [u32], values: Values) -> Bool {
  keeps_din_up(start, order, values) and din(after_order(start, order, values)) == 1
}
