// Why every ring recovers, whatever its size and whoever is picked. This is only for proofs.
//
// There are more values than clocks, so the first clock soon advances to a value that no other
// holds. It then can't sing again until every clock has copied that value, which leaves one token.
// Meanwhile every other move carries a token nearer the end of the ring. `moves_left` adds up
// both, and falls with each move until the ring has settled.
import ./tokens { din, din_below, is_entitled, is_move, is_ring }

// No ring of this many clocks takes more moves to settle.
pub spec fn most_moves(clocks: Int) -> Int { 3 * clocks * (clocks - 1) / 2 }

// A turn of the first clock counts as a whole lap, since it may start a new token.
pub spec fn moves_left(counters: [u32], values: Int) -> Int {
  opaque
  turns_to_fresh(counters, values, 0) * counters.size + distance_left(counters, counters.size)
}

// From any state and under any schedule, `most_moves` moves leave exactly one bird.
//
// This is the argument's conclusion about the rule itself, so nothing calls it. `Simulation` claims
// the same bound of the runs that this program makes, and gets it from the same two lemmas, a move
// at a time: `moves_left_is_bounded` and `stays_on_time`.
pub proof fn every_run_settles(states: [List<u32>], movers: [Int], values: Int) {
  require states.size == movers.size + 1, is_ring(states[0], values)
  require every at in 0..movers.size { is_move(states[at], states[at + 1], movers[at], values) }
  claim if movers.size >= most_moves(states[0].size) { din(states[movers.size]) == 1 }

  progress_of_run(states, movers, values, movers.size)
  moves_left_is_bounded(states[movers.size], values)
}

proof fn progress_of_run(states: [List<u32>], movers: [Int], values: Int, moves: Int) {
  require states.size == movers.size + 1, is_ring(states[0], values), 0 <= moves <= movers.size
  require every at in 0..movers.size { is_move(states[at], states[at + 1], movers[at], values) }
  claim is_ring(states[moves], values) and states[moves].size == states[0].size
  claim is_on_time(states[moves], values, moves)

  if moves == 0 {
    moves_left_is_bounded(states[0], values)
  } else {
    progress_of_run(states, movers, values, moves - 1)
    stays_on_time(states[moves - 1], states[moves], movers[moves - 1], values, moves - 1)
  }
}

// A ring that has made this many moves has settled, or will have by `most_moves`.
pub spec fn is_on_time(counters: [u32], values: Int, moves: Int) -> Bool {
  din(counters) == 1 or moves + moves_left(counters, values) <= most_moves(counters.size)
}

pub proof fn moves_left_is_bounded(counters: [u32], values: Int) {
  require is_ring(counters, values)
  claim 0 <= moves_left(counters, values) <= most_moves(counters.size)
  claim din(counters) == 1 or moves_left(counters, values) >= 1

  spec clocks = counters.size
  tokens.never_silent(counters)
  fresh_value_is_near(counters, values)
  distance_is_bounded(counters, clocks)
}

pub proof fn stays_on_time(before: [u32], after: [u32], clock: Int, values: Int, moves: Int) {
  require is_ring(before, values), is_move(before, after, clock, values)
  require is_on_time(before, values, moves)
  claim is_on_time(after, values, moves + 1)

  tokens.din_after_move(before, after, clock, values)
  tokens.never_silent(before)
  if din(before) > 1 { move_makes_progress(before, after, clock, values) }
}

pub proof fn move_makes_progress(before: [u32], after: [u32], clock: Int, values: Int) {
  require is_ring(before, values), is_move(before, after, clock, values), din(before) > 1
  claim moves_left(after, values) < moves_left(before, values)

  spec clocks = before.size
  spec turns = turns_to_fresh(before, values, 0)
  spec turns_after = if clock == 0 { turns - 1 } else { turns }
  fresh_value_is_near(before, values)
  distance_after_move(before, after, clock, values, clocks)
  if clock == 0 and turns == 0 { fresh_value_fills(before, clocks) }

  // The value that the first clock was heading for is still fresh.
  prove advanced(after, turns_after, values) == advanced(before, turns, values)
  first_fresh_is_nearest(after, values, 0, turns_after)
}

// Any clocks that hold this value are an unbroken run from the first.
spec fn is_fresh(counters: [u32], value: Int) -> Bool {
  every clock in 1..counters.size { counters[clock] != value or counters[clock - 1] == value }
}

// The first clock's counter after this many of its turns, which is less than `values`.
spec fn advanced(counters: [u32], turns: Int, values: Int) -> Int {
  sum = (counters.first() else 0) + turns
  if sum < values { sum } else { sum - values }
}

// The fewest turns, from `from` up, that bring the first clock to a fresh value.
spec fn turns_to_fresh(counters: [u32], values: Int, from: Int) -> Int {
  decreases counters.size - from
  claim result >= from
  claim result >= counters.size or is_fresh(counters, advanced(counters, result, values))

  if from >= counters.size or is_fresh(counters, advanced(counters, from, values)) { return from }
  turns_to_fresh(counters, values, from + 1)
}

proof fn first_fresh_is_nearest(counters: [u32], values: Int, from: Int, turns: Int) {
  require from <= turns, is_fresh(counters, advanced(counters, turns, values))
  decreases turns - from
  claim turns_to_fresh(counters, values, from) <= turns

  if from < turns { first_fresh_is_nearest(counters, values, from + 1, turns) }
}

// The other clocks are too few to hold all of the first one's next values.
proof fn fresh_value_is_near(counters: [u32], values: Int) {
  require is_ring(counters, values)
  claim turns_to_fresh(counters, values, 0) < counters.size

  spec held = counters[1..].map(counter => Int(counter))
  spec tries = range_list(0, counters.size)
  if turns_to_fresh(counters, values, 0) >= counters.size {
    pigeonhole(tries, turns => advanced(counters, turns, values), held)
  }
}

// If a fresh first value has come all the way round, the first clock has the only token.
proof fn fresh_value_fills(counters: [u32], end: Int) {
  require 1 <= end <= counters.size, is_fresh(counters, counters[0])
  require counters[end - 1] == counters[0]
  claim din_below(counters, end) <= 1

  if end > 1 { fresh_value_fills(counters, end - 1) }
}

// How far the tokens in `1..end` have to go, in all, to leave the end of the ring.
spec fn distance_left(counters: [u32], end: Int) -> Int {
  if end <= 1 { return 0 }
  distance_left(counters, end - 1)
    + if is_entitled(counters, end - 1) { counters.size - (end - 1) } else { 0 }
}

proof fn distance_is_bounded(counters: [u32], end: Int) {
  require 1 <= end <= counters.size
  claim 0 <= 2 * distance_left(counters, end) <= (end - 1) * (2 * counters.size - end)
  claim distance_left(counters, end) >= din_below(counters, end) - 1

  if end > 1 { distance_is_bounded(counters, end - 1) }
}

proof fn distance_after_move(before: [u32], after: [u32], clock: Int, values: Int, end: Int) {
  require is_ring(before, values), is_move(before, after, clock, values), 1 <= end <= before.size

  spec spent = if 1 <= clock < end { before.size - clock } else { 0 }
  spec passed_on = if clock + 1 < end { before.size - (clock + 1) } else { 0 }
  claim distance_left(after, end) <= distance_left(before, end) - spent + passed_on

  if end > 1 { distance_after_move(before, after, clock, values, end - 1) }
}
