// The rule in the words of SPEC.md, and what follows from it for one move. This is only for proofs,
// and calls none of the code that it judges.

pub spec fn is_entitled(counters: [u32], clock: Int) -> Bool {
  if clock < 0 or clock >= counters.size {
    false
  } else if clock == 0 {
    counters[0] == counters[counters.size - 1]
  } else {
    counters[clock] != counters[clock - 1]
  }
}

// An entitled clock advances if it's the first, and otherwise copies. No other counter changes.
pub spec fn is_move(before: [u32], after: [u32], clock: Int, values: Int) -> Bool {
  is_entitled(before, clock)
    and after.size == before.size
    and values >= 1
    and after[clock] == (if clock == 0 { (before[0] + 1) % values } else { before[clock - 1] })
    and every other in 0..before.size { other == clock or after[other] == before[other] }
}

pub spec fn is_ring(counters: [u32], values: Int) -> Bool {
  1 <= counters.size < values and every clock in 0..counters.size { counters[clock] < values }
}

pub spec fn successor(clock: Int, clocks: Int) -> Int {
  if clock == clocks - 1 { 0 } else { clock + 1 }
}

// The number of clocks that are entitled to sing.
pub spec fn din(counters: [u32]) -> Int { din_below(counters, counters.size) }

pub spec fn din_below(counters: [u32], end: Int) -> Int {
  claim 0 <= result <= max(end, 0)

  if end <= 0 {
    0
  } else {
    din_below(counters, end - 1) + Int(is_entitled(counters, end - 1))
  }
}

// Each of these clocks made the move from one state to the next.
pub spec fn is_run(states: [List<u32>], sang: [u32], values: Int) -> Bool {
  opaque
  states.size == sang.size + 1
    and every move in 0..sang.size { is_move(states[move], states[move + 1], sang[move], values) }
}

// Several birds may sing in each of these states.
pub spec fn is_unsettled(states: [List<u32>]) -> Bool {
  every at in 0..states.size { din(states[at]) > 1 }
}

// Several birds could sing until this many moves had been made, and just one ever since.
pub spec fn settled_after(states: [List<u32>], moves: Int) -> Bool {
  0 <= moves < states.size and every at in 0..states.size {
    if at < moves { din(states[at]) > 1 } else { din(states[at]) == 1 }
  }
}

// Just this many of the moves between these states were made while several birds could sing.
pub spec fn is_noisy_for(states: [List<u32>], moves: Int) -> Bool {
  opaque
  settled_after(states, moves) or (is_unsettled(states) and moves == states.size - 1)
}

pub proof fn never_silent(counters: [u32]) {
  require counters.size >= 1
  claim din(counters) >= 1

  silence_spreads(counters, counters.size)
}

// Silent clocks all hold the first one's value, which would wake the first.
proof fn silence_spreads(counters: [u32], end: Int) {
  require 1 <= end <= counters.size
  claim if din_below(counters, end) == 0 {
    counters[end - 1] == counters[0] and not is_entitled(counters, 0)
  }

  if end > 1 { silence_spreads(counters, end - 1) }
}

// A move spends the mover's token, and can only give one to its successor or take that one's away.
pub proof fn din_after_move(before: [u32], after: [u32], clock: Int, values: Int) {
  require is_ring(before, values), is_move(before, after, clock, values)

  spec next = successor(clock, before.size)
  claim is_ring(after, values)
  claim next == clock or not is_entitled(after, clock)
  claim every other in 0..before.size {
    other == clock or other == next or is_entitled(after, other) == is_entitled(before, other)
  }

  claim din(after)
    == din(before)
      - Int(next != clock)
      + Int(is_entitled(after, next))
      - Int(is_entitled(before, next))
  claim din(after) <= din(before)
}
