// A slow and obvious ring, written from the words of SPEC.md. It calls none of the program's code.

pub fn singers(counters: [u32]) -> List<u32> {
  var found = List<u32>()
  if counters[0] == counters[counters.size - 1] { found.push(0) }
  for clock in 1..counters.size {
    if counters[clock] != counters[clock - 1] { found.push(u32(clock)) }
  }

  found
}

pub fn after_move(counters: [u32], clock: Int, values: Int) -> List<u32> {
  var after = copy counters
  after[clock] = if clock == 0 { u32((Int(counters[0]) + 1) % values) } else { counters[clock - 1] }
  after
}

// Makes up an order that the rule allows, with a move for each pick.
pub fn allowed_order(start: [u32], values: Int, picks: [u8]) -> List<u32> {
  var counters = copy start, order = List<u32>()
  for pick in picks {
    waiting = singers(counters)
    clock = waiting[pick % waiting.size]
    order.push(clock)
    counters = after_move(counters, clock, values)
  }

  order
}

// The bird that `rounds` picks, in the words of README.md.
pub fn next_in_round(counters: [u32], just_sang: u32?) -> u32 {
  waiting = singers(counters)
  below = waiting.filter(clock => just_sang is some(last) and clock < last)
  below.max() else waiting.max() else panic("some clock can always move")
}
