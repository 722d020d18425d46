// A slow and obvious ring, written from the words of SPEC.md. It calls none of the program's code.

pub fn singers(counters: [u32]) -> List<u32> {
  var found = List<u32>()
  if counters[0] == counters[counters.size - 1] { found.push(0) }
  for clock in 1..counters.size {
    if counters[clock] != counters[clock - 1] { found.push(u32(clock)) }
  }

  found
}

pub fn after_move(counters: [u32], clock: Int, values: Int) -> List<u32> {
  var after = copy counters
  after[clock] = if clock == 0 { u32((Int(counters[0]) + 1) % values) } else { counters[clock - 1] }
  after
}
