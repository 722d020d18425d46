import ./helpers { ring_of }
import ./model

fn Ring.sing_clock(edit self, clock: u32) {
  @sing(@singers.find(clock) else panic("that clock may not sing"))
}

test "a token passes on, merges with the next or cancels it" {
  var passes = ring_of([0, 1, 1, 2], 5)
  passes.sing_clock(1)
  expect passes.counters == [0, 0, 1, 2] and passes.singers.sorted() == [2, 3]

  var merges = ring_of([0, 1, 2, 2], 5)
  merges.sing_clock(1)
  expect merges.counters == [0, 0, 2, 2] and merges.singers == [2]

  var cancels = ring_of([0, 1, 0, 0], 5)
  cancels.sing_clock(1)
  expect cancels.counters == [0, 0, 0, 0] and cancels.singers == [0]
}

test "a ring has settled once one clock may sing, whatever its counters hold" {
  expect ring_of([5, 5, 2, 2], 6).is_settled()
}

test "a lone clock sings for ever" {
  var ring = ring_of([0], 2)
  for turn in 1..=4 {
    ring.sing(0)
    expect ring.counters == [u32(turn % 2)] and ring.is_settled()
  }
}

test "once settled, each bird takes its turn in order" {
  var ring = ring_of([4, 4, 2, 2], 5)
  for turn in 2..50 {
    expect ring.singers == [u32(turn % 4)]
    ring.sing(0)
  }
}

type Spare = Int where 1 <= it <= 3

test "any moves match the model" (first: u8, others: List<u8>, spare: Spare, picks: List<u8>) {
  values = 1 + others.size + spare
  var counters = ([first] + others).map(byte => u32(byte % values))
  var ring = ring_of(counters, values)
  expect ring.singers == model.singers(counters)

  clocks = List.filled_by(counters.size, clock => u32(clock))
  for pick in picks {
    before = ring.singers.size
    slot = pick % before
    counters = model.after_move(counters, ring.singers[slot], values)
    ring.sing(slot)

    singers = model.singers(counters)
    expect ring.counters == counters and ring.singers.sorted() == singers
    expect 1 <= ring.singers.size <= before
    expect ring.is_settled() == (singers.size == 1)
    expect clocks.filter(clock => ring.may_sing(clock)) == singers
  }
}
