import ./helpers { ring_of }

// Returns the clocks that sing, counted from 1.
fn picks(policy: Policy, start: List<u32>, moves: Size) -> List<Size> {
  var ring = ring_of(start), clocks = List<Size>()
  var scheduler = Scheduler.new(policy, random.new(1), ring)
  for _ in 0..moves { clocks.push(scheduler.move_next(edit ring) + 1) }
  clocks
}

test "random picks each singer about as often" {
  ring = ring_of([0, 2, 0])
  var scheduler = Scheduler.new(:random, random.new(1), ring), clocks = List<Size>()
  for _ in 0..3000 {
    var moved = copy ring
    clocks.push(scheduler.move_next(edit moved))
  }

  for clock in 0..3 { expect 900 < clocks.count(picked => picked == clock) < 1100 }
}

test "rounds goes down the ring, even as the din thins" {
  expect picks(:rounds, [0, 1, 2, 3, 4], 10) == [5, 4, 3, 2, 5, 4, 3, 5, 4, 5]
  expect picks(:rounds, [0], 3) == [1, 1, 1]
}

test "unfair keeps to one token" {
  expect picks(:unfair, [0, 1, 1, 2, 2, 2], 6) == [4, 5, 6, 2, 3, 4]
}

test "switching reaches each policy and comes back" {
  ring = ring_of([0])
  var scheduler = Scheduler.new(:random, random.new(1), ring)
  for expected in [Policy.rounds, :unfair, :random] {
    scheduler.switch_policy(ring)
    expect scheduler.policy == expected
  }
}
