fn picks(policy: Policy, list_sizes: [Size]) -> List<Size> {
  var scheduler = Scheduler.new(policy, random.new(1)), slots = List<Size>()
  for singers in list_sizes { slots.push(scheduler.pick(singers)) }
  slots
}

test "random picks each singer about as often" {
  slots = picks(:random, List.filled(3000, 3))
  for slot in 0..3 { expect 900 < slots.count(picked => picked == slot) < 1100 }
}

test "rounds goes round the list, even as it shrinks" {
  expect picks(:rounds, [3, 3, 3, 3, 3]) == [2, 1, 0, 2, 1]
  expect picks(:rounds, [5, 3, 3, 1, 1]) == [4, 2, 1, 0, 0]
}

test "unfair keeps to one slot" { expect picks(:unfair, [3, 3, 3, 2]) == [2, 2, 2, 1] }

test "switching reaches each policy and comes back" {
  var scheduler = Scheduler.new(:random, random.new(1))
  for expected in [Policy.rounds, :unfair, :random] {
    scheduler.switch_policy()
    expect scheduler.policy == expected
  }
}
