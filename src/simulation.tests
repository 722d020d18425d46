import ./model

type FewClocks = Int where 1 <= it <= 40

fn start(clocks: FewClocks, policy: Policy, seed: u64) -> Simulation {
  Simulation.new(Shape { clocks, values: clocks + 1 }, policy, seed)
}

test "a step is one move that the model allows" (clocks: FewClocks, policy: Policy, seed: u64) {
  var simulation = start(clocks, policy, seed)
  for move in 1..=50 {
    before = copy simulation.ring.counters
    simulation.step()
    expect simulation.moves == move
    expect model.singers(before).any(clock => {
      model.after_move(before, clock, clocks + 1) == simulation.ring.counters
    })
  }
}

test "every scramble settles, and then takes turns" (clocks: FewClocks, policy: Policy, seed: u64) {
  var simulation = start(clocks, policy, seed)
  for _ in 0..3 {
    simulation.thin_to(1)
    holder = Int(simulation.ring.singers[0])
    for turn in 0..2 * clocks {
      expect model.singers(simulation.ring.counters) == [u32((holder + turn) % clocks)]
      simulation.step()
    }

    simulation.scramble()
    expect simulation.moves == 0
  }
}

test "a seed gives the same scrambles under every policy" {
  var one = start(20, :random, 7), other = start(20, :unfair, 7)
  first = copy one.ring.counters
  expect other.ring.counters == first and start(20, :random, 8).ring.counters != first

  one.thin_to(1)
  one.scramble()
  other.scramble()
  expect one.ring.counters == other.ring.counters and one.ring.counters != first
}

test "scrambles reach every state of a small ring" {
  var simulation = start(3, :random, 1), seen = Set<List<u32>>()
  for _ in 0..1000 {
    simulation.scramble()
    seen.add(simulation.ring.counters)
  }

  expect seen.size == 4 * 4 * 4
}

test "scrambling one clock changes it and no other" (clocks: FewClocks, pick: u8, seed: u64) {
  var simulation = start(clocks, :random, seed)
  simulation.thin_to(1)
  before = copy simulation.ring.counters
  simulation.scramble_one(pick % clocks)

  after = simulation.ring.counters
  for clock in 0..clocks {
    expect (after[clock] != before[clock]) == (clock == pick % clocks)
  }

  expect simulation.ring.singers == model.singers(after) and simulation.moves == 0
}

test "a counter turns round in both directions" {
  var simulation = start(3, :random, 1)
  simulation.turn_counter(1, -Int(simulation.ring.counters[1]))
  simulation.turn_counter(1, -1)
  expect simulation.ring.counters[1] == 3
  simulation.turn_counter(1, 1)
  expect simulation.ring.counters[1] == 0
}

test "the start that the seed drew gives the same moves" (
  clocks: FewClocks,
  policy: Policy,
  seed: u64,
) {
  var drawn = start(clocks, policy, seed), given = start(clocks, policy, seed)
  given.set_counters(drawn.ring.counters)
  for _ in 0..50 {
    drawn.step()
    given.step()
    expect given.ring.counters == drawn.ring.counters
  }
}
