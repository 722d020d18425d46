import ./helpers { scrambled_run }
import ./model

type UpTo40Clocks = Int where 1 <= it <= 40

test "a step is one move that the model allows" (clocks: UpTo40Clocks, policy: Policy, seed: u64) {
  var simulation = scrambled_run(clocks, policy, seed)
  for move in 1..=50 {
    before = copy simulation.ring.counters
    simulation.step()
    expect simulation.moves == move
    expect model.singers(before).any(clock => {
      model.after_move(before, clock, clocks + 1) == simulation.ring.counters
    })
  }
}

test "every scramble settles, and then takes turns" (
  clocks: UpTo40Clocks,
  policy: Policy,
  seed: u64,
) {
  var simulation = scrambled_run(clocks, policy, seed)
  for _ in 0..3 {
    simulation.thin_to(1)
    recovery_moves = simulation.moves
    holder = Int(simulation.ring.singers[0])
    for turn in 0..2 * clocks {
      expect model.singers(simulation.ring.counters) == [u32((holder + turn) % clocks)]
      simulation.step()
    }

    expect simulation.recovered_after() == recovery_moves
    simulation.scramble()
    expect simulation.moves == 0
  }
}

test "a scramble that leaves one bird needs no moves to recover" {
  var simulation = scrambled_run(4, :random, 1)
  simulation.thin_to(1)
  expect simulation.recovered_after() != 0
  simulation.set_counters([4, 4, 2, 2])
  expect simulation.recovered_after() == 0
}

test "a seed gives the same scrambles under every policy" {
  var one = scrambled_run(20, :random, 7), other = scrambled_run(20, :unfair, 7)
  first = copy one.ring.counters
  expect other.ring.counters == first and scrambled_run(20, :random, 8).ring.counters != first

  one.thin_to(1)
  one.scramble()
  other.scramble()
  expect one.ring.counters == other.ring.counters and one.ring.counters != first
}

test "scrambles reach every state of a small ring" {
  var simulation = scrambled_run(3, :random, 1), seen = Set<List<u32>>()
  for _ in 0..1000 {
    simulation.scramble()
    seen.add(simulation.ring.counters)
  }

  expect seen.size == 4 * 4 * 4
}

test "scrambling one clock changes it and no other" (clocks: UpTo40Clocks, pick: u8, seed: u64) {
  var simulation = scrambled_run(clocks, :random, seed)
  simulation.thin_to(1)
  before = copy simulation.ring.counters
  simulation.scramble_one(pick % clocks)

  after = simulation.ring.counters
  for clock in 0..clocks {
    expect (after[clock] != before[clock]) == (clock == pick % clocks)
  }

  expect simulation.ring.singers == model.singers(after) and simulation.moves == 0
}

test "an adjusted counter wraps round in both directions" {
  var simulation = scrambled_run(3, :random, 1)
  simulation.adjust_counter(1, -Int(simulation.ring.counters[1]))
  simulation.adjust_counter(1, -1)
  expect simulation.ring.counters[1] == 3
  simulation.adjust_counter(1, 1)
  expect simulation.ring.counters[1] == 0
}

test "the start that the seed drew gives the same moves" (
  clocks: UpTo40Clocks,
  policy: Policy,
  seed: u64,
) {
  var drawn = scrambled_run(clocks, policy, seed), given = scrambled_run(clocks, policy, seed)
  given.set_counters(drawn.ring.counters)
  for _ in 0..50 {
    drawn.step()
    given.step()
    expect given.ring.counters == drawn.ring.counters
  }
}

test "an order is followed, and then the ring recovers" (
  clocks: UpTo40Clocks,
  policy: Policy,
  seed: u64,
  picks: List<u8>,
) {
  var run = scrambled_run(clocks, policy, seed)
  order = model.allowed_order(run.ring.counters, clocks + 1, picks)
  expect run.follow(order) is none
  for clock in order {
    expect run.is_following_order()
    expected = model.after_move(run.ring.counters, clock, clocks + 1)
    run.step()
    expect run.ring.counters == expected
  }

  expect not run.is_following_order()
  run.thin_to(1)
  expect model.singers(run.ring.counters).size == 1
}

test "an order ends at the first move that the model forbids" (
  seed: u64,
  picks: List<u8>,
  guesses: List<u8>,
) {
  var run = scrambled_run(4, :random, seed), counters = copy run.ring.counters
  order = model.allowed_order(counters, 5, picks) + guesses.map(guess => u32(guess % 4))
  forbidden = run.follow(order)
  for at, clock in order {
    if not model.singers(counters).has(clock) {
      expect forbidden == ForbiddenMove { move: at + 1, clock: clock + 1 }
      expect run.ring.counters == counters and not run.is_following_order()
      return
    }

    counters = model.after_move(counters, clock, 5)
    run.step()
  }

  expect forbidden is none
}
