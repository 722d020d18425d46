import ./model

fn all_states(clocks: Int, values: Int) -> List<List<u32>> {
  var states: List<List<u32>> = [[]]
  for _ in 0..clocks {
    var longer = List<List<u32>>()
    for state in states {
      for value in 0..values { longer.push([u32(value)] + state) }
    }

    states = longer
  }

  states
}

// Runs the model down every schedule at once, until none has more than one singer.
fn model_most_moves(starts: [List<u32>], values: Int) -> Int {
  var noisy = starts.filter(state => model.singers(state).size > 1), moves = 0
  while not noisy.is_empty() {
    var reached = Set<List<u32>>()
    for state in noisy {
      for clock in model.singers(state) { reached.add(model.after_move(state, clock, values)) }
    }

    noisy = reached.keys().filter(state => model.singers(state).size > 1)
    moves += 1
  }

  moves
}

test "small rings recover, in as many moves as the model takes" {
  clocks = each(1..=5)
  values = clocks + each(1, 2)
  report = try_all(Shape { clocks, values })
  states = all_states(clocks, values)
  expect report.states == states.size
  expect report.settled_states == states.count(state => model.singers(state).size == 1)
  expect report.most_moves == model_most_moves(states, values)
  expect report.most_moves == model_most_moves([report.slowest_start], values)
}

test "the slowest order takes the lowest clock that the model finds as slow" {
  clocks = each(1..=5)
  values = clocks + each(1, 2)
  report = try_all(Shape { clocks, values })
  expect report.slowest_order.size == report.most_moves

  var counters = copy report.slowest_start
  for done, clock in report.slowest_order {
    slowest = model.singers(counters).filter(singer => {
      model_most_moves([model.after_move(counters, singer, values)], values)
        == report.most_moves - done - 1
    })

    expect clock == slowest.min()
    counters = model.after_move(counters, clock, values)
  }

  expect model.singers(counters).size == 1
}

test "too few values let the din go on for ever" {
  expect try_all_under(5, 3, dijkstra) fails BrokenRule { flaw: :endless, .. }
}

test "a ring with no first clock falls silent" {
  expect try_all_under(
    3,
    4,
    (_, own, predecessor, values) => dijkstra(false, own, predecessor, values),
  ) fails BrokenRule { flaw: :silent, counters: [0, 0, 0] }
}

test "a clock that copies wrongly is caught making more din" {
  expect try_all_under(3, 4, (is_first, own, predecessor, values) => {
    counter = try dijkstra(is_first, own, predecessor, values)
    if is_first { counter } else { u32((counter + 1) % values) }
  }) fails BrokenRule { flaw: :louder, counters: [1, 0, 0] }
}

test "a first clock that doesn't advance is caught keeping the bellows" {
  expect try_all_under(3, 4, (is_first, own, predecessor, values) => {
    counter = try dijkstra(is_first, own, predecessor, values)
    if is_first { own } else { counter }
  }) fails BrokenRule { flaw: :out_of_turn, counters: [0, 0, 0] }
}

test "a ring with too many states is refused" {
  expect try_all(Shape { clocks: 10, values: 11 }) fails TooManyStates {}
  expect try_all(Shape { clocks: 3, values: 1001 }) fails TooManyStates {}
  expect try_all(Shape { clocks: 0xffff_fffe, values: 0xffff_ffff }) fails TooManyStates {}
}

// The proofs are about Dijkstra's rule, where there's no flaw to find. The rest of this file gives
// the search rules with slips in them, and judges its verdict by playing each rule slowly.
type Counter = u32 where it < 4
data Slip { is_first: Bool, own: Counter, predecessor: Counter, counter: Counter? }
type Slips = List<Slip> where it.size <= 3

fn slipped(slips: [Slip], is_first: Bool, own: u32, predecessor: u32) -> u32? {
  for slip in slips {
    if slip.is_first == is_first and slip.own == own and slip.predecessor == predecessor {
      return slip.counter
    }
  }

  dijkstra(is_first, own, predecessor, 4)
}

// Returns each clock that may sing, with the state that it leads to.
fn moves_under(slips: [Slip], state: [u32]) -> List<(Int, List<u32>)> {
  var moves = List<(Int, List<u32>)>()
  for clock, own in state {
    predecessor = state[(clock + state.size - 1) % state.size]
    var after = copy state
    after[clock] = slipped(slips, clock == 0, own, predecessor) else continue
    moves.push((clock, after))
  }

  moves
}

fn has_flaw(slips: [Slip], state: [u32], flaw: Flaw) -> Bool {
  moves = moves_under(slips, state)
  match flaw {
    :silent => moves.is_empty()
    :louder => moves.any(((_, after)) => moves_under(slips, after).size > moves.size)
    :out_of_turn => moves.size == 1 and moves.any(((clock, after)) => {
      moves_under(slips, after).map(move => move.0) != [(clock + 1) % state.size]
    })
    :endless => can_come_back(slips, state)
  }
}

// Says whether the ring can return to this state without settling on the way.
fn can_come_back(slips: [Slip], start: [u32]) -> Bool {
  var reached = Set<List<u32>>(), waiting: List<List<u32>> = [copy start]
  while waiting.pop() is some(state) {
    moves = moves_under(slips, state)
    for (_, after) in moves {
      if moves.size > 1 and reached.add(after) { waiting.push(after) }
    }
  }

  reached.has(start)
}

fn expect_true_verdict(clocks: Size, slips: [Slip]) {
  _ = try_all_under(clocks, 4, (is_first, own, predecessor, _) => {
    slipped(slips, is_first, own, predecessor)
  }) catch BrokenRule { flaw, counters } {
    expect has_flaw(slips, counters, flaw)
    return
  }

  for state in all_states(clocks, 4) {
    for flaw in Flaw.all { expect not has_flaw(slips, state, flaw) }
  }
}

test "a rule with any one slip passes only if it's sound, and is blamed only for a real flaw" {
  clocks = each(1..=4)
  for is_first in [true, false] {
    for own in 0..4 {
      for predecessor in 0..4 {
        for counter in 0..=4 {
          slip = Slip {
            is_first,
            own: u32(own),
            predecessor: u32(predecessor),
            counter: Counter.of(u32(counter)),
          }

          expect_true_verdict(clocks, [slip])
        }
      }
    }
  }
}

test "a rule with several slips is judged as truly" (slips: Slips) { expect_true_verdict(3, slips) }
