import ./model

fn all_states(clocks: Int, values: Int) -> List<List<u32>> {
  var states: List<List<u32>> = [[]]
  for _ in 0..clocks {
    var longer = List<List<u32>>()
    for state in states {
      for value in 0..values { longer.push([u32(value)] + state) }
    }

    states = longer
  }

  states
}

// Runs the model down every schedule at once, until none has more than one singer.
fn model_most_moves(starts: [List<u32>], values: Int) -> Int {
  var noisy = starts.filter(state => model.singers(state).size > 1), moves = 0
  while not noisy.is_empty() {
    var reached = Set<List<u32>>()
    for state in noisy {
      for clock in model.singers(state) { reached.add(model.after_move(state, clock, values)) }
    }

    noisy = reached.keys().filter(state => model.singers(state).size > 1)
    moves += 1
  }

  moves
}

test "small rings recover, in as many moves as the model takes" {
  clocks = each(1..=5)
  values = clocks + each(1, 2)
  report = try_all(Shape { clocks, values })
  states = all_states(clocks, values)
  expect report.states == states.size
  expect report.settled_states == states.count(state => model.singers(state).size == 1)
  expect report.most_moves == model_most_moves(states, values)
  expect report.most_moves == model_most_moves([report.slowest_start], values)
}

test "too few values let the din go on for ever" {
  expect try_all_under(5, 3, dijkstra) fails BrokenRule { flaw: :endless, .. }
}

test "a ring with no first clock falls silent" {
  expect try_all_under(
    3,
    4,
    (_, own, predecessor, values) => dijkstra(false, own, predecessor, values),
  ) fails BrokenRule { flaw: :silent, counters: [0, 0, 0] }
}

test "a clock that copies wrongly is caught making more din" {
  expect try_all_under(3, 4, (is_first, own, predecessor, values) => {
    counter = try dijkstra(is_first, own, predecessor, values)
    if is_first { counter } else { u32((counter + 1) % values) }
  }) fails BrokenRule { flaw: :louder, counters: [1, 0, 0] }
}

test "a first clock that doesn't advance is caught keeping the bellows" {
  expect try_all_under(3, 4, (is_first, own, predecessor, values) => {
    counter = try dijkstra(is_first, own, predecessor, values)
    if is_first { own } else { counter }
  }) fails BrokenRule { flaw: :out_of_turn, counters: [0, 0, 0] }
}

test "a ring with too many states is refused" {
  expect try_all(Shape { clocks: 10, values: 11 }) fails TooManyStates {}
  expect try_all(Shape { clocks: 3, values: 1001 }) fails TooManyStates {}
  expect try_all(Shape { clocks: 0xffff_fffe, values: 0xffff_ffff }) fails TooManyStates {}
}
