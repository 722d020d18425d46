// Confirms recovery on a small ring, by trying every move from every state. That covers every
// scheduler, fair or not.
import ./numbering { is_state, number_of }
import ./rule { Shape, Values }

// A state takes a byte, so this is a gigabyte. It's enough for nine clocks.
const max_states = 1_000_000_000

pub data Report {
  states: Size,
  settled_states: Size,

  // The most moves that any schedule takes to reach one bird, and a state that can take that many.
  most_moves: Size,
  slowest_start: List<u32>,
}

pub type TooManyStates {}

pub table Flaw | message: LogLine {
  silent       | "no clock can move"
  louder       | "a move lets more birds sing"
  endless      | "the din can go on for ever"
  out_of_turn  | "the bellows doesn't pass to the next clock"
}

pub data BrokenRule { flaw: Flaw, counters: List<u32> }

pub fn try_all(shape: Shape) -> Report {
  spec states = shape.values.power(shape.clocks)
  claim (fails TooManyStates) == (states > 1_000_000_000)
  claim if succeeds { result.states == states }

  try_all_under(shape.clocks, shape.values, dijkstra)
}

// Returns a clock's new counter, or none if it may not sing.
fn dijkstra(is_first: Bool, own: u32, predecessor: u32, values: Values) -> u32? {
  if not rule.may_sing(is_first, own, predecessor) { return none }
  rule.after_singing(is_first, predecessor, values)
}

// What's known of a state. From `first_count` up, a mark is that plus the state's most moves.
const unvisited: u8 = 0
const on_path: u8 = 1
const first_count: u8 = 2

// A state's number has the counters as its digits, with the first clock's lowest.
type Search {
  values: Values,
  place_values: List<Size>,
  marks: List<u8>,
  counters: List<u32>,  // of the state that's being visited
}
  claim is_state(@counters, @place_values.size, @values)
  claim @marks.size == @values.power(@counters.size)
  claim every clock in 0..@place_values.size { @place_values[clock] == @values.power(clock) }

spec fn Search.number(self) -> Int { number_of(@counters, @values) }

// Takes the rule as a parameter, so that tests can show that each flaw would be found.
fn try_all_under(clocks: Size, values: Values, turn: fn(Bool, u32, u32, Values) -> u32?) -> Report {
  var search = Search.new(clocks, values)
  states = search.marks.size
  var report = Report { states, settled_states: 0, most_moves: 0, slowest_start: search.counters }
  for state in 0..states {
    moves = search.most_moves(state, turn)
    if moves == 0 { report.settled_states += 1 }
    if moves > report.most_moves {
      report.most_moves = moves
      report.slowest_start = search.counters
    }

    search.go_to_next_state()
  }

  report
}

fn Search.new(clocks: Size, values: Values) -> Search {
  claim fails == (values.power(clocks) > max_states)
  claim if succeeds {
    result.values == values
      and result.counters.size == clocks
      and result.number() == 0
      and every state in 0..result.marks.size { result.marks[state] == unvisited }
  }

  var place_values = List<Size>(), states = 1
  for clock in 0..clocks {
    invariant states == values.power(clock) and states <= max_states and place_values.size == clock
    invariant every earlier in 0..clock { place_values[earlier] == values.power(earlier) }

    proof numbering.more_clocks_have_more_states(clock + 1, clocks, values)
    if states > max_states / values { fail TooManyStates {} }
    place_values.push(states)
    states *= values
  }

  counters = List.filled(clocks, u32(0))
  proof numbering.zeros_come_first(counters, values)
  Search { values, place_values, marks: List.filled(states, unvisited), counters }
}

fn Search.go_to_next_state(edit self) {
  claim @values == old @values and @counters.size == old @counters.size and @marks == old @marks
  claim if (old self).number() + 1 < @marks.size { @number() == (old self).number() + 1 }

  for clock in 0..@counters.size {
    // A carry is owed to this clock.
    invariant is_state(@counters, old @counters.size, @values)
    invariant number_of(@counters, @values) + @values.power(clock) == (old self).number() + 1

    counter = if @counters[clock] + 1 < @values { @counters[clock] + 1 } else { 0 }
    proof numbering.number_after_change(@counters, clock, counter, @values)
    @counters[clock] = counter
    if counter > 0 { return }
  }

  proof numbering.state_has_number(@counters, @values)
}

// Returns the most moves that the current state can take to settle.
inline fn Search.most_moves(
  edit self,
  state: Size,
  turn: fn(Bool, u32, u32, Values) -> u32?,
) -> Size {
  if @marks[state] == unvisited { @visit(state, turn) }
  if @marks[state] == on_path { fail @broken(:endless) }
  @marks[state] - first_count
}

// Tries each move from the current state, follows it until the ring settles, and marks the state.
fn Search.visit(edit self, state: Size, turn: fn(Bool, u32, u32, Values) -> u32?) {
  clocks = @counters.size
  var singers = 0
  for clock in 0..clocks { singers += Int(@turn_of(clock, turn) is not none) }
  if singers == 0 { fail @broken(:silent) }

  @marks[state] = on_path
  var most = 0
  for clock in 0..clocks {
    counter = @turn_of(clock, turn) else continue
    before = @counters[clock]
    next = rule.next_clock(clock, clocks)
    could_next_sing = @turn_of(next, turn) is not none

    // Only this clock and the next can see the change.
    @counters[clock] = counter
    can_next_sing = @turn_of(next, turn) is not none
    sings_again = next != clock and @turn_of(clock, turn) is not none
    is_louder = sings_again and can_next_sing and not could_next_sing
    is_in_turn = can_next_sing and not sings_again
    if is_louder or (singers == 1 and not is_in_turn) {
      @counters[clock] = before
      fail @broken(if is_louder { :louder } else { :out_of_turn })
    }

    if singers > 1 {
      after = state + (Int(counter) - before) * @place_values[clock]
      most = max(most, 1 + @most_moves(after, turn))
    }

    @counters[clock] = before
  }

  @marks[state] = u8(most + first_count)
}

inline fn Search.turn_of(self, clock: Size, turn: fn(Bool, u32, u32, Values) -> u32?) -> u32? {
  predecessor = @counters[rule.previous_clock(clock, @counters.size)]
  turn(clock == 0, @counters[clock], predecessor, @values)
}

fn Search.broken(self, flaw: Flaw) -> BrokenRule { BrokenRule { flaw, counters: @counters } }
