// Confirms recovery on a small ring, by trying every move from every state. That covers every
// scheduler, fair or not.
import ./given_order { after_move, after_order, keeps_din_up, keeps_to, settles_at_end }
import ./numbering { is_state, number_of, state_at }
import ./recovery { moves_left }
import ./rule { Shape, Values }
import ./tokens { din, is_entitled }
import ./worst_case { can_take, slowest_takes }

part every_state_proof

// A state takes a byte, so this is a gigabyte. It's enough for nine clocks.
const max_states = 1_000_000_000

pub data Report {
  states: Size,
  settled_states: Size,

  // The most moves that any schedule takes to reach one bird, and a state that can take that many.
  most_moves: Size,
  slowest_start: List<u32>,

  // The clocks that sing in such a run, with the lowest at each move where several are as slow.
  slowest_order: List<u32> = [],
}

pub spec fn is_true_of(report: Report, clocks: Int, values: Values) -> Bool {
  report.states == values.power(clocks)
    and report.settled_states == settled_below(report.states, clocks, values)
    and is_state(report.slowest_start, clocks, values)
    and can_take(report.slowest_start, values, report.most_moves)
    and has_true_replay(report, values)
    and every counters: List<u32> {
      if is_state(counters, clocks, values) {
        not can_take(counters, values, report.most_moves + 1)
      }
    }
}

spec fn has_true_replay(report: Report, values: Values) -> Bool {
  report.slowest_order.size == report.most_moves
    and settles_at_end(report.slowest_start, report.slowest_order, values)
}

// A run that's given the report's start and order settles in exactly as many moves as it reports.
pub proof fn replay_is_exact(report: Report, values: Values, states: [List<u32>], moves: Int) {
  require has_true_replay(report, values)
  require tokens.settled_after(states, moves), states[0] == report.slowest_start
  require keeps_to(states, report.slowest_order, values)
  claim moves == report.most_moves

  spec sooner = min(moves, report.most_moves)
  prove states[sooner] == after_order(states[0], report.slowest_order[..sooner], values)
}

spec fn settled_below(end: Int, clocks: Int, values: Values) -> Int {
  range_list(0, end).count(state => din(state_at(state, clocks, values)) == 1)
}

pub type TooManyStates {}

pub table Flaw | message: LogLine {
  silent       | "no clock can move"
  louder       | "a move lets more birds sing"
  endless      | "the din can go on for ever"
  out_of_turn  | "the bellows doesn't pass to the next clock"
}

pub data BrokenRule { flaw: Flaw, counters: List<u32> }

pub fn try_all(shape: Shape) -> Report {
  // It never blames Dijkstra's rule for a flaw.
  claim if shape.values.power(shape.clocks) > 1_000_000_000 {
    fails TooManyStates
  } else {
    succeeds and is_true_of(result, shape.clocks, shape.values)
  }

  try_all_under(shape.clocks, shape.values, dijkstra)
}

// Returns a clock's new counter, or none if it may not sing.
fn dijkstra(is_first: Bool, own: u32, predecessor: u32, values: Values) -> u32? {
  if not rule.may_sing(is_first, own, predecessor) { return none }
  rule.after_singing(is_first, predecessor, values)
}

// What's known of a state. From `first_count` up, a mark is that plus the state's most moves.
const unvisited: u8 = 0
const on_path: u8 = 1
const first_count: u8 = 2

// A state's number has the counters as its digits, with the first clock's lowest.
type Search {
  values: Values,
  place_values: List<Size>,
  marks: List<u8>,
  counters: List<u32>,  // of the state that's being visited
}
  claim @place_values.size == @counters.size and @marks.size == @values.power(@counters.size)
  claim every clock in 0..@place_values.size { @place_values[clock] == @values.power(clock) }

// Takes the rule as a parameter, so that tests can show that each flaw would be found.
fn try_all_under(
  clocks: Size,
  values: Values,
  clock_rule: fn(Bool, u32, u32, Values) -> u32?,
) -> Report {
  spec is_real = 1 <= clocks < values and is_dijkstra(clock_rule, values)
  claim if values.power(clocks) > max_states {
    fails TooManyStates
  } else if is_real {
    succeeds and is_true_of(result, clocks, values)
  }

  var search = Search.new(clocks, values)
  states = search.marks.size
  var report = Report { states, settled_states: 0, most_moves: 0, slowest_start: search.counters }
  var slowest_state: Size = 0
  for state in 0..states {
    invariant if is_real {
      search.is_between_visits()
        and (state == states or search.number() == state)
        and is_true_below(report, state, clocks, values)
        and slowest_state == number_of(report.slowest_start, values)
    }

    moves = search.most_moves(state, clock_rule)
    proof numbering.state_has_number(search.counters, values)
    proof worst_case.settled_takes_none(search.counters, values, moves)
    proof bound_widens(state, clocks, values, report.most_moves, moves)
    if moves == 0 { report.settled_states += 1 }
    if moves > report.most_moves {
      report.most_moves = moves
      report.slowest_start = copy search.counters
      slowest_state = state
    }

    search.go_to_next_state()
  }

  search.counters = report.slowest_start
  report.slowest_order = search.settle_slowly(slowest_state, clock_rule)
  proof every_state_is_covered(report, clocks, values)
  report
}

fn Search.new(clocks: Size, values: Values) -> Search {
  claim fails == (values.power(clocks) > max_states)
  claim if succeeds {
    result.values == values
      and result.counters.size == clocks
      and result.number() == 0
      and result.is_between_visits()
  }

  var place_values = List<Size>(), states = 1
  for clock in 0..clocks {
    proof numbering.more_clocks_have_more_states(clock + 1, clocks, values)
    if states > max_states / values { fail TooManyStates {} }
    place_values.push(states)
    states *= values
  }

  counters = List.filled(clocks, u32(0))
  Search { values, place_values, marks: List.filled(states, unvisited), counters }
}

fn Search.go_to_next_state(edit self) {
  claim @values == old @values and @counters.size == old @counters.size and @marks == old @marks
  spec is_real = is_state(old @counters, old @counters.size, old @values)
  claim if is_real {
    is_state(@counters, @counters.size, @values)
      and (@number() == (old self).number() + 1 or (old self).number() + 1 == @marks.size)
  }

  for clock in 0..@counters.size {
    // A carry is owed to this clock.
    invariant if is_real {
      is_state(@counters, old @counters.size, @values)
        and number_of(@counters, @values) + @values.power(clock) == (old self).number() + 1
    }

    counter = if @counters[clock] + 1 < @values { @counters[clock] + 1 } else { 0 }
    proof numbering.number_after_change(@counters, clock, counter, @values)
    @counters[clock] = counter
    if counter > 0 { return }
  }

  proof numbering.state_has_number(old @counters, @values)
}

// Returns the most moves that the current state can take to settle.
inline fn Search.most_moves(
  edit self,
  state: Size,
  clock_rule: fn(Bool, u32, u32, Values) -> u32?,
) -> Size {
  claim if succeeds { @is_back_at(old self) }
  claim if (old self).can_visit(state, clock_rule) {
    succeeds and @adds_counts_to(old self) and slowest_takes(@counters, @values, result)
  }

  proof numbering.state_has_number(@counters, @values)
  if @marks[state] == unvisited { @visit(state, clock_rule) }
  if @marks[state] == on_path { fail @broken(:endless) }
  @marks[state] - first_count
}

// Tries each move from the current state, follows it until the ring settles, and marks the state.
fn Search.visit(edit self, state: Size, clock_rule: fn(Bool, u32, u32, Values) -> u32?) {
  spec is_real = (old self).can_visit(state, clock_rule)
  claim if succeeds { @is_back_at(old self) }
  claim if is_real {
    succeeds and @adds_counts_to(old self) and @marks[state] >= first_count
  }

  spec start = @counters
  proof numbering.state_has_number(start, @values)
  prove if is_real { din(start) >= 1 } by { tokens.never_silent(start) }

  clocks = @counters.size
  var singers = 0
  for clock in 0..clocks {
    invariant if is_real { singers == tokens.din_below(start, clock) }

    singers += Int(@new_counter(clock, clock_rule) is not none)
  }

  if singers == 0 { fail @broken(:silent) }

  @marks[state] = on_path
  var most = 0
  for clock in 0..clocks {
    invariant @is_back_at(old self) and most >= 0
    invariant if is_real {
      @has_right_counts()
        and can_take(start, @values, most)
        and (singers == 1 or first_moves_end_within(start, @values, clock, most))
        and every other in 0..@marks.size {
          (@marks[other] == on_path) == (other == state or (old @marks)[other] == on_path)
        }
    }

    counter = @new_counter(clock, clock_rule) else continue
    before = @counters[clock]
    next = rule.next_clock(clock, clocks)
    could_next_sing = @new_counter(next, clock_rule) is not none

    // Only this clock and the next can see the change.
    @counters[clock] = counter
    proof what_a_move_does(start, @counters, clock, @values)
    can_next_sing = @new_counter(next, clock_rule) is not none
    sings_again = next != clock and @new_counter(clock, clock_rule) is not none
    is_louder = sings_again and can_next_sing and not could_next_sing
    is_in_turn = can_next_sing and not sings_again
    if is_louder or (singers == 1 and not is_in_turn) {
      @counters[clock] = before
      fail @broken(if is_louder { :louder } else { :out_of_turn })
    }

    if singers > 1 {
      after = state + (Int(counter) - before) * @place_values[clock]
      moves = 1 + @most_moves(after, clock_rule)
      proof first_moves_widen(start, @values, clock, most, moves)
      most = max(most, moves)
    }

    @counters[clock] = before
  }

  @marks[state] = u8(most + first_count)
}

// Settles the ring from the current state in as many moves as it can, and returns who sang.
fn Search.settle_slowly(
  edit self,
  start: Size,
  clock_rule: fn(Bool, u32, u32, Values) -> u32?,
) -> List<u32> {
  spec is_real = (old self).can_visit(start, clock_rule) and (old self).is_between_visits()
  claim if is_real {
    succeeds
      and slowest_takes(old @counters, old @values, result.size)
      and settles_at_end(old @counters, result, old @values)
  }

  var order = List<u32>(), state = start
  moves = @most_moves(start, clock_rule)
  for done in 0..moves {
    invariant order.size == done and @values == old @values
    invariant if is_real {
      @can_visit(state, clock_rule)
        and @is_between_visits()
        and slowest_takes(@counters, @values, moves - done)
        and @counters == after_order(old @counters, order, @values)
        and keeps_din_up(old @counters, order, @values)
    }

    clock =
      @move_slowly(edit state, moves - done, clock_rule) else panic("a count comes from a move")
    order.push(clock)
  }

  proof worst_case.settled_takes_none(@counters, @values, 0)
  order
}

// The current state can take this many moves. Moves the lowest clock that leaves all but one of
// them.
fn Search.move_slowly(
  edit self,
  edit state: Size,
  moves: Size,
  clock_rule: fn(Bool, u32, u32, Values) -> u32?,
) -> u32? {
  spec is_real = (old self).can_visit(old state, clock_rule)
    and (old self).is_between_visits()
    and moves >= 1
    and slowest_takes(old @counters, old @values, moves)
  claim if succeeds { @values == old @values }
  claim if is_real {
    succeeds
      and result is some(clock)
      and is_entitled(old @counters, clock)
      and @counters == after_move(old @counters, clock, @values)
      and slowest_takes(@counters, @values, moves - 1)
      and @can_visit(state, clock_rule)
      and @is_between_visits()
  }

  spec start = @counters
  for clock in 0..@counters.size {
    invariant @is_back_at(old self)
    invariant if is_real {
      @is_between_visits() and first_moves_end_within(start, @values, clock, moves - 1)
    }

    counter = @new_counter(clock, clock_rule) else continue
    before = @counters[clock]
    after = state + (Int(counter) - before) * @place_values[clock]
    @counters[clock] = counter
    proof what_a_move_does(start, @counters, clock, @values)
    left = @most_moves(after, clock_rule)
    proof worst_case.slowest_is_limit(@counters, @values, left, moves - 1)
    proof worst_case.slowest_is_limit(@counters, @values, left, moves)
    if left == moves - 1 {
      state = after
      return u32(clock)
    }

    @counters[clock] = before
  }

  none
}

inline fn Search.new_counter(
  self,
  clock: Size,
  clock_rule: fn(Bool, u32, u32, Values) -> u32?,
) -> u32? {
  claim if is_dijkstra(clock_rule, @values)
      and tokens.is_ring(@counters, @values)
      and clock < @counters.size {
    match result {
      some(counter) =>
        is_entitled(@counters, clock) and counter == after_move(@counters, clock, @values)[clock]
      none => not is_entitled(@counters, clock)
    }
  }

  predecessor = @counters[rule.previous_clock(clock, @counters.size)]
  clock_rule(clock == 0, @counters[clock], predecessor, @values)
}

fn Search.broken(self, flaw: Flaw) -> BrokenRule { BrokenRule { flaw, counters: @counters } }
