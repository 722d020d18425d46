// What the search knows as it goes. This is only for proofs.
part of every_state

// Tests give the search broken rules too, so its claims are about the calls that pass this one.
spec fn is_dijkstra(clock_rule: fn(Bool, u32, u32, Values) -> u32?, values: Values) -> Bool {
  every own in 0..values {
    every predecessor in 0..values {
      clock_rule(true, u32(own), u32(predecessor), values)
          == (if own == predecessor { some(u32((own + 1) % values)) } else { none })
        and clock_rule(false, u32(own), u32(predecessor), values)
          == (if own != predecessor { some(u32(predecessor)) } else { none })
    }
  }
}

spec fn Search.number(self) -> Int { number_of(@counters, @values) }

// Each count is its state's most moves.
spec fn Search.has_right_counts(self) -> Bool {
  every state in 0..@marks.size {
    if @marks[state] >= first_count {
      slowest_takes(state_at(state, @counters.size, @values), @values, @marks[state] - first_count)
    }
  }
}

spec fn Search.is_between_visits(self) -> Bool {
  is_state(@counters, @counters.size, @values)
    and @has_right_counts()
    and every state in 0..@marks.size { @marks[state] != on_path }
}

// The states on the path are all further from settling than this one, so it's none of them.
spec fn Search.is_past_path(self) -> Bool {
  every state in 0..@marks.size {
    if @marks[state] == on_path {
      moves_left(state_at(state, @counters.size, @values), @values) > moves_left(@counters, @values)
    }
  }
}

spec fn Search.can_visit(self, state: Int, clock_rule: fn(Bool, u32, u32, Values) -> u32?) -> Bool {
  is_dijkstra(clock_rule, @values)
    and tokens.is_ring(@counters, @values)
    and state == @number()
    and @has_right_counts()
    and @is_past_path()
}

spec fn Search.is_back_at(self, before: Search) -> Bool {
  @values == before.values and @counters == before.counters and @marks.size == before.marks.size
}

spec fn Search.adds_counts_to(self, before: Search) -> Bool {
  @has_right_counts() and @marks.size == before.marks.size and every state in 0..@marks.size {
    (@marks[state] == on_path) == (before.marks[state] == on_path)
  }
}

proof fn what_a_move_does(before: [u32], after: [u32], clock: Int, values: Values) {
  spec is_move = tokens.is_ring(before, values) and tokens.is_move(before, after, clock, values)
  spec next = tokens.successor(clock, before.size)
  claim if is_move {
    after == after_move(before, clock, values)
      and number_of(after, values)
        == number_of(before, values) + (after[clock] - before[clock]) * values.power(clock)
      and tokens.is_ring(after, values)
      and (next == clock or not is_entitled(after, clock))
      and if din(before) > 1 {
        moves_left(after, values) < moves_left(before, values)
      } else {
        is_entitled(after, next)
      }
  }

  if is_move {
    tokens.din_after_move(before, after, clock, values)
    tokens.never_silent(after)
    numbering.number_after_change(before, clock, after[clock], values)
    if din(before) > 1 { recovery.move_makes_progress(before, after, clock, values) }
  }
}

// No schedule that starts with a clock below `end` takes more than `most` moves.
spec fn first_moves_end_within(start: [u32], values: Values, end: Int, most: Int) -> Bool {
  every clock in 0..end {
    if is_entitled(start, clock) { not can_take(after_move(start, clock, values), values, most) }
  }
}

proof fn first_moves_widen(start: [u32], values: Values, clock: Int, most: Int, moves: Int) {
  spec is_known = first_moves_end_within(start, values, clock, most)
    and not can_take(after_move(start, clock, values), values, moves)
  claim if is_known {
    first_moves_end_within(start, values, clock + 1, max(most, moves))
  }

  if is_known {
    prove every done in 0..=clock {
      if is_entitled(start, done) {
        not can_take(after_move(start, done, values), values, max(most, moves))
      }
    } by {
      spec known = if done == clock { moves } else { most }
      worst_case.can_take_fewer(after_move(start, done, values), values, known, max(most, moves))
    }
  }
}

// No state with a number below `end` takes more than `most` moves.
spec fn states_end_within(end: Int, clocks: Int, values: Values, most: Int) -> Bool {
  every state in 0..end {
    not can_take(state_at(state, clocks, values), values, most + 1)
  }
}

proof fn bound_widens(state: Int, clocks: Int, values: Values, most: Int, moves: Int) {
  spec is_known = states_end_within(state, clocks, values, most)
    and not can_take(state_at(state, clocks, values), values, moves + 1)
  claim if is_known {
    states_end_within(state + 1, clocks, values, max(most, moves))
  }

  if is_known {
    prove every done in 0..=state {
      not can_take(state_at(done, clocks, values), values, max(most, moves) + 1)
    } by {
      spec known = if done == state { moves } else { most }
      worst_case.can_take_fewer(
        state_at(done, clocks, values),
        values,
        known + 1,
        max(most, moves) + 1,
      )
    }
  }
}

spec fn is_true_below(report: Report, end: Int, clocks: Int, values: Values) -> Bool {
  report.settled_states == settled_below(end, clocks, values)
    and is_state(report.slowest_start, clocks, values)
    and can_take(report.slowest_start, values, report.most_moves)
    and states_end_within(end, clocks, values, report.most_moves)
}

proof fn every_state_is_covered(report: Report, clocks: Int, values: Values) {
  spec is_known = report.states == values.power(clocks)
    and is_true_below(report, report.states, clocks, values)
    and slowest_takes(report.slowest_start, values, report.slowest_order.size)
    and settles_at_end(report.slowest_start, report.slowest_order, values)
  claim if is_known { is_true_of(report, clocks, values) }

  if is_known {
    prove every counters: List<u32> {
      if is_state(counters, clocks, values) {
        not can_take(counters, values, report.most_moves + 1)
      }
    } by {
      numbering.state_has_number(counters, values)
    }

    spec moves = report.slowest_order.size
    worst_case.slowest_is_limit(report.slowest_start, values, moves, report.most_moves)
  }
}
