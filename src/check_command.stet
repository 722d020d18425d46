// `cuckoo check`, which tries every state of a small ring and reports what it found.
import io
import ./command_line { CheckOptions }
import ./every_state
import ./number_list { NumberList }
import ./rule { Shape }

pub fn run_check(options: CheckOptions) -> u8 {
  spec values = options.values else (options.clocks + 1)
  claim fails == (values <= options.clocks)
  claim if succeeds {
    result == if values.power(options.clocks) > 1_000_000_000 { 2 } else { 0 }
  }

  // Every number of clocks that's offered can really be checked.
  claim if options.values is none { succeeds and result == 0 }

  // The report that's printed is true of the ring that was asked for.
  claim if succeeds and result == 0 {
    any every_state.try_all(tried) returned report {
      tried.clocks == options.clocks
        and tried.values == values
        and every_state.is_true_of(report, options.clocks, values)
        and last Console.print(text) returned _
        and text == findings(tried, report)
    }
  }

  shape = options.shape()
  report = every_state.try_all(shape) catch e {
    return match e {
      every_state.TooManyStates(_) =>
        io.report(2, "cuckoo: that ring has over a billion states, which is too many to try")
      every_state.BrokenRule(broken) =>
        io.report(1, "cuckoo: from {broken.counters}, {broken.flaw.message}")
    }
  }

  Console.print(findings(shape, report))
  0
}

fn findings(shape: Shape, report: every_state.Report) -> Text {
  """
    {shape}: tried every move from all {report.states.with_commas()} states.
      Some clock can always move.
      No move lets more birds sing.
      Every schedule reaches one bird within {report.most_moves.with_noun("move")}.
      The slowest start is {report.slowest_start}.
      In all {report.settled_states.with_commas()} states with one bird, the bellows passes to the next clock.
      Replay the slowest: {replay_command(shape, report)}
    """
}

fn replay_command(shape: Shape, report: every_state.Report) -> Text {
  start = NumberList { items: report.slowest_start }
  order = NumberList { items: report.slowest_order.map(clock => clock + 1) }
  command = "cuckoo trace -k {shape.values} --start {start}"
  if order.items.is_empty() { command } else { "{command} --order {order}" }
}
