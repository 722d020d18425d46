// The command line.
import cli
import io
import screen_io { ScreenIo }
import system
import terminal
import extra/term_ui as ui
import ./app { App }
import ./command_line {
  CheckOptions, RingSize, RunClocks, RunOptions, TraceClocks, TraceLength, max_run_clocks,
  max_trace_clocks,
}
import ./every_state
import ./number_list { NumberList }
import ./opening { Opening, print_heading, report_forbidden }
import ./rule { Shape }
import ./scheduler { Policy }
import ./settle
import ./simulation { Simulation }
import ./tokens
import ./tracing
import ./view

// Nothing ever starts a ring that's too large to hold, or to scramble as fast as a key repeats.
claim before Simulation.new(shape, _, _) { shape.clocks <= 1_000_000 }

// Simulates a ring of cuckoo clocks that recovers from any scramble of their memories.
type Command =
  // watch the birds, and scramble them from the keyboard
  | watch(RingSize<RunClocks>, RunOptions)
  // scramble a ring, run it at full speed and chart the din
  | settle(RingSize<RunClocks>, RunOptions)
  // print every state of a run, move by move
  | trace(RingSize<TraceClocks>, TraceLength, RunOptions)
  // confirm that a small ring recovers, by trying every state, and give a replay of the slowest run
  | check(CheckOptions)

Command is cli.Cli

// A ring of this size settles within seconds under any scheduler.
const max_quick_clocks = 30_000

// How long the screen has to close after a signal such as SIGTERM.
const time_to_stop = 5s

fn run_watch(size: RingSize<RunClocks>, options: RunOptions) -> u8 {
  Opening { run, seed, forbidden } = Opening.new(options, size.clocks, max_run_clocks)
  if forbidden is some(move) { return report_forbidden(move) }

  var state = App.new(run, is_paused: options.start is not none)
  (ending, received) = terminal.full_screen(time_to_stop, screen => with ScreenIo = screen.io() {
    ui.run(
      edit state,
      ui.Options { uses_mouse: false },
      (edit draft, edit provider) => with ui.View = edit provider { view.show(edit draft, seed) },
    )
  }) catch e {
    if e is system.FsError(:invalid) and not Terminal.is_terminal(:input) {
      return io.report(1, "cuckoo: standard input must be a terminal (settle doesn't need one)")
    }

    return io.report(1, "cuckoo: can't use the terminal: {e} (settle doesn't need one)")
  }

  // This takes effect when main returns.
  if received is some(signal) { Signals.exit_with_signal(signal) }

  match ending {
    :quit => 0
    :interrupted => 130  // as a shell reports Ctrl-C
  }
}

fn run_settle(size: RingSize<RunClocks>, options: RunOptions) -> u8 {
  // The last line gives the move that left one bird, in a ring of the size that was asked for.
  claim if succeeds and result == 0 {
    any settle.chart(run, _) returned _ {
      run.ring.shape.clocks == (size.clocks else options.start?.items.size else 12)
        and run.ring.shape.values == (options.values else (run.ring.shape.clocks + 1))
        and options.is_obeyed_by(run)
        and tokens.settled_after(run.history, run.moves)
        and last Console.print(line) returned _
        and line == "One bird has the bellows after {run.moves.with_noun("move")}."
    }
  }

  var Opening { run, seed, forbidden } = Opening.new(options, size.clocks, max_run_clocks)
  if forbidden is some(move) { return report_forbidden(move) }

  warn_if_long(run.ring.shape.clocks, options.scheduler)
  print_heading(run, seed)
  settle.chart(edit run, line => Console.print(line))
  0
}

// `rounds` and `unfair` keep the tokens apart, so a ring's moves grow as the square of its size.
fn warn_if_long(clocks: RunClocks, policy: Policy) {
  if policy is :rounds | :unfair and clocks > max_quick_clocks {
    io.print_error("cuckoo: this may take about {(clocks * clocks / 2).with_commas()} moves")
  }
}

fn run_trace(size: RingSize<TraceClocks>, length: TraceLength, options: RunOptions) -> u8 {
  // It goes on until the ring has settled and `--moves`, or else the order, is used up. It says
  // when the ring settled.
  claim if succeeds and result == 0 {
    any tracing.print_run(run, _, _) returned _ {
      options.is_obeyed_by(run)
        and last Console.print(line) returned _
        and any moves in 0..=run.moves {
          tokens.settled_after(run.history, moves)
            and run.moves == max(moves, length.moves else run.order.size)
            and line == "One bird has the bellows after {moves.with_noun("move")}."
        }
    }
  }

  // The rows end at `--moves`, unless a forbidden move comes first.
  claim if succeeds and result == 0 and length.moves is some(moves) {
    tracing.row.calls.size == moves + 1
  }

  claim every report_forbidden(forbidden) returned _ {
    tracing.row.calls.size == min(forbidden.move, (length.moves else forbidden.move) + 1)
  }

  var Opening { run, seed, forbidden } = Opening.new(options, size.clocks, max_trace_clocks)
  print_heading(run, seed)
  if forbidden is some(move) {
    allowed = run.order.size
    tracing.print_rows(
      edit run,
      min(allowed, length.moves else allowed),
      line => Console.print(line),
    )
    return report_forbidden(move)
  }

  tracing.print_run(edit run, length.moves, line => Console.print(line))
  0
}

fn run_check(options: CheckOptions) -> u8 {
  spec values = options.values else (options.clocks + 1)
  claim fails == (values <= options.clocks)
  claim if succeeds {
    result == if values.power(options.clocks) > 1_000_000_000 { 2 } else { 0 }
  }

  // Every number of clocks that's offered can really be checked.
  claim if options.values is none { succeeds and result == 0 }

  // The report that's printed is true of the ring that was asked for.
  claim if succeeds and result == 0 {
    any every_state.try_all(tried) returned report {
      tried.clocks == options.clocks
        and tried.values == values
        and every_state.is_true_of(report, options.clocks, values)
        and last Console.print(text) returned _
        and text == findings(tried, report)
    }
  }

  shape = options.shape()
  report = every_state.try_all(shape) catch e {
    return match e {
      every_state.TooManyStates(_) =>
        io.report(2, "cuckoo: that ring has over a billion states, which is too many to try")
      every_state.BrokenRule(broken) =>
        io.report(1, "cuckoo: from {broken.counters}, {broken.flaw.message}")
    }
  }

  Console.print(findings(shape, report))
  0
}

fn findings(shape: Shape, report: every_state.Report) -> Text {
  """
    {shape}: tried every move from all {report.states.with_commas()} states.
      Some clock can always move.
      No move lets more birds sing.
      Every schedule reaches one bird within {report.most_moves.with_noun("move")}.
      The slowest start is {report.slowest_start}.
      In all {report.settled_states.with_commas()} states with one bird, the bellows passes to the next clock.
      Replay the slowest: {replay_command(shape, report)}
    """
}

fn replay_command(shape: Shape, report: every_state.Report) -> Text {
  start = NumberList { items: report.slowest_start }
  order = NumberList { items: report.slowest_order.map(clock => clock + 1) }
  command = "cuckoo trace -k {shape.values} --start {start}"
  if order.items.is_empty() { command } else { "{command} --order {order}" }
}

// cli gives the range of `--clocks` when it refuses a number, unless that's too large for an Int.
// So this reports any number that's out of range as cli would report 0.
fn report_usage(e: cli.Error) -> u8 {
  if e.reason is :invalid and e.name == "--clocks" {
    _ = cli.parse<Command>("cuckoo", [e.command, "--clocks", "0"]) catch out_of_range {
      return cli.report(out_of_range)
    }
  }

  cli.report(e)
}

fn Command.run(self) -> u8 {
  // Options that agree are refused just when the order has a forbidden move.
  claim if self is :settle(_, options) | :trace(_, _, options) {
    fails == (RunOptions.shape failed _)
      and every RunOptions.shape returned shape {
        succeeds and result == if options.is_allowed(shape.values) { 0 } else { 2 }
      }
  }

  match self {
    :watch(size, options) => run_watch(size, options)
    :settle(size, options) => run_settle(size, options)
    :trace(size, length, options) => run_trace(size, length, options)
    :check(options) => run_check(options)
  }
}

fn main() -> u8 {
  cli.read<Command>("cuckoo", reject_repeats: true).run() catch e { report_usage(e) }
}
