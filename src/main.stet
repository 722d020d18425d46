// The command line.
import cli
import io
import screen_io { ScreenIo }
import terminal
import extra/term_ui as ui
import ./app { App }
import ./every_state
import ./rule { Clocks, Shape, Values }
import ./scheduler { Policy }
import ./settle
import ./simulation { Simulation }
import ./tokens
import ./view

// Nothing ever starts a ring that's too large to hold, or to scramble as fast as a key repeats.
claim before Simulation.new(shape, _, _) { shape.clocks <= 1_000_000 }

// Simulates a ring of cuckoo clocks that recovers from any scramble of their memories.
type Command =
  | watch(RunOptions)    // watch the birds, and scramble them from the keyboard
  | settle(RunOptions)   // scramble a ring, run it at full speed and chart the din
  | check(CheckOptions)  // confirm that a small ring recovers, by trying every state

Command is cli.Cli

// In a larger ring, the keys would have to wait for each scramble.
const max_run_clocks = 1_000_000

type RunClocks = Int where 1 <= it <= max_run_clocks

data RunOptions {
  clocks: RunClocks = 12,       // how many clocks are in the ring
  values: Values?,              // how many values a counter has, if not one more than the clocks
  scheduler: Policy = :random,  // how the next bird is chosen
  seed: u64?,                   // repeat the run that had this seed
} where has_enough_values(clocks, values), "--values must be more than --clocks"

RunOptions is cli.Cli {
  clocks as "-n --clocks", values as "-k --values", scheduler as "--scheduler"
}

data CheckOptions {
  clocks: Clocks = 6,  // how many clocks are in the ring
  values: Values?,     // how many values a counter has, if not one more than the clocks
} where has_enough_values(clocks, values), "--values must be more than --clocks"

CheckOptions is cli.Cli { clocks as "-n --clocks", values as "-k --values" }

// A fresh seed is short enough to copy from a screen.
const fresh_seeds = 1_000_000

// How long the screen has to close after a signal such as SIGTERM.
const time_to_stop = 5s

fn has_enough_values(clocks: Clocks, values: Values?) -> Bool {
  values is not some(count) or count > clocks
}

fn shape_of(clocks: Clocks, values: Values?) -> Shape {
  Shape { clocks, values: values else (clocks + 1) }
}

fn RunOptions.choose_seed(self) -> u64 { @seed else u64(Random.below(fresh_seeds)) }

fn run_watch(options: RunOptions) -> u8 {
  shape = shape_of(options.clocks, options.values)
  seed = options.choose_seed()
  var state = App.new(Simulation.new(shape, options.scheduler, seed))
  (ending, received) = terminal.full_screen(time_to_stop, screen => with ScreenIo = screen.io() {
    ui.run(
      edit state,
      ui.Options { uses_mouse: false },
      (edit draft, edit provider) => with ui.View = edit provider { view.show(edit draft, seed) },
    )
  }) catch e {
    return io.report(1, "cuckoo: can't use the terminal: {e} (settle doesn't need one)")
  }

  // This takes effect when main returns.
  if received is some(signal) { Signals.exit_with_signal(signal) }

  match ending {
    :quit => 0
    :interrupted => 130  // as a shell reports Ctrl-C
  }
}

fn run_settle(options: RunOptions) -> u8 {
  // The last line gives the move that left one bird, in a ring of the size that was asked for.
  claim any settle.chart(run, _) returned _ {
    run.ring.shape.clocks == options.clocks
      and run.ring.shape.values == (options.values else (options.clocks + 1))
      and tokens.settled_after(run.history, run.moves)
      and last Console.print(line) returned _
      and line == "One bird has the bellows after {run.moves.with_noun("move")}."
  }

  shape = shape_of(options.clocks, options.values)
  seed = options.choose_seed()
  Console.print("{shape}, {options.scheduler.name} scheduler, seed {seed}\n")

  var run = Simulation.new(shape, options.scheduler, seed)
  settle.chart(edit run, line => Console.print(line))
  0
}

fn run_check(options: CheckOptions) -> u8 {
  spec values = options.values else (options.clocks + 1)
  claim result == if values.power(options.clocks) > 1_000_000_000 { 2 } else { 0 }

  // The report that's printed is true of the ring that was asked for.
  claim if result == 0 {
    any every_state.try_all(tried) returned report {
      tried.clocks == options.clocks
        and tried.values == values
        and every_state.is_true_of(report, options.clocks, values)
        and last Console.print(text) returned _
        and text == findings(tried, report)
    }
  }

  shape = shape_of(options.clocks, options.values)
  report = every_state.try_all(shape) catch e {
    return match e {
      every_state.TooManyStates(_) =>
        io.report(2, "cuckoo: that ring has over a billion states, which is too many to try")
      every_state.BrokenRule(broken) =>
        io.report(1, "cuckoo: from {broken.counters}, {broken.flaw.message}")
    }
  }

  Console.print(findings(shape, report))
  0
}

fn findings(shape: Shape, report: every_state.Report) -> Text {
  """
    {shape}: tried every move from all {report.states.with_commas()} states.
      Some clock can always move.
      No move lets more birds sing.
      Every schedule reaches one bird within {report.most_moves.with_noun("move")}.
      The slowest start is {report.slowest_start}.
      In all {report.settled_states.with_commas()} states with one bird, the bellows passes to the next clock.
    """
}

// By itself, cli doesn't name the limit if the number is too large for an Int.
fn report_usage(e: cli.Error) -> u8 {
  if e.reason is :invalid and e.name == "--clocks" and e.command != "check" {
    return cli.report(cli.invalid("cuckoo", "--clocks must be 1 to {max_run_clocks}"))
  }

  cli.report(e)
}

fn main() -> u8 {
  command = cli.read<Command>("cuckoo") catch e { return report_usage(e) }

  match command {
    :watch(options) => run_watch(options)
    :settle(options) => run_settle(options)
    :check(options) => run_check(options)
  }
}
