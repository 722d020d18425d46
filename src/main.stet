// The command line.
import cli
import io
import screen_io { ScreenIo }
import system
import terminal
import extra/term_ui as ui
import ./app { App }
import ./every_state
import ./number_list { NumberList }
import ./rule { Clocks, Shape, Values }
import ./scheduler { Policy }
import ./schedules
import ./settle
import ./simulation { ForbiddenMove, Simulation }
import ./tokens
import ./tracing
import ./view

// Nothing ever starts a ring that's too large to hold, or to scramble as fast as a key repeats.
claim before Simulation.new(shape, _, _) { shape.clocks <= 1_000_000 }

// Simulates a ring of cuckoo clocks that recovers from any scramble of their memories.
type Command =
  // watch the birds, and scramble them from the keyboard
  | watch(RingSize<RunClocks>, RunOptions)
  // scramble a ring, run it at full speed and chart the din
  | settle(RingSize<RunClocks>, RunOptions)
  // print every state of a run, move by move
  | trace(RingSize<TraceClocks>, TraceLength, RunOptions)
  // confirm that a small ring recovers, by trying every state, and give a replay of the slowest run
  | check(CheckOptions)

Command is cli.Cli

// In a larger ring, the keys would have to wait for each scramble.
const max_run_clocks = 1_000_000
const max_trace_clocks = 100

// Ten clocks have over a billion states, even with the fewest values.
const max_check_clocks = 9

type RunClocks = Int where 1 <= it <= max_run_clocks
type TraceClocks = Int where 1 <= it <= max_trace_clocks
type CheckClocks = Int where 1 <= it <= max_check_clocks

const default_clocks = 12

// A ring of this size settles within seconds under any scheduler.
const max_quick_clocks = 30_000

// This is apart from the other options of a run, because its limit depends on the command.
data RingSize<Count> {
  clocks: Count?,  // how many clocks (12 by default) are in the ring
}

RingSize<Count: cli.Cli> is cli.Cli { clocks as "-n --clocks" }

type TraceMoves = Int where 0 <= it <= 99_999

data TraceLength {
  moves: TraceMoves?,  // print the rows for moves 0 to N, whether or not the ring has settled
}

TraceLength is cli.Cli

data RunOptions {
  values: Values?,              // how many values a counter has, if not one more than the clocks
  scheduler: Policy = :random,  // how the next bird is chosen
  seed: u64?,                   // repeat the run that had this seed
  // these counters, as in 0,2,0, replace the opening scramble and set --clocks (watch opens paused)
  start: NumberList?,
  // the clock that sings at each of the first moves, as in 3,2,3,1 (needs --start)
  order: NumberList?,
}

RunOptions is cli.Cli {
  values as "-k --values",
  scheduler as "--scheduler",
  start as "--start LIST",
  order as "--order LIST"
}

data CheckOptions {
  clocks: CheckClocks = 6,  // how many clocks are in the ring
  values: Values?,          // how many values a counter has, if not one more than the clocks
}

CheckOptions is cli.Cli { clocks as "-n --clocks", values as "-k --values" }

// A fresh seed is short enough to copy from a screen.
const fresh_seeds = 1_000_000

// How long the screen has to close after a signal such as SIGTERM.
const time_to_stop = 5s

fn shape_of(clocks: Clocks, given_values: Values?, is_sized_by_start: Bool = false) -> Shape {
  values = given_values else (clocks + 1)
  if values <= clocks {
    why: LogLine = if is_sized_by_start { ", which --start sets to {clocks}" } else { "" }
    fail misuse("--values must be more than --clocks{why}")
  }

  Shape { clocks, values }
}

fn CheckOptions.shape(self) -> Shape { shape_of(@clocks, @values) }

fn misuse(message: LogLine) -> cli.Error { cli.invalid("cuckoo", message) }

// Fails unless the options agree with each other, and with `--clocks` if that was given.
fn RunOptions.shape(self, given_clocks: RunClocks?, max_clocks: RunClocks) -> Shape {
  clocks = @start?.items.size else given_clocks else default_clocks
  if not (1 <= clocks <= max_clocks) { fail misuse("--start must have 1 to {max_clocks} counters") }
  if given_clocks is some(given) and given != clocks {
    fail misuse("--clocks must be the number of counters in --start")
  }

  shape = shape_of(clocks, @values, is_sized_by_start: @start is not none)
  if @start is some(start) and start.items.any(counter => counter >= shape.values) {
    fail misuse("every counter in --start must be below --values, which is {shape.values}")
  }

  if @order is some(order) {
    if @start is none { fail misuse("--order needs --start") }
    if not order.items.all(clock => 1 <= clock <= clocks) {
      fail misuse("every clock in --order must be 1 to {clocks}")
    }
  }

  shape
}

// The clocks of `--order`, counted from 0.
fn RunOptions.singers(self) -> List<u32> {
  order = @order else return []
  order.items.map(clock => clock - 1)
}

spec fn RunOptions.is_allowed(self, values: Values) -> Bool {
  @start is not some(start) or schedules.is_allowed(start.items, @singers(), values)
}

// The run began at the given start, if there's one, and has the whole order.
spec fn RunOptions.is_obeyed_by(self, run: Simulation) -> Bool {
  (@start is not some(start) or run.history[0] == start.items) and run.order == @singers()
}

// A run that's ready for its first move. It has the order up to any forbidden move.
data Opening { run: Simulation, seed: u64, forbidden: ForbiddenMove? }

fn RunOptions.open(self, given_clocks: RunClocks?, max_clocks: RunClocks) -> Opening {
  claim fails == (RunOptions.shape failed _)
  claim every RunOptions.shape returned shape { succeeds and result.run.ring.shape == shape }
  claim if succeeds {
    result.run.moves == 0
      and (result.forbidden is none) == @is_allowed(result.run.ring.shape.values)
  }

  claim if succeeds {
    match result.forbidden {
      none => @is_obeyed_by(result.run)
      some(forbidden) => forbidden.move == result.run.order.size + 1
    }
  }

  shape = @shape(given_clocks, max_clocks)
  seed = @seed else u64(Random.below(fresh_seeds))

  // The opening scramble is always drawn, so that a start doesn't change the seed's later ones.
  var run = Simulation.new(shape, @scheduler, seed)

  // allow(slow-guard): it reads the start just once.
  if @start is some(start) { run.set_counters(start.items) }
  forbidden = run.follow(@singers())
  Opening { run, seed, forbidden }
}

fn report_forbidden(forbidden: ForbiddenMove) -> u8 {
  io.report(2, "cuckoo: move {forbidden.move} of --order: clock {forbidden.clock} may not sing")
}

fn run_watch(size: RingSize<RunClocks>, options: RunOptions) -> u8 {
  Opening { run, seed, forbidden } = options.open(size.clocks, max_run_clocks)
  if forbidden is some(move) { return report_forbidden(move) }

  var state = App.new(run, is_paused: options.start is not none)
  (ending, received) = terminal.full_screen(time_to_stop, screen => with ScreenIo = screen.io() {
    ui.run(
      edit state,
      ui.Options { uses_mouse: false },
      (edit draft, edit provider) => with ui.View = edit provider { view.show(edit draft, seed) },
    )
  }) catch e {
    if e is system.FsError(:invalid) and not Terminal.is_terminal(:input) {
      return io.report(1, "cuckoo: standard input must be a terminal (settle doesn't need one)")
    }

    return io.report(1, "cuckoo: can't use the terminal: {e} (settle doesn't need one)")
  }

  // This takes effect when main returns.
  if received is some(signal) { Signals.exit_with_signal(signal) }

  match ending {
    :quit => 0
    :interrupted => 130  // as a shell reports Ctrl-C
  }
}

fn run_settle(size: RingSize<RunClocks>, options: RunOptions) -> u8 {
  // The last line gives the move that left one bird, in a ring of the size that was asked for.
  claim if succeeds and result == 0 {
    any settle.chart(run, _) returned _ {
      run.ring.shape.clocks == (size.clocks else options.start?.items.size else 12)
        and run.ring.shape.values == (options.values else (run.ring.shape.clocks + 1))
        and options.is_obeyed_by(run)
        and tokens.settled_after(run.history, run.moves)
        and last Console.print(line) returned _
        and line == "One bird has the bellows after {run.moves.with_noun("move")}."
    }
  }

  var Opening { run, seed, forbidden } = options.open(size.clocks, max_run_clocks)
  if forbidden is some(move) { return report_forbidden(move) }

  warn_if_long(run.ring.shape.clocks, options.scheduler)
  print_heading(run, seed)
  settle.chart(edit run, line => Console.print(line))
  0
}

// `rounds` and `unfair` keep the tokens apart, so a ring's moves grow as the square of its size.
fn warn_if_long(clocks: RunClocks, policy: Policy) {
  if policy is :rounds | :unfair and clocks > max_quick_clocks {
    io.print_error("cuckoo: this may take about {(clocks * clocks / 2).with_commas()} moves")
  }
}

fn run_trace(size: RingSize<TraceClocks>, length: TraceLength, options: RunOptions) -> u8 {
  // It goes on until the ring has settled and `--moves`, or else the order, is used up. It says
  // when the ring settled.
  claim if succeeds and result == 0 {
    any tracing.print_run(run, _, _) returned _ {
      options.is_obeyed_by(run)
        and last Console.print(line) returned _
        and any moves in 0..=run.moves {
          tokens.settled_after(run.history, moves)
            and run.moves == max(moves, length.moves else run.order.size)
            and line == "One bird has the bellows after {moves.with_noun("move")}."
        }
    }
  }

  // The rows end at `--moves`, unless a forbidden move comes first.
  claim if succeeds and result == 0 and length.moves is some(moves) {
    tracing.row.calls.size == moves + 1
  }

  claim every report_forbidden(forbidden) returned _ {
    tracing.row.calls.size == min(forbidden.move, (length.moves else forbidden.move) + 1)
  }

  var Opening { run, seed, forbidden } = options.open(size.clocks, max_trace_clocks)
  print_heading(run, seed)
  if forbidden is some(move) {
    allowed = run.order.size
    tracing.print_rows(
      edit run,
      min(allowed, length.moves else allowed),
      line => Console.print(line),
    )
    return report_forbidden(move)
  }

  tracing.print_run(edit run, length.moves, line => Console.print(line))
  0
}

fn print_heading(run: Simulation, seed: u64) {
  Console.print("{run.ring.shape}, {run.scheduler.policy.name} scheduler, seed {seed}\n")
}

fn run_check(options: CheckOptions) -> u8 {
  spec values = options.values else (options.clocks + 1)
  claim fails == (values <= options.clocks)
  claim if succeeds {
    result == if values.power(options.clocks) > 1_000_000_000 { 2 } else { 0 }
  }

  // Every number of clocks that's offered can really be checked.
  claim if options.values is none { succeeds and result == 0 }

  // The report that's printed is true of the ring that was asked for.
  claim if succeeds and result == 0 {
    any every_state.try_all(tried) returned report {
      tried.clocks == options.clocks
        and tried.values == values
        and every_state.is_true_of(report, options.clocks, values)
        and last Console.print(text) returned _
        and text == findings(tried, report)
    }
  }

  shape = options.shape()
  report = every_state.try_all(shape) catch e {
    return match e {
      every_state.TooManyStates(_) =>
        io.report(2, "cuckoo: that ring has over a billion states, which is too many to try")
      every_state.BrokenRule(broken) =>
        io.report(1, "cuckoo: from {broken.counters}, {broken.flaw.message}")
    }
  }

  Console.print(findings(shape, report))
  0
}

fn findings(shape: Shape, report: every_state.Report) -> Text {
  """
    {shape}: tried every move from all {report.states.with_commas()} states.
      Some clock can always move.
      No move lets more birds sing.
      Every schedule reaches one bird within {report.most_moves.with_noun("move")}.
      The slowest start is {report.slowest_start}.
      In all {report.settled_states.with_commas()} states with one bird, the bellows passes to the next clock.
      Replay the slowest: {replay_command(shape, report)}
    """
}

fn replay_command(shape: Shape, report: every_state.Report) -> Text {
  start = NumberList { items: report.slowest_start }
  order = NumberList { items: report.slowest_order.map(clock => clock + 1) }
  command = "cuckoo trace -k {shape.values} --start {start}"
  if order.items.is_empty() { command } else { "{command} --order {order}" }
}

// cli gives the range of `--clocks` when it refuses a number, unless that's too large for an Int.
// So this reports any number that's out of range as cli would report 0.
fn report_usage(e: cli.Error) -> u8 {
  if e.reason is :invalid and e.name == "--clocks" {
    _ = cli.parse<Command>("cuckoo", [e.command, "--clocks", "0"]) catch out_of_range {
      return cli.report(out_of_range)
    }
  }

  cli.report(e)
}

fn Command.run(self) -> u8 {
  // Options that agree are refused just when the order has a forbidden move.
  claim if self is :settle(_, options) | :trace(_, _, options) {
    fails == (RunOptions.shape failed _)
      and every RunOptions.shape returned shape {
        succeeds and result == if options.is_allowed(shape.values) { 0 } else { 2 }
      }
  }

  match self {
    :watch(size, options) => run_watch(size, options)
    :settle(size, options) => run_settle(size, options)
    :trace(size, length, options) => run_trace(size, length, options)
    :check(options) => run_check(options)
  }
}

fn main() -> u8 {
  cli.read<Command>("cuckoo", reject_repeats: true).run() catch e { report_usage(e) }
}
