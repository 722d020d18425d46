// The commands' options, and the checks that they agree. A comment on a field is its help.
import cli
import ./given_order
import ./number_list { NumberList }
import ./rule { Clocks, Shape, Values }
import ./scheduler { Policy }
import ./simulation { Simulation }

// In a larger ring, the keys would have to wait for each scramble.
pub const max_run_clocks = 1_000_000
pub const max_trace_clocks = 100

// Ten clocks have over a billion states, even with the fewest values.
const max_check_clocks = 9

pub type RunClocks = Int where 1 <= it <= max_run_clocks
pub type TraceClocks = Int where 1 <= it <= max_trace_clocks
pub type CheckClocks = Int where 1 <= it <= max_check_clocks

const default_clocks = 12

// This is apart from the other options of a run, because its limit depends on the command.
pub data RingSize<Count> {
  clocks: Count?,  // how many clocks (12 by default) are in the ring
}

RingSize<Count: cli.Cli> is cli.Cli { clocks as "-n --clocks" }

pub type TraceMoves = Int where 0 <= it <= 99_999

pub data TraceLength {
  moves: TraceMoves?,  // print the rows for moves 0 to N, whether or not the ring has settled
}

TraceLength is cli.Cli

pub data RunOptions {
  values: Values?,              // how many values a counter has, if not one more than the clocks
  scheduler: Policy = :random,  // how the next bird is chosen
  seed: u64?,                   // repeat the run that had this seed
  // these counters, as in 0,2,0, replace the opening scramble and set --clocks (watch opens paused)
  start: NumberList?,
  // the clock that sings at each of the first moves, as in 3,2,3,1 (needs --start)
  order: NumberList?,
}

RunOptions is cli.Cli {
  values as "-k --values",
  scheduler as "--scheduler",
  start as "--start LIST",
  order as "--order LIST"
}

pub data CheckOptions {
  clocks: CheckClocks = 6,  // how many clocks are in the ring
  values: Values?,          // how many values a counter has, if not one more than the clocks
}

CheckOptions is cli.Cli { clocks as "-n --clocks", values as "-k --values" }

fn misuse(message: LogLine) -> cli.Error { cli.invalid("cuckoo", message) }

fn shape_of(clocks: Clocks, given_values: Values?, is_sized_by_start: Bool = false) -> Shape {
  values = given_values else (clocks + 1)
  if values <= clocks {
    why: LogLine = if is_sized_by_start { ", which --start sets to {clocks}" } else { "" }
    fail misuse("--values must be more than --clocks{why}")
  }

  Shape { clocks, values }
}

pub fn CheckOptions.shape(self) -> Shape { shape_of(@clocks, @values) }

// Fails unless the options agree with each other, and with `--clocks` if that was given.
pub fn RunOptions.shape(self, given_clocks: RunClocks?, max_clocks: RunClocks) -> Shape {
  clocks = @start?.items.size else given_clocks else default_clocks
  if not (1 <= clocks <= max_clocks) { fail misuse("--start must have 1 to {max_clocks} counters") }
  if given_clocks is some(given) and given != clocks {
    fail misuse("--clocks must be the number of counters in --start")
  }

  shape = shape_of(clocks, @values, is_sized_by_start: @start is not none)
  if @start is some(start) and start.items.any(counter => counter >= shape.values) {
    fail misuse("every counter in --start must be below --values, which is {shape.values}")
  }

  if @order is some(order) {
    if @start is none { fail misuse("--order needs --start") }
    if not order.items.all(clock => 1 <= clock <= clocks) {
      fail misuse("every clock in --order must be 1 to {clocks}")
    }
  }

  shape
}

// The clocks of `--order`, counted from 0.
pub fn RunOptions.order_from_zero(self) -> List<u32> {
  order = @order else return []
  order.items.map(clock => clock - 1)
}

pub spec fn RunOptions.is_allowed(self, values: Values) -> Bool {
  @start is not some(start) or given_order.is_allowed(start.items, @order_from_zero(), values)
}

// The run began at the given start, if there's one, and has the whole order.
pub spec fn RunOptions.is_obeyed_by(self, run: Simulation) -> Bool {
  (@start is not some(start) or run.history[0] == start.items) and run.order == @order_from_zero()
}
