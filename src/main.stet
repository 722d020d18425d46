// Reads the command line, and runs the command that it names.
import cli
import ./check_command { run_check }
import ./command_line { CheckOptions, RingSize, RunClocks, RunOptions, TraceClocks, TraceLength }
import ./settle_command { run_settle }
import ./simulation { Simulation }
import ./trace_command { run_trace }
import ./watch_command { run_watch }

// Nothing ever starts a ring that's too large to hold, or to scramble as fast as a key repeats.
claim before Simulation.new(shape, _, _) { shape.clocks <= 1_000_000 }

// Simulates a ring of cuckoo clocks that recovers from any scramble of their memories.
type Command =
  // watch the birds, and scramble them from the keyboard
  | watch(RingSize<RunClocks>, RunOptions)
  // scramble a ring, run it at full speed and chart the din
  | settle(RingSize<RunClocks>, RunOptions)
  // print every state of a run, move by move
  | trace(RingSize<TraceClocks>, TraceLength, RunOptions)
  // confirm that a small ring recovers, by trying every state, and give a replay of the slowest run
  | check(CheckOptions)

Command is cli.Cli

// cli gives the range of `--clocks` when it refuses a number, unless that's too large for an Int.
// So this reports any number that's out of range as cli would report 0.
fn report_usage(e: cli.Error) -> u8 {
  if e.reason is :invalid and e.name == "--clocks" {
    _ = cli.parse<Command>("cuckoo", [e.command, "--clocks", "0"]) catch out_of_range {
      return cli.report(out_of_range)
    }
  }

  cli.report(e)
}

fn Command.run(self) -> u8 {
  // Options that agree are refused just when the order has a forbidden move.
  claim if self is :settle(_, options) | :trace(_, _, options) {
    fails == (RunOptions.shape failed _)
      and every RunOptions.shape returned shape {
        succeeds and result == if options.is_allowed(shape.values) { 0 } else { 2 }
      }
  }

  match self {
    :watch(size, options) => run_watch(size, options)
    :settle(size, options) => run_settle(size, options)
    :trace(size, length, options) => run_trace(size, length, options)
    :check(options) => run_check(options)
  }
}

fn main() -> u8 {
  cli.read<Command>("cuckoo", reject_repeats: true).run() catch e { report_usage(e) }
}
