// `cuckoo settle`, which runs a ring at full speed and prints a chart of its din.
import io
import ./command_line { RingSize, RunClocks, RunOptions, max_run_clocks }
import ./opening { Opening }
import ./scheduler { Policy }
import ./settle
import ./tokens

// A ring of this size settles within seconds under any scheduler.
const max_quick_clocks = 30_000

pub fn run_settle(size: RingSize<RunClocks>, options: RunOptions) -> u8 {
  // The last line gives the move that left one bird, in a ring of the size that was asked for.
  claim if succeeds and result == 0 {
    any settle.chart(run, _) returned _ {
      run.ring.shape.clocks == (size.clocks else options.start?.items.size else 12)
        and run.ring.shape.values == (options.values else (run.ring.shape.clocks + 1))
        and options.is_obeyed_by(run)
        and tokens.settled_after(run.history, run.moves)
        and last Console.print(line) returned _
        and line == "One bird has the bellows after {run.moves.with_noun("move")}."
    }
  }

  var Opening { run, seed, forbidden } = Opening.new(options, size.clocks, max_run_clocks)
  if forbidden is some(move) { return opening.report_forbidden(move) }

  warn_if_long(run.ring.shape.clocks, options.scheduler)
  opening.print_heading(run, seed)
  settle.chart(edit run, line => Console.print(line))
  0
}

// `rounds` and `unfair` keep the tokens apart, so a ring's moves grow as the square of its size.
fn warn_if_long(clocks: RunClocks, policy: Policy) {
  if policy is :rounds | :unfair and clocks > max_quick_clocks {
    io.print_error("cuckoo: this may take about {(clocks * clocks / 2).with_commas()} moves")
  }
}
