// `cuckoo trace`, which prints a run move by move.
import ./command_line { RingSize, RunOptions, TraceClocks, TraceLength, max_trace_clocks }
import ./opening { Opening }
import ./tokens
import ./tracing

pub fn run_trace(size: RingSize<TraceClocks>, length: TraceLength, options: RunOptions) -> u8 {
  // It goes on until the ring has settled and `--moves`, or else the order, is used up. It says
  // when the ring settled.
  claim if succeeds and result == 0 {
    any tracing.print_last_line(run, _) returned _ {
      options.is_obeyed_by(run)
        and tracing.row.calls.size == (length.moves else run.moves) + 1
        and last Console.print(line) returned _
        and any moves in 0..=run.moves {
          tokens.settled_after(run.history, moves)
            and run.moves == max(moves, length.moves else run.order.size)
            and line == "One bird has the bellows after {moves.with_noun("move")}."
        }
    }
  }

  // The rows end at `--moves`, unless a forbidden move comes first.
  claim if succeeds and result == 0 and length.moves is some(moves) {
    tracing.row.calls.size == moves + 1
  }

  claim every opening.report_forbidden(forbidden) returned _ {
    tracing.row.calls.size == min(forbidden.move, (length.moves else forbidden.move) + 1)
  }

  var Opening { run, seed, forbidden } = Opening.new(options, size.clocks, max_trace_clocks)
  opening.print_heading(run, seed)
  if forbidden is some(move) {
    allowed = run.order.size
    tracing.print_rows(
      edit run,
      min(allowed, length.moves else allowed),
      line => Console.print(line),
    )
    return opening.report_forbidden(move)
  }

  tracing.print_rows(edit run, length.moves, line => Console.print(line))
  tracing.print_last_line(edit run, line => Console.print(line))
  0
}
