// Runs a ring, and prints every state that it passes through.
must only panic explicitly

import ./ring { Ring }
import ./simulation { Simulation }
import ./tokens

const column_width = 5

// Prints the rows up to `last_move`, or else until the ring has settled and its order is used up.
pub fn print_rows(edit run: Simulation, last_move: Size?, print: fn(Str)) {
  proved require run.moves == 0
  claim (old run.history).is_prefix_of(run.history) and run.order == old run.order
  claim row.calls.size == run.moves + 1
  claim match last_move {
    some(moves) => run.moves == moves
    none => run.ring.is_settled() and run.moves == max(run.noisy_moves, run.order.size)
  }

  // A row's ring depends on the run and the row's number, and not on where the rows end.
  claim before row(move, _, ring) { ring == after_steps(old run, move).ring }

  // Each row follows from the one above, by the move of the clock that it names.
  claim before row(move, singer, ring) {
    move == row.calls.size
      and if move == 0 {
        singer is none and ring.counters == old run.ring.counters
      } else {
        last row(_, _, above) returned _
          and singer is some(clock)
          and tokens.is_move(above.counters, ring.counters, clock, ring.shape.values)
      }
  }

  print(columns("move", "sang", "counters"))
  print(row(run.moves, none, run.ring))
  while has_another_row(run, last_move) {
    invariant row.calls.size == run.moves + 1
    invariant run == after_steps(old run, run.moves)
    invariant last row(_, _, above) returned _ and above.counters == run.ring.counters
    invariant match last_move {
      some(moves) => run.moves <= moves
      none => run.moves <= max(run.noisy_moves, run.order.size)
    }

    singer = run.step()
    print(row(run.moves, singer, run.ring))
  }
}

fn has_another_row(run: Simulation, last_move: Size?) -> Bool {
  match last_move {
    some(moves) => run.moves < moves
    none => run.is_following_order() or not run.ring.is_settled()
  }
}

// Says which move settled the ring. If the rows stopped short of it, the run goes on unseen.
pub fn print_last_line(edit run: Simulation, print: fn(Str)) {
  claim (old run.history).is_prefix_of(run.history) and run.order == old run.order
  claim tokens.settled_after(run.history, run.noisy_moves)
  claim run.moves == max(old run.moves, run.noisy_moves) and run.noisy_moves >= old run.noisy_moves

  while not run.ring.is_settled() {
    invariant run.moves == max(old run.moves, run.noisy_moves)

    run.step()
  }

  print("")
  print("One bird has the bellows after {run.noisy_moves.with_noun("move")}.")
}

spec fn after_steps(run: Simulation, moves: Int) -> Simulation {
  if moves <= 0 { run } else { after_step(after_steps(run, moves - 1)) }
}

// This is only for proofs. A spec function can't assume that `step` returns.
fn after_step(take run: Simulation) -> Simulation {
  run.step()
  run
}

fn row(move: Int, singer: Size?, ring: Ring) -> Text {
  sang = if singer is some(clock) { "{clock + 1}" } else { "-" }
  cells = List.filled_by(ring.shape.clocks, clock => cell(ring, clock))
  columns("{move}", sang, cells.join(" ").trim_end())
}

fn cell(ring: Ring, clock: Size) -> Text {
  require clock < ring.shape.clocks
  claim result.ends_with("♪") == tokens.is_entitled(ring.counters, clock)

  width = "{ring.shape.values - 1}".size
  "{ring.counters[clock]}".pad_start(width) + if ring.may_sing(clock) { "♪" } else { " " }
}

fn columns(move: Str, sang: Str, counters: Str) -> Text {
  "{move.pad_start(column_width)} {sang.pad_start(column_width)}  {counters}"
}
