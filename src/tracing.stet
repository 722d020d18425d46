// Runs a ring, and prints every state that it passes through.
must only panic explicitly

import ./ring { Ring }
import ./simulation { Simulation }
import ./tokens

const column_width = 5

// Prints the rows up to `last_move`, or else until the ring has settled and its order is used up.
pub fn print_run(edit run: Simulation, last_move: Size?, print: fn(Str)) {
  proved require run.moves == 0
  claim (old run.history).is_prefix_of(run.history) and run.order == old run.order
  claim row.calls.size == (last_move else run.moves) + 1

  // A row's ring depends on the run and the row's number, and not on where the rows end.
  claim before row(move, _, ring) { ring == after_steps(old run, move).ring }

  // Each row follows from the one above, by the move of the clock that it names.
  claim before row(move, singer, ring) {
    move == row.calls.size
      and if move == 0 {
        singer is none and ring.counters == old run.ring.counters
      } else {
        last row(_, _, above) returned _
          and singer is some(clock)
          and tokens.is_move(above.counters, ring.counters, clock, ring.shape.values)
      }
  }

  var noisy_moves = print_rows(edit run, last_move else run.order.size, print)
  while not run.ring.is_settled() {
    invariant is_noisy_for(run, noisy_moves)
    invariant run.moves == max(noisy_moves, last_move else run.order.size)
    invariant row.calls.size == (last_move else run.moves) + 1
    invariant run == after_steps(old run, run.moves)
    invariant if last_move is none {
      last row(_, _, above) returned _ and above.counters == run.ring.counters
    }

    noisy_moves += 1

    // Past the last row the run goes on unseen, since the last line has to say when it settles.
    if last_move is none { print_move(edit run, print) } else { run.step() }
  }

  print("")
  print("One bird has the bellows after {noisy_moves.with_noun("move")}.")
}

// Prints the start and this many moves. Returns how many were made before the ring settled.
pub fn print_rows(edit run: Simulation, moves: Size, print: fn(Str)) -> ignorable Int {
  proved require run.moves == 0
  claim (old run.history).is_prefix_of(run.history) and run.order == old run.order
  claim run.moves == moves and is_noisy_for(run, result)
  claim row.calls.size == run.moves + 1
  claim run == after_steps(old run, moves)
  claim before row(move, _, ring) { ring == after_steps(old run, move).ring }
  claim last row(_, _, above) returned _ and above.counters == run.ring.counters
  claim before row(move, singer, ring) {
    move == row.calls.size
      and if move == 0 {
        singer is none and ring.counters == old run.ring.counters
      } else {
        last row(_, _, above) returned _
          and singer is some(clock)
          and tokens.is_move(above.counters, ring.counters, clock, ring.shape.values)
      }
  }

  print(columns("move", "sang", "counters"))
  print(row(run.moves, none, run.ring))

  var noisy_moves = 0
  while run.moves < moves {
    invariant is_noisy_for(run, noisy_moves) and run.moves <= moves
    invariant row.calls.size == run.moves + 1
    invariant run == after_steps(old run, run.moves)
    invariant last row(_, _, above) returned _ and above.counters == run.ring.counters

    if not run.ring.is_settled() { noisy_moves += 1 }
    print_move(edit run, print)
  }

  noisy_moves
}

spec fn after_steps(run: Simulation, moves: Int) -> Simulation {
  if moves <= 0 { run } else { after_step(after_steps(run, moves - 1)) }
}

// This is only for proofs. A spec function can't assume that `step` returns.
fn after_step(take run: Simulation) -> Simulation {
  run.step()
  run
}

// The run made just this many moves while several birds could sing.
spec fn is_noisy_for(run: Simulation, moves: Int) -> Bool {
  0 <= moves <= run.moves and every at in 0..run.history.size {
    din = tokens.din(run.history[at])
    if at < moves { din > 1 } else { din == 1 or moves == run.moves }
  }
}

fn print_move(edit run: Simulation, print: fn(Str)) {
  singer = run.step()
  print(row(run.moves, singer, run.ring))
}

fn row(move: Int, singer: Size?, ring: Ring) -> Text {
  sang = if singer is some(clock) { "{clock + 1}" } else { "-" }
  cells = List.filled_by(ring.shape.clocks, clock => cell(ring, clock))
  columns("{move}", sang, cells.join(" ").trim_end())
}

fn cell(ring: Ring, clock: Size) -> Text {
  require clock < ring.shape.clocks
  claim result.ends_with("♪") == tokens.is_entitled(ring.counters, clock)

  width = "{ring.shape.values - 1}".size
  "{ring.counters[clock]}".pad_start(width) + if ring.may_sing(clock) { "♪" } else { " " }
}

fn columns(move: Str, sang: Str, counters: Str) -> Text {
  "{move.pad_start(column_width)} {sang.pad_start(column_width)}  {counters}"
}
