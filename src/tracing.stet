// Runs a ring, and prints every state that it passes through.
must only panic explicitly

import ./ring { Ring }
import ./simulation { Simulation }

const column_width = 5

// Prints until the ring has settled and its order is used up.
pub fn print_run(edit run: Simulation, print: fn(Str)) {
  var noisy_moves = print_order(edit run, print)
  while not run.ring.is_settled() {
    noisy_moves += 1
    print_move(edit run, print)
  }

  print("")
  print("One bird has the bellows after {noisy_moves.with_noun("move")}.")
}

// Prints the start and the moves of the order. Returns how many were made before the ring settled.
pub fn print_order(edit run: Simulation, print: fn(Str)) -> ignorable Int {
  print(columns("move", "sang", "counters"))
  print(row(run.moves, none, run.ring))

  var noisy_moves = 0
  while run.is_following_order() {
    if not run.ring.is_settled() { noisy_moves += 1 }
    print_move(edit run, print)
  }

  noisy_moves
}

fn print_move(edit run: Simulation, print: fn(Str)) {
  singer = run.step()
  print(row(run.moves, singer, run.ring))
}

fn row(move: Int, singer: Size?, ring: Ring) -> Text {
  sang = if singer is some(clock) { "{clock + 1}" } else { "-" }
  cells = List.filled_by(ring.shape.clocks, clock => cell(ring, clock))
  columns("{move}", sang, cells.join(" ").trim_end())
}

fn cell(ring: Ring, clock: Size) -> Text {
  require clock < ring.shape.clocks

  width = "{ring.shape.values - 1}".size
  "{ring.counters[clock]}".pad_start(width) + if ring.may_sing(clock) { "♪" } else { " " }
}

fn columns(move: Str, sang: Str, counters: Str) -> Text {
  "{move.pad_start(column_width)} {sang.pad_start(column_width)}  {counters}"
}
