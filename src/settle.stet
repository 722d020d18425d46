// Runs a scrambled ring at full speed, and charts the din as it thins.
must only panic explicitly

import ./simulation { Simulation }
import ./tokens

const bar_width = 40
const moves_width = 15
const singers_width = 11  // room for a million birds, and a gap before them

// Prints a row each time that the din has fallen by a third, so a large ring needs few more rows
// than a small one.
pub fn chart(edit run: Simulation, print: fn(Str)) {
  proved require run.moves == 0
  claim run.ring.shape == old run.ring.shape
  claim tokens.settled_after(run.history, run.moves)

  // It gets there from the scramble that it was given, with no reset.
  claim (old run.history).is_prefix_of(run.history) and run.order == old run.order

  loudest = run.ring.singers.size
  print("moves".pad_start(moves_width) + "may sing".pad_start(singers_width))
  print(row(run.moves, run.ring.singers.size, loudest))
  while not run.ring.is_settled() {
    decreases run.ring.singers.size
    invariant every at in 0..run.moves { tokens.din(run.history[at]) > 1 }

    run.thin_to(run.ring.singers.size * 2 / 3)
    print(row(run.moves, run.ring.singers.size, loudest))
  }

  print("")
  print("One bird has the bellows after {run.moves.with_noun("move")}.")
}

fn row(moves: Int, singers: Size, loudest: Size) -> Text {
  notes = if loudest <= bar_width { singers } else { (singers * bar_width).ceil_div(loudest) }
  moves_column = moves.with_commas().pad_start(moves_width)
  singers_column = singers.with_commas().pad_start(singers_width)
  "{moves_column}{singers_column}  {"♪".repeat(notes)}"
}
