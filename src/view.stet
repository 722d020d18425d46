// What the screen shows, and what each key does.
import extra/term_ui as ui
import extra/tui { Style }
import ./app { App }
import ./captions { Room }
import ./picture
import ./recovery
import ./rule { Shape }
import ./scheduler { Policy }
import ./tokens

// A smaller window cuts its text, since wrapping it could leave no picture.
const min_columns = 40
const min_rows = 20

const ring_keys: [Str] = [
  "s scramble all",
  "←→ choose a clock",
  "x scramble it",
  "↑↓ turn its counter",
]

const run_keys: [Str] = ["space pause", "n one move", "+- speed", "tab scheduler", "q quit"]

const chart_height = 2
const full_bar = 8 * chart_height  // A bar grows by eighths of a row.

// This runs several times for each event, so the state changes only inside a handler.
pub fn show(edit state: App, seed: u64) {
  // Nothing resets the ring or helps it along, unless the user presses a key to scramble it.
  claim (old state.run.history).is_prefix_of(state.run.history)
    or any ui.is_pressed(key, _, _) returned true { key is :char('s') | :char('x') | :up | :down }

  // No text calls a noisy ring settled.
  claim before ui.label(text, _, _, _, _) {
    if text.starts_with("Settled") { tokens.din(old state.run.ring.counters) == 1 }
  }

  claim before ui.text(text, _, _, _) {
    if text.starts_with("Settled") { tokens.din(old state.run.ring.counters) == 1 }
  }

  // The status is always shown. Only the first run, which measures the window, draws nothing.
  claim ui.with_size called

  ui.with_size((columns, rows) => {
    claim (any ui.label(text, _, _, _, _) returned _ { text == status(state) })
      or any ui.text(text, _, _, _) returned _ { text == status(state) }

    width = if columns >= min_columns and rows >= min_rows { columns } else { Size.max_items() }
    ring = state.run.ring

    heading = "{ring.shape}, seed {seed}"
    policy = if state.run.is_following_order() { none } else { some(state.run.scheduler.policy) }
    pacing = pacing_text(policy, state.pace, state.is_paused)
    captions.show_pair(heading, Style { bold: true }, pacing, heading_room(heading, width))

    ui.canvas((edit frame) => picture.draw(edit frame, ring, state.chosen, state.run.moves))

    mood = Style { color: if ring.is_settled() { :green } else { :red }, bold: true }
    chosen = chosen_text(state.chosen, ring.counters[state.chosen])
    captions.show_pair(status(state), mood, chosen, status_room(ring.shape, width))

    show_din(state.din, ring.shape.clocks)

    captions.show_keys(ring_keys, width)
    captions.show_keys(run_keys, width)
  })

  handle_events(edit state)
}

// The schedulers' names are all as long, and "given order" is shorter.
fn heading_room(heading: Str, width: Size) -> Room {
  captions.room_for(heading, pacing_text(:random, app.max_pace, false), width)
}

// A noisy ring's status is always shorter than this settled one.
fn status_room(shape: Shape, width: Size) -> Room {
  last_clock = shape.clocks - 1
  longest = settled_text(longest_recovery(shape), last_clock)
  captions.room_for(longest, chosen_text(last_clock, shape.values - 1), width)
}

// No ring takes more moves to settle. recovery.stet has the argument, but its `most_moves` is only
// for proofs, so this works the number out for the screen.
fn longest_recovery(shape: Shape) -> Int {
  claim result == recovery.most_moves(shape.clocks)

  3 * shape.clocks * (shape.clocks - 1) / 2
}

fn show_din(din: [Size], clocks: Size) {
  ui.row(gap: 1, () => {
    ui.label("din", style: Style { dim: true })
    bars = din.map(singers => bar_height(singers, clocks))
    ui.sparkline(bars, max_value: full_bar, height: :fixed(chart_height))
  })
}

// The chart is logarithmic, as hearing is. A ring is never silent, so even its last bird has a bar.
fn bar_height(singers: Size, clocks: Size) -> Size {
  (full_bar * F64(1 + singers).ln() / F64(1 + clocks).ln()).to_int_clamped(1, full_bar)
}

fn status(state: App) -> Text {
  spec counters = state.run.ring.counters
  spec singers = tokens.din(counters)

  // It names the move that left one bird, and the bird that may sing now.
  claim if singers == 1 {
    any moves in 0..=state.run.moves {
      tokens.settled_after(state.run.history, moves) and any clock in 0..counters.size {
        tokens.is_entitled(counters, clock)
          and result == "Settled after {moves.with_noun("move")}. Bird {clock + 1} has the bellows."
      }
    }
  } else {
    result == "{singers.with_commas()} birds may sing, after {state.run.moves.with_noun("move")}."
  }

  // Its count of moves never outgrows the one that `status_room` allows for.
  claim before settled_text(moves, _) { moves <= longest_recovery(state.run.ring.shape) }
  claim before noisy_text(_, moves) { moves <= longest_recovery(state.run.ring.shape) }

  ring = state.run.ring
  if state.run.recovered_after() is some(moves) {
    settled_text(moves, ring.singers[0])
  } else {
    noisy_text(ring.singers.size, state.run.moves)
  }
}

fn settled_text(moves: Int, singer: Size) -> Text {
  "Settled after {moves.with_noun("move")}. Bird {singer + 1} has the bellows."
}

fn noisy_text(singers: Size, moves: Int) -> Text {
  "{singers.with_commas()} birds may sing, after {moves.with_noun("move")}."
}

fn chosen_text(clock: Size, counter: Int) -> Text { "clock {clock + 1} holds {counter}" }

// There's no policy while a given order picks the birds.
fn pacing_text(policy: Policy?, pace: Int, is_paused: Bool) -> Text {
  speed = if is_paused { "paused" } else { "speed {pace.with_commas()}" }
  if policy is some(picker) { "{picker.name} scheduler, {speed}" } else { "given order, {speed}" }
}

fn handle_events(edit state: App) {
  if not state.is_paused and ui.every("tick", app.tick) { state.advance(ui.elapsed()) }

  if ui.is_pressed(:char('s')) { state.scramble(:every_clock) }
  if ui.is_pressed(:char('x')) { state.scramble(:chosen_clock) }
  if ui.is_pressed(:right) { state.choose_next() }
  if ui.is_pressed(:left) { state.choose_previous() }
  if ui.is_pressed(:up) { state.scramble(:by_hand(1)) }
  if ui.is_pressed(:down) { state.scramble(:by_hand(-1)) }

  if ui.is_pressed(:char(' ')) { state.toggle_pause(ui.elapsed()) }
  if ui.is_pressed(:char('n')) { state.step() }
  if ui.is_pressed(:char('+')) or ui.is_pressed(:char('=')) { state.speed_up() }
  if ui.is_pressed(:char('-')) { state.slow_down() }
  if ui.is_pressed(:tab) { state.switch_scheduler() }
  if ui.is_pressed(:char('q')) { ui.quit() }
}
