// What the screen shows, and what each key does.
import extra/term_ui as ui
import extra/tui { Style }
import ./app { App }
import ./picture
import ./tokens

const keys = [
  "s scramble all   ←→ choose a clock   x scramble it   ↑↓ turn its counter",
  "space pause   n one move   +- speed   tab scheduler   q quit",
]

const chart_height = 2
const full_bar = 8 * chart_height  // A bar grows by eighths of a row.

// This runs several times for each event, so the state changes only inside a handler.
pub fn show(edit state: App, seed: u64) {
  // Nothing resets the ring or helps it along, unless the user presses a key to scramble it.
  claim (old state.run.history).is_prefix_of(state.run.history)
    or any ui.is_pressed(key, _, _) returned true { key is :char('s') | :char('x') | :up | :down }

  // The status is always shown, and no other label calls a noisy ring settled.
  claim any ui.label(text, _, _, _, _) returned _ { text == status(old state) }
  claim before ui.label(text, _, _, _, _) {
    if text.starts_with("Settled") { tokens.din(old state.run.ring.counters) == 1 }
  }

  ring = state.run.ring
  ui.row(gap: 2, () => {
    ui.label("{ring.shape}, seed {seed}", style: Style { bold: true })
    ui.spacer()
    speed = if state.is_paused { "paused" } else { "speed {state.pace.with_commas()}" }
    ui.label("{state.run.scheduler.policy.name} scheduler, {speed}")
  })

  ui.canvas((edit frame) => picture.draw(edit frame, ring, state.chosen, state.run.moves))

  mood = Style { color: if ring.is_settled() { :green } else { :red }, bold: true }
  ui.row(gap: 2, () => {
    ui.label(status(state), style: mood)
    ui.spacer()
    ui.label("clock {state.chosen + 1} holds {ring.counters[state.chosen]}")
  })

  show_din(state.din, ring.shape.clocks)

  for line in keys { ui.label(line, style: Style { dim: true }) }

  handle_events(edit state)
}

fn show_din(din: [Size], clocks: Size) {
  ui.row(gap: 1, () => {
    ui.label("din", style: Style { dim: true })
    bars = din.map(singers => bar_height(singers, clocks))
    ui.sparkline(bars, max_value: full_bar, height: :fixed(chart_height))
  })
}

// The chart is logarithmic, as hearing is. A ring is never silent, so even its last bird has a bar.
fn bar_height(singers: Size, clocks: Size) -> Size {
  (full_bar * F64(1 + singers).ln() / F64(1 + clocks).ln()).to_int_clamped(1, full_bar)
}

fn status(state: App) -> Text {
  spec counters = state.run.ring.counters
  spec singers = tokens.din(counters)

  // It names the move that left one bird, and the bird that may sing now.
  claim if singers == 1 {
    any moves in 0..=state.run.moves {
      tokens.settled_after(state.run.history, moves) and any clock in 0..counters.size {
        tokens.is_entitled(counters, clock)
          and result == "Settled after {moves.with_noun("move")}. Bird {clock + 1} has the bellows."
      }
    }
  } else {
    result == "{singers.with_commas()} birds may sing, after {state.run.moves.with_noun("move")}."
  }

  ring = state.run.ring
  if state.recovered_after is some(moves) {
    "Settled after {moves.with_noun("move")}. Bird {ring.singers[0] + 1} has the bellows."
  } else {
    "{ring.singers.size.with_commas()} birds may sing, after {state.run.moves.with_noun("move")}."
  }
}

fn handle_events(edit state: App) {
  if not state.is_paused and ui.every("tick", app.tick) { state.advance(ui.elapsed()) }

  if ui.is_pressed(:char('s')) { state.scramble() }
  if ui.is_pressed(:char('x')) { state.scramble_chosen() }
  if ui.is_pressed(:right) { state.choose_next() }
  if ui.is_pressed(:left) { state.choose_previous() }
  if ui.is_pressed(:up) { state.turn_chosen(1) }
  if ui.is_pressed(:down) { state.turn_chosen(-1) }

  if ui.is_pressed(:char(' ')) { state.toggle_pause(ui.elapsed()) }
  if ui.is_pressed(:char('n')) { state.step() }
  if ui.is_pressed(:char('+')) or ui.is_pressed(:char('=')) { state.speed_up() }
  if ui.is_pressed(:char('-')) { state.slow_down() }
  if ui.is_pressed(:tab) { state.switch_scheduler() }
  if ui.is_pressed(:char('q')) { ui.quit() }
}
