import ./model
import ./rule { Clocks, Shape }
import ./simulation { Simulation }

type Terminal { state: App, session: ui.Session }

fn open(clocks: Clocks, columns: Int = 80, rows: Int = 24) -> Terminal {
  run = Simulation.new(Shape { clocks, values: clocks + 1 }, :random, 3)
  Terminal { state: App.new(run), session: ui.Session.new((columns, rows)) }
}

// Returns the text on the screen after these keys.
fn Terminal.press(edit self, keys: Str) -> Text {
  @session.send_keys(keys)
  @session.render((edit provider) => with ui.View = edit provider { show(edit @state, 3) }).text()
}

fn Terminal.wait(edit self, time: Duration) -> Text {
  for _ in 0..time.ms() / app.tick.ms() {
    _ = @press("")
    @session.advance(app.tick)
  }

  @press("")
}

fn Terminal.counters(self) -> [u32] { @state.run.ring.counters }

test "the din thins to one bird, and a scramble brings it back" {
  var terminal = open(12)
  expect terminal.press("").contains("birds may sing, after 0 moves.")
  settled = terminal.wait(4s)
  expect settled.contains("Settled after 9 moves.") and settled.count("(o>") == 1
  scrambled = terminal.press("s")
  expect scrambled.contains("birds may sing, after 0 moves.") and scrambled.count("(o>") > 1
}

test "the screen shows each bird that may sing, and says settled only of one" {
  var terminal = open(each(1, 2, 12, 30, 100))
  for _ in 0..150 {
    screen = terminal.press("n")
    singers = model.singers(terminal.counters())
    expect screen.count("♪") == singers.size
    expect screen.contains("Settled") == (singers.size == 1)
    expect screen.contains("Bird {singers[0] + 1} has the bellows.") == (singers.size == 1)
    expect screen.contains("{singers.size} birds may sing") == (singers.size > 1)
  }
}

test "the arrows choose a clock and turn it, and x scrambles it" {
  var terminal = open(12), expected = copy terminal.counters()
  expected[11] = (expected[11] + 1) % 13
  expect terminal.press("\x1b[D\x1b[A").contains("clock 12 holds {expected[11]}")
  expected[0] = (expected[0] + 12) % 13
  expect terminal.press("\x1b[C\x1b[B").contains("clock 1 holds {expected[0]}")
  expect terminal.counters() == expected

  _ = terminal.press("x")
  expect terminal.counters()[0] != expected[0] and terminal.counters()[1..] == expected[1..]
}

test "keys pause, set the speed, switch the scheduler and quit" {
  var terminal = open(20)
  expect terminal.press("").contains("random scheduler, speed 4")
  expect terminal.press("+=\t").contains("rounds scheduler, speed 16")
  expect terminal.press("-").contains("speed 8")
  expect terminal.press(" ").contains("paused")
  expect terminal.wait(1s).contains("after 0 moves")
  _ = terminal.press(" ")
  expect not terminal.wait(1s).contains("after 0 moves")
  _ = terminal.press("q")
  expect terminal.session.has_quit()
}

type Side = Int where 0 <= it <= 90
type SomeClocks = Int where 1 <= it <= 300

test "any ring can be drawn at any size" (clocks: SomeClocks, columns: Side, rows: Side) {
  var terminal = open(clocks, columns, rows)
  screen = terminal.press("n")
  if columns >= 20 and rows >= 12 { expect screen.contains("♪") }
}
