import ./model
import ./ring { Ring }
import ./rule { Clocks, Values }
import ./simulation { Simulation }

type Terminal { state: App, seed: u64, session: ui.Session }

fn open(
  clocks: Clocks,
  columns: Int = 80,
  rows: Int = 24,
  values: Values? = none,
  seed: u64 = 3,
) -> Terminal {
  run = Simulation.new(Shape { clocks, values: values else (clocks + 1) }, :random, seed)
  Terminal { state: App.new(run), seed, session: ui.Session.new((columns, rows)) }
}

fn Terminal.frame(edit self) -> tui.Frame {
  @session.render((edit provider) => with ui.View = edit provider { show(edit @state, @seed) })
}

// Returns the text on the screen after these keys.
fn Terminal.press(edit self, keys: Str) -> Text {
  @session.send_keys(keys)
  @frame().text()
}

fn Terminal.wait(edit self, time: Duration, frame_time: Duration = app.tick) -> Text {
  for _ in 0..time.ms() / frame_time.ms() {
    _ = @press("")
    @session.advance(frame_time)
  }

  @press("")
}

fn Terminal.counters(self) -> [u32] { @state.run.ring.counters }

test "the din thins to one bird, and a scramble brings it back" {
  var terminal = open(12)
  expect terminal.press("").contains("birds may sing, after 0 moves.")
  settled = terminal.wait(4s)
  expect settled.contains("Settled after 9 moves.") and settled.count("(o>") == 1
  scrambled = terminal.press("s")
  expect scrambled.contains("birds may sing, after 0 moves.") and scrambled.count("(o>") > 1
}

test "the screen shows each bird that may sing, and says settled only of one" {
  var terminal = open(each(1, 2, 12, 30, 100))
  for _ in 0..150 {
    screen = terminal.press("n")
    singers = model.singers(terminal.counters())
    expect screen.count("♪") == singers.size
    expect screen.contains("Settled") == (singers.size == 1)
    expect screen.contains("Bird {singers[0] + 1} has the bellows.") == (singers.size == 1)
    expect screen.contains("{singers.size} birds may sing") == (singers.size > 1)
  }
}

test "the arrows choose a clock and turn it, and x scrambles it" {
  var terminal = open(12), expected = copy terminal.counters()
  expected[11] = (expected[11] + 1) % 13
  expect terminal.press("\x1b[D\x1b[A").contains("clock 12 holds {expected[11]}")
  expected[0] = (expected[0] + 12) % 13
  expect terminal.press("\x1b[C\x1b[B").contains("clock 1 holds {expected[0]}")
  expect terminal.counters() == expected

  _ = terminal.press("x")
  expect terminal.counters()[0] != expected[0] and terminal.counters()[1..] == expected[1..]
}

test "keys pause, set the speed, switch the scheduler and quit" {
  var terminal = open(20)
  expect terminal.press("").contains("random scheduler, speed 4")
  expect terminal.press("+=\t").contains("rounds scheduler, speed 16")
  expect terminal.press("-").contains("speed 8")
  expect terminal.press(" ").contains("paused")
  expect terminal.wait(1s).contains("after 0 moves")
  _ = terminal.press(" ")
  expect not terminal.wait(1s).contains("after 0 moves")
  _ = terminal.press("q")
  expect terminal.session.has_quit()
}

test "a thousand clocks settle within seconds on a terminal that's slow to draw" {
  var terminal = open(1000)
  expect terminal.wait(6s, frame_time: 200ms).contains("Settled")
}

type FrameMs = Int where 40 <= it <= 1000
type Beat = frame(FrameMs) | pause | faster | slower
type Beats = List<Beat> where it.size <= 15

test "a lone bird sings at the speed that's set, however long each frame takes" (beats: Beats) {
  var terminal = open(1), songs = 0.0, is_paused = false
  _ = terminal.press("++++")
  for beat in beats {
    match beat {
      :frame(ms) => {
        terminal.session.advance(Duration.from_ms(ms))
        if not is_paused { songs += F64(terminal.state.pace * ms) / 1000.0 }
      }
      :pause => {
        terminal.session.send_keys(" ")
        is_paused = not is_paused
      }
      :faster => terminal.session.send_keys("+")
      :slower => terminal.session.send_keys("-")
    }

    _ = terminal.frame()
    expect (F64(terminal.state.run.moves) - songs).abs() < 1.001
  }
}

type Side = Int where 0 <= it <= 90
type UpTo300Clocks = Int where 1 <= it <= 300

test "any ring can be drawn at any size" (clocks: UpTo300Clocks, columns: Side, rows: Side) {
  var terminal = open(clocks, columns, rows)
  screen = terminal.press("n")
  if columns >= 20 and rows >= 12 { expect screen.contains("♪") }
}

// The rows of an ordinary terminal, below the heading and the picture.
const status_row = 19
const chart_rows = [20, 21]

table Input       | keys: Str {
  wait            | ""
  step            | "n"
  pause           | " "
  faster          | "++++"
  switch          | "\t"
  scramble        | "s"
  scramble_chosen | "x"
  next            | "\x1b[C"
  previous        | "\x1b[D"
  up              | "\x1b[A"
  down            | "\x1b[B"
}

type Inputs = List<Input> where it.size <= 25

// picture.tests checks the picture of a given ring. This checks which ring it's given.
test "after any keys, the screen shows the ring as it is now" (inputs: Inputs) {
  clocks = each(4, 30, 100)
  var terminal = open(clocks), chosen = 0
  for input in inputs {
    if input is :wait { terminal.session.advance(app.tick) }
    if input is :next { chosen = (chosen + 1) % clocks }
    if input is :previous { chosen = (chosen + clocks - 1) % clocks }
    terminal.session.send_keys(input.keys)
    frame = terminal.frame()

    counters = terminal.counters()
    var expected = tui.Frame.new((80, status_row - 1))
    ring = Ring.new(Shape { clocks, values: clocks + 1 }, counters)
    picture.draw(edit expected, ring, chosen, terminal.state.run.moves)
    expect frame.runs()[1..status_row] == expected.runs()

    singers = model.singers(counters)
    status = frame.runs()[status_row][0]
    if singers.size == 1 {
      expect status.style.color is :green and status.text.starts_with("Settled after ")
      expect status.text.ends_with(". Bird {singers[0] + 1} has the bellows.")
    } else {
      moves = terminal.state.run.moves.with_noun("move")
      expect status.style.color is :red
      expect status.text == "{singers.size} birds may sing, after {moves}."
    }

    expect frame.text()
      .lines()[status_row]
      .ends_with(" clock {chosen + 1} holds {counters[chosen]}")
  }
}

test "the status keeps the move that settled the ring, as the bellows goes on" {
  var terminal = open(each(5, 12)), moves = 0
  while model.singers(terminal.counters()).size > 1 {
    _ = terminal.press("n")
    moves += 1
  }

  for _ in 0..15 {
    expect terminal.press("n").contains("Settled after {moves} moves.")
  }
}

// Returns the height of the chart's newest bar, in eighths of a row.
fn newest_bar(screen: Str, at: [Int] = chart_rows) -> Int {
  rows = at.map(row => screen.lines()[row].char_list())
  column = rows[1].size - 1
  rows.sum(row => " ▁▂▃▄▅▆▇█".char_list().find(row.get(column) else ' ') else panic("it's no bar"))
}

test "the chart's newest bar is the din, on a logarithmic scale" {
  var terminal = open(30)
  for _ in 0..120 {
    bar = newest_bar(terminal.press("n"))
    singers = model.singers(terminal.counters()).size
    expect (F64(bar) - 16.0 * F64(1 + singers).ln() / F64(31).ln()).abs() < 1.0
  }
}

test "the chart shows the last bird of a hundred thousand" {
  var terminal = open(100_000)
  for _ in 0..10 { terminal.state.speed_up() }
  for second in 1..=30 { terminal.state.advance(1s * second) }
  screen = terminal.press("n")
  expect screen.contains("Settled")
  expect screen.lines()[chart_rows[1]].char_count() == "din ".size + terminal.state.din.size
}

test "any din in any ring has a bar, of the right height" (clocks: Clocks, pick: u32) {
  singers = each(1, 1 + pick % clocks, clocks)
  var session = ui.Session.new((5, 2))
  frame =
    session.render((edit provider) => with ui.View = edit provider { show_din([singers], clocks) })

  expect not frame.text().trim_prefix("din").is_blank()
  bar = newest_bar(frame.text(), at: [0, 1])
  expect (F64(bar) - 16.0 * F64(1 + singers).ln() / F64(1 + clocks).ln()).abs() < 1.0
}

// Joins the words, as a reader does from one row to the next.
fn as_read(rows: Str) -> Text { rows.words().list().join(" ") }

test "a projector's narrow window shows all of the text" {
  var terminal = open(4, each(60, 40), 20, seed: 123456)
  first = terminal.press("")
  expect first.contains("seed 123456") and first.contains("random scheduler, speed 1")
  expect first.contains("↑↓ turn its counter") and first.contains("q quit")

  settled = terminal.wait(1s)
  bird = model.singers(terminal.counters())[0] + 1
  expect settled.contains("Settled after 1 move.")
  expect as_read(settled).contains("Settled after 1 move. Bird {bird} has the bellows.")
  expect settled.contains("clock 1 holds {terminal.counters()[0]}")
  expect not first.contains("…") and not settled.contains("…")
}

test "the largest ring and seed are shown unbroken, with a picture" {
  var terminal = open(1_000_000, 40, 20, values: 4294967295, seed: 18446744073709551615)
  screen = terminal.press("")
  for number in ["1,000,000 clocks", "4,294,967,295", "18446744073709551615"] {
    expect screen.contains(number)
  }

  expect screen.contains("♪") and screen.contains("=<((((((") and not screen.contains("…")
}

// Returns the column and the row of the bellows' nozzle.
fn bellows_place(screen: Str) -> (Int, Int) {
  row = screen.lines().find_where(line => line.contains("=<")) else panic("there's no bellows")
  (screen.lines()[row].cut_text("=<").0.char_count(), row)
}

test "the bellows stays in one place, until the window is resized" {
  var terminal = open(12, 60, 20, seed: 123456)
  place = bellows_place(terminal.press(""))
  while not terminal.state.run.ring.is_settled() {
    expect bellows_place(terminal.wait(app.tick)) == place
  }

  for key in ["s", "\x1b[D", "\t", " "] { expect bellows_place(terminal.press(key)) == place }
  for _ in 0..10 { expect bellows_place(terminal.press("+")) == place }

  terminal.session.resize((80, 24))
  screen = terminal.press("")
  rows = screen.lines()
  expect as_read(rows[0]) == "12 clocks with 13 values, seed 123456 rounds scheduler, paused"
  expect rows[status_row].contains("after 0 moves.") and rows[status_row].contains("clock 12 holds")
  expect rows[22] == "s scramble all   ←→ choose a clock   x scramble it   ↑↓ turn its counter"
  expect rows[23] == "space pause   n one move   +- speed   tab scheduler   q quit"
  expect screen.count(".-^-.") == 11 and screen.count(".-*-.") == 1
}

const key_help: [Str] = [
  "s scramble all",
  "←→ choose a clock",
  "x scramble it",
  "↑↓ turn its counter",
  "space pause",
  "n one move",
  "+- speed",
  "tab scheduler",
  "q quit",
]

// Checks that the screen has each text whole, with the picture between them and nothing else.
// Returns the picture's first row, and the row after its last.
fn Terminal.read_everything(edit self) -> (Int, Int) {
  frame = @frame()
  screen = frame.text()
  rows = screen.lines()
  run = @state.run
  picker = if run.is_following_order() {
    "given order"
  } else {
    "{run.scheduler.policy.name} scheduler"
  }

  top = 1 + (rows.find_where(row => row.contains(picker)) else panic("no scheduler"))
  end = rows.find_where(row => row.contains(" may ") or row.starts_with("Settled"))
    else panic("no status")
  chart = rows.find_where(row => row.starts_with("din")) else panic("no chart")

  speed = if @state.is_paused { "paused" } else { "speed {@state.pace.with_commas()}" }
  expect as_read(rows[..top].join("\n")) == "{run.ring.shape}, seed {@seed} {picker}, {speed}"
  expect as_read(rows[end..chart].join("\n"))
    == "{status(@state)} clock {@state.chosen + 1} holds {run.ring.counters[@state.chosen]}"
  expect rows[chart + 2..].flat_map(row => row.split_text("   ").list()) == key_help

  // The picture has the rows that are left, apart from one that the status may grow into.
  expect rows.size == frame.rows and end - top >= 8
  expect (rows[..top] + rows[end..chart]).count(row => row.is_blank()) <= 1

  var expected = tui.Frame.new((frame.columns, end - top))
  picture.draw(edit expected, run.ring, @state.chosen, run.moves)
  expect frame.runs()[top..end] == expected.runs()
  (top, end)
}

type Columns = Int where 40 <= it <= 130
type Rows = Int where 20 <= it <= 26
type FewInputs = List<Input> where it.size <= 6

// Each of these has as many digits as its own bits say, so that all lengths come up.
data Start { clocks: u8, values: u32, seed: u64 }

fn Start.open(self, columns: Columns, rows: Rows) -> Terminal {
  clocks = 1 + ((4 * Int(@clocks)) >> (@clocks % 8))
  values = max(clocks + 1, Int(@values >> (@values % 32)))
  open(clocks, columns, rows, values, @seed >> (@seed % 64))
}

test "from 40 by 20 up, all of the text can be read, and the picture stays where it is" (
  start: Start,
  columns: Columns,
  rows: Rows,
  inputs: FewInputs,
) {
  var terminal = start.open(columns, rows)
  place = terminal.read_everything()

  // The speed gets as long as it can, and the ring settles.
  terminal.session.send_keys("+".repeat(20))
  expect terminal.read_everything() == place
  terminal.session.advance(app.tick)
  expect terminal.read_everything() == place and terminal.state.run.ring.is_settled()

  for input in inputs {
    terminal.session.send_keys(input.keys)
    expect terminal.read_everything() == place
  }
}

test "the largest ring's text can be read, as its window is resized" {
  var terminal = open(1_000_000, values: 4294967295, seed: u64.max_value())
  _ = terminal.press("+++\x1b[D")
  for columns in 40..=110 by 5 {
    terminal.session.resize((columns, 20))
    _ = terminal.read_everything()
  }
}

test "the text can be read at every width" {
  var terminal = open(each(1, 12, 1000), seed: 123456)
  _ = terminal.press("{"+".repeat(20)}\x1b[D")
  terminal.session.advance(app.tick)
  for columns in 40..=90 {
    terminal.session.resize((columns, 20))
    _ = terminal.read_everything()
  }
}

// No test could wait for a trillion moves, so this makes up the status.
test "any status of any ring fits the room that's kept for it" {
  clocks = each(1, 2, 9, 10, 27, 999, 1000, 25_821, 1_000_000)
  shape = Shape { clocks, values: each(clocks + 1, 0xffff_ffff) }
  most = 3 * clocks * (clocks - 1) / 2
  text = each(settled_text(most, clocks - 1), settled_text(0, 0), noisy_text(clocks, most))
  chosen = "clock {clocks} holds {shape.values - 1}"
  for columns in 40..=100 {
    var session = ui.Session.new((columns, 4))
    frame = session.render((edit provider) => with ui.View = edit provider {
      captions.show_pair(text, Style {}, chosen, status_room(shape, columns))
      ui.label("din")
    })

    expect as_read(frame.text()) == "{text} {chosen} din"
  }
}

test "at 80 by 24, the default ring's heading and status need one row each" {
  var terminal = open(12, seed: 999_999)
  screen = terminal.press("+".repeat(20))
  expect screen.lines()[0]
    == "12 clocks with 13 values, seed 999999" + "random scheduler, speed 1,000,000".pad_start(43)
  expect terminal.read_everything() == (1, status_row)
}

// This is `watch --start 0,2,0 --order 3,2,3,1`.
fn open_example(columns: Int = 80) -> Terminal {
  var run = Simulation.new(Shape { clocks: 3, values: 4 }, :random, 1)
  run.set_counters([0, 2, 0])
  expect run.follow([2, 1, 2, 0]) is none
  Terminal { state: App.new(run, is_paused: true), seed: 1, session: ui.Session.new((columns, 24)) }
}

const example_states: List<List<u32>> = [[0, 2, 0], [0, 2, 2], [0, 0, 2], [0, 0, 0], [1, 0, 0]]

test "n follows the given order, and the picture stays put when the scheduler takes over" {
  var terminal = open_example(each(40, 55, 60, 80))
  place = terminal.read_everything()
  for state in example_states[1..] {
    expect terminal.press("").contains("given order, paused")
    _ = terminal.press("n")
    expect terminal.counters() == state and terminal.read_everything() == place
  }

  expect terminal.press("").contains("random scheduler, paused")
}

test "space follows the given order" {
  var terminal = open_example(), states: List<List<u32>> = [copy terminal.counters()]
  expect terminal.press(" ").contains("given order, speed 1")
  while terminal.state.run.moves < 4 {
    _ = terminal.wait(app.tick)
    states.push(terminal.counters())
  }

  states.dedup()
  expect states == example_states and terminal.press("").contains("random scheduler, speed 1")
}

test "just the keys that scramble or switch the scheduler drop the order" {
  input = each(Input.all)
  var terminal = open_example()
  screen = terminal.press("n{input.keys}")
  expect screen.contains(match input {
    :scramble | :scramble_chosen | :up | :down => "random scheduler, paused"
    :switch => "rounds scheduler, paused"
    :wait | :step | :pause | :faster | :next | :previous => "given order"
  })
}

test "in a band, the first clock's mark is at the top, and the last clock's bird is before it" {
  var terminal = open(9, 40, 20, values: 4294967295)
  var run = copy terminal.state.run
  run.set_counters([1, 1, 1, 1, 1, 1, 1, 1, 0])
  terminal.state = App.new(run, is_paused: true)
  (top, _) = terminal.read_everything()
  rows = terminal.press("").lines().map(line => line.char_list())
  expect rows[top].find('+') == 20 and not rows[top].has('♪')
  expect rows.filter_map(row => row.find('♪')).first() is some(column) and column < 20
}
