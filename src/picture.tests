// These tests read the ring back from the picture, as a person would, and compare it with the
// model.
import math { tau }
import random
import ./helpers { ring_of }
import ./model

data Glyph { at: Point, char: Char, style: Style }

// What a picture tells about one clock.
data Seen {
  at: Point,
  counter: Int,
  color: Color,
  sings: Bool,
  is_chosen: Bool,
  roof: Char?,  // A bare counter has none.
}

const ordinary = Extent { columns: 80, rows: 18 }

fn paint(
  counters: [u32],
  values: Int,
  chosen: Size,
  screen: Extent = ordinary,
) -> List<List<Glyph>> {
  var frame = Frame.new((screen.columns, screen.rows)), rows = List<List<Glyph>>()
  draw(edit frame, ring_of(counters, values), chosen, 0)
  for row, runs in frame.runs() {
    var glyphs = List<Glyph>()
    for run in runs + [tui.Run { text: " ".repeat(screen.columns) }] {
      for char in run.text.chars {
        glyphs.push(Glyph { at: Point { column: glyphs.size, row }, char, style: run.style })
      }
    }

    rows.push(glyphs)
  }

  rows
}

fn find(rows: [List<Glyph>], char: Char) -> List<Glyph> {
  rows.flat_map(row => row.filter(glyph => glyph.char == char))
}

// Every number in the picture is a clock. Returns them clockwise from the top.
fn read_clocks(rows: [List<Glyph>]) -> List<Seen> {
  var clocks = List<Seen>()
  for row in rows {
    for digits in row.split_where(glyph => not glyph.char.is_digit()) {
      if not digits.is_empty() { clocks.push(read_clock(rows, digits)) }
    }
  }

  count = F64(clocks.size)
  middle_column = F64(clocks.sum(clock => clock.at.column)) / count
  middle_row = F64(clocks.sum(clock => clock.at.row)) / count
  clocks.sorted_by(clock => {
    angle = (F64(clock.at.column) - middle_column).atan2(middle_row - F64(clock.at.row))
    if angle < -0.1 { angle + tau } else { angle }
  })
}

fn read_clock(rows: [List<Glyph>], digits: [Glyph]) -> Seen {
  Glyph { at, style, .. } = digits[0]
  var counter = 0
  for digit in digits { counter = counter * 10 + Int(digit.char) - Int('0') }

  // A house has a wall to the left of its counter, past any floor. A bare one may have a ♪ there.
  left = rows[at.row][..at.column].last_where(glyph => glyph.char != '_') else panic("no margin")
  var seen = Seen {
    at: left.at,
    counter,
    color: style.color,
    sings: left.char == '♪',
    is_chosen: style.reverse,
    roof: none,
  }

  if left.char == '|' and left.style.color == style.color {
    window = rows[at.row - 1][left.at.column..]
    seen.sings = window[6].char == '♪'
    seen.roof = rows[at.row - 2][left.at.column + 3].char
    expect (window[3].char == 'o') == seen.sings
  }

  seen
}

// About half of the clocks copy the one before, so that some are silent.
fn scrambled(clocks: Int, values: Int, seed: u64) -> List<u32> {
  var rng = random.new(seed), counters = [u32(rng.below(values))].map(counter => counter)
  for clock in 1..clocks {
    counters.push(if rng.below(2) == 0 { counters[clock - 1] } else { u32(rng.below(values)) })
  }

  counters
}

fn expect_clocks(rows: [List<Glyph>], counters: [u32], chosen: Size, has_houses: Bool) {
  seen = read_clocks(rows)
  singers = model.singers(counters)
  expect seen.map(clock => u32(clock.counter)) == counters
  expect find(rows, '♪').size == singers.size
  for position, clock in seen {
    expect clock.sings == singers.has(u32(position))
    expect clock.is_chosen == (position == chosen)
    expect clock.roof == if not has_houses { none } else if position == 0 { '*' } else { '^' }
    for other in seen {
      expect (clock.color == other.color) == (clock.counter % 16 == other.counter % 16)
    }
  }
}

type Houses = Int where 1 <= it <= 12
type Tags = Int where 20 <= it <= 30
type Crowd = Int where 100 <= it <= 3000

test "each house shows its own counter, bird, roof and color" (
  clocks: Houses,
  pick: u8,
  seed: u64,
) {
  for values in [clocks + 1, 100_000] {
    counters = scrambled(clocks, values, seed)
    expect_clocks(paint(counters, values, pick % clocks), counters, pick % clocks, true)
  }
}

test "each bare counter is its own, with its bird and color" (clocks: Tags, pick: u8, seed: u64) {
  counters = scrambled(clocks, clocks + 1, seed)
  expect_clocks(paint(counters, clocks + 1, pick % clocks), counters, pick % clocks, false)
}

test "a counter that's too long for a house is shown bare, and whole" {
  expect_clocks(paint([100_000, 7, 7], 100_001, 1), [100_000, 7, 7], 1, false)

  longest: List<u32> = [0xffff_fffe, 0xffff_fffe, 0, 0xffff_fffd, 0xffff_fffe]
  expect_clocks(paint(longest, 0xffff_ffff, 4), longest, 4, false)
}

// The color that a house gives to this counter.
fn house_color(counter: u32) -> Color { read_clocks(paint([counter], 16, 0))[0].color }

test "each cell of a band shows its own clocks" (clocks: Crowd, pick: u16, seed: u64) {
  counters = scrambled(clocks, clocks + 1, seed)
  singers = model.singers(counters)
  chosen = pick % clocks
  colors = List.filled_by(16, counter => house_color(u32(counter)))

  rows = paint(counters, clocks + 1, chosen)
  var birds = 0
  for cell in layout.band(clocks, ordinary) {
    glyph = rows[cell.at.row][cell.at.column]
    has_bird = singers.any(clock => cell.from <= clock < cell.to)
    is_chosen = cell.from <= chosen < cell.to
    expect glyph.char == if has_bird { '♪' } else if is_chosen { '+' } else { '░' }
    expect glyph.style.reverse == is_chosen
      and glyph.style.color == colors[counters[cell.from] % 16]
    birds += Int(has_bird)
  }

  expect find(rows, '♪').size == birds
}

type Columns = Int where 40 <= it <= 81
type Rows = Int where 8 <= it <= 18
type Sparse = Int where 9 <= it <= 120

// This takes only the cells' places from the layout, and finds each clock by its color.
test "a band's stretches of color go clockwise from the top, and each begins with its mark" (
  clocks: Sparse,
  columns: Columns,
  rows: Rows,
  pick: u8,
  seed: u64,
) {
  screen = Extent { columns, rows }
  places = layout.band(clocks, screen).map(cell => cell.at)
  has_room_for_counters =
    layout.corners(clocks, Extent { columns: 12, rows: 1 }, screen) is not none
  if has_room_for_counters { return }
  expect places[0] == Point { column: columns / 2, row: 0 }

  // Here every clock has another color than the one before.
  striped = paint(List.filled_by(clocks, clock => u32(clock)), 0xffff_ffff, 0, screen)
  stripes = places.map(at => striped[at.row][at.column].style.color)

  counters = scrambled(clocks, 16, seed)
  singers = model.singers(counters)
  colors = List.filled_by(16, counter => house_color(u32(counter)))
  picture = paint(counters, 0xffff_ffff, pick % clocks, screen)
  var clock = -1
  for index, at in places {
    is_first = index == 0 or stripes[index] != stripes[index - 1]
    if is_first { clock += 1 }
    has_bird = is_first and singers.has(u32(clock))
    is_chosen = is_first and clock == pick % clocks
    glyph = picture[at.row][at.column]
    expect glyph.char == if has_bird { '♪' } else if is_chosen { '+' } else { '░' }
    expect glyph.style.reverse == is_chosen and glyph.style.color == colors[counters[clock]]
  }

  expect clock == clocks - 1
}

test "the pipe from the bellows leads to the lone bird" {
  clocks = each(12, 30, 1000)
  singer = clocks * each(0..12) / 12
  rows = paint(List.filled_by(clocks, clock => u32(clock < singer)), clocks + 1, 0)
  [bird] = find(rows, '♪') else panic("there isn't just one bird")

  // In a house, the ♪ is three columns to the right of the bird.
  pipe = find(rows, '·')
  center = ordinary.center()
  expect not pipe.is_empty()
  for Glyph { at, .. } in pipe {
    expect min(center.row, bird.at.row) <= at.row <= max(center.row, bird.at.row)
    expect min(center.column, bird.at.column - 3)
      <= at.column
      <= max(center.column, bird.at.column + 1)
  }
}
