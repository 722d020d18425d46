// Draws the ring round its bellows, in as much detail as there's room for. Equal counters have the
// same color, so a value can be seen spreading. A ♪ marks each bird that may sing.
import extra/tui { Color, Frame, Style }
import ./layout { Extent, Point }
import ./ring { Ring }

const house = Extent { columns: 8, rows: 3 }
const house_digits = 5

// Colors that show on a light or a dark terminal, in an order that keeps like ones apart.
const palette: [u8] = [33, 208, 35, 170, 178, 37, 203, 99, 70, 205, 39, 137, 135, 106, 167, 67]

// More pipes than this would hide the ring.
const max_pipes = 24

const open_bellows: [Str] = ["   _.--''", "=<((((((", "   '--..__"]
const shut_bellows: [Str] = ["   ______", "=<||||||", "   ‾‾‾‾‾‾"]
const bellows = Extent { columns: 10, rows: 3 }

// `moves` works the bellows.
pub fn draw(edit frame: Frame, ring: Ring, chosen: Size, moves: Int) {
  screen = Extent { columns: frame.columns, rows: frame.rows }
  digits = "{ring.shape.values - 1}".size
  tag = Extent { columns: digits + 2, rows: 1 }

  if digits <= house_digits and layout.corners(ring.shape.clocks, house, screen) is some(corners) {
    draw_bellows(edit frame, singers_among(ring, corners, house), moves)
    for clock, at in corners { draw_house(edit frame, at, ring, clock, clock == chosen) }
  } else if layout.corners(ring.shape.clocks, tag, screen) is some(corners) {
    draw_bellows(edit frame, singers_among(ring, corners, tag), moves)
    for clock, at in corners { draw_tag(edit frame, at, ring, clock, clock == chosen) }
  } else {
    cells = layout.band(ring.shape.clocks, screen)
    draw_bellows(edit frame, cells.filter(cell => sings(ring, cell)).map(cell => cell.at), moves)
    for cell in cells { draw_cell(edit frame, cell, ring, chosen) }
  }
}

// Returns the middle of each clock that may sing.
fn singers_among(ring: Ring, corners: [Point], each: Extent) -> List<Point> {
  ring.singers.map(clock => Point {
    column: corners[clock].column + (each.columns - 1) / 2,
    row: corners[clock].row + each.rows / 2,
  })
}

// The clocks are drawn after this, so that nothing hides a bird.
fn draw_bellows(edit frame: Frame, singers: [Point], moves: Int) {
  center = Extent { columns: frame.columns, rows: frame.rows }.center()
  if singers.size <= max_pipes {
    for singer in singers {
      for point in layout.line(center, singer) { frame.put(point.column, point.row, "·", Style {}) }
    }
  }

  for row, line in if moves % 2 == 0 { open_bellows } else { shut_bellows } {
    (left, top) = (center.column - bellows.columns / 2, center.row - bellows.rows / 2)
    frame.put(left, top + row, line.pad_end(bellows.columns), Style { bold: true })
  }
}

fn draw_house(edit frame: Frame, at: Point, ring: Ring, clock: Size, is_chosen: Bool) {
  is_singing = ring.may_sing(clock)
  style = Style { color: color_of(ring.counters[clock]), bold: is_singing }
  counter = "{ring.counters[clock]}"

  frame.put(at.column, at.row, if clock == 0 { " .-*-. " } else { " .-^-. " }, style)
  frame.put(at.column, at.row + 1, "/ [_] \\", style)
  frame.put(at.column, at.row + 2, "|_____|", style)
  left = at.column + 1 + (house_digits - counter.size) / 2
  frame.put(left, at.row + 2, counter, Style { ..style, reverse: is_chosen })
  if is_singing {
    frame.put(at.column + 1, at.row + 1, " (o> ♪ ", Style { bold: true })
  }
}

fn draw_tag(edit frame: Frame, at: Point, ring: Ring, clock: Size, is_chosen: Bool) {
  is_singing = ring.may_sing(clock)
  style = Style { color: color_of(ring.counters[clock]), bold: is_singing, reverse: is_chosen }
  if is_singing { frame.put(at.column, at.row, "♪", Style { bold: true }) }
  frame.put(at.column + 1, at.row, "{ring.counters[clock]}", style)
}

fn draw_cell(edit frame: Frame, cell: layout.Cell, ring: Ring, chosen: Size) {
  is_chosen = cell.from <= chosen < cell.to
  style = Style { color: color_of(ring.counters[cell.from]), reverse: is_chosen }
  if sings(ring, cell) {
    frame.put(cell.at.column, cell.at.row, "♪", Style { ..style, bold: true })
  } else {
    frame.put(cell.at.column, cell.at.row, if is_chosen { "+" } else { "░" }, style)
  }
}

fn sings(ring: Ring, cell: layout.Cell) -> Bool {
  for clock in cell.from..cell.to {
    if ring.may_sing(clock) { return true }
  }

  false
}

fn color_of(counter: u32) -> Color { :numbered(palette[Int(counter) % palette.size]) }
