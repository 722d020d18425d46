type Side = Int where 0 <= it <= 100
type UpTo3000Clocks = Int where 1 <= it <= 3000

const house = Extent { columns: 8, rows: 3 }

test "clocks go clockwise from the top" {
  expect corners(4, house, Extent { columns: 28, rows: 13 }) == [
    Point { column: 10, row: 0 },
    Point { column: 20, row: 5 },
    Point { column: 10, row: 10 },
    Point { column: 0, row: 5 },
  ]
}

test "opposite sides are level" {
  placed = corners(12, house, Extent { columns: 80, rows: 18 }) else panic("they don't fit")
  for clock in 1..12 { expect placed[clock].row == placed[12 - clock].row }
}

test "a dozen houses fit an ordinary terminal, and forty don't" {
  expect corners(12, house, Extent { columns: 80, rows: 17 }) is not none
  expect corners(40, house, Extent { columns: 80, rows: 17 }) is none
}

test "placed clocks are on the screen, and share no cell" (
  clocks: Side,
  columns: Side,
  rows: Side,
) {
  var used = Set<(Int, Int)>()
  for corner in corners(clocks, house, Extent { columns, rows }) else [] {
    for column in corner.column..corner.column + house.columns {
      for row in corner.row..corner.row + house.rows {
        expect 0 <= column < columns and 0 <= row < rows and used.add((column, row))
      }
    }
  }
}

test "a band has every clock once, in order" (clocks: UpTo3000Clocks, columns: Side, rows: Side) {
  cells = band(clocks, Extent { columns, rows })
  var covered = 0
  for cell in cells {
    is_room = cell.from == cell.to
    expect cell.from == covered - Int(is_room) and cell.from <= cell.to and cell.from < clocks
    expect 0 <= cell.at.column < columns and 0 <= cell.at.row < rows
    if not is_room { covered = cell.to }
  }

  if columns >= 2 and rows >= 2 { expect covered == clocks }
}

test "a band starts at the top, and turns right" {
  cells = band(4, Extent { columns: 40, rows: 20 })
  expect cells.all(cell => (cell.from == 0) == (cell.at.column >= 20 and cell.at.row < 10))
  expect cells.all(cell => (cell.from == 1) == (cell.at.column >= 20 and cell.at.row >= 10))
}

test "a line leaves out its ends" {
  start = Point { column: 0, row: 0 }
  expect line(start, Point { column: 6, row: -3 })
    == [Point { column: 2, row: -1 }, Point { column: 4, row: -2 }]
  expect line(start, start).is_empty()
}

test "a band never turns back, or puts two cells in one place" (columns: Side, rows: Side) {
  cells = band(1000, Extent { columns, rows })
  expect Set.of(cells.map(cell => (cell.at.column, cell.at.row))).size == cells.size

  // These are in half cells, from the middle of the screen. The right side goes down, and then the
  // left goes up.
  offsets = cells.map(cell => (2 * cell.at.column + 1 - columns, 2 * cell.at.row + 1 - rows))
  expect offsets.map(((right, _)) => right < 0).is_sorted()
  for index in 1..offsets.size {
    ((right, down), (next_right, next_down)) = (offsets[index - 1], offsets[index])
    expect right * next_down >= down * next_right
  }
}
