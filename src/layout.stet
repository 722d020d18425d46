// Where the clocks go on a screen. The first is at the top, and the rest follow clockwise.
import math { tau }

pub data Point { column: Int, row: Int }
pub data Extent { columns: Size, rows: Size }

// A cell of the screen that holds the clocks `from..to`. If that's none, it's just room after
// `from`.
pub data Cell { at: Point, from: Size, to: Size }

// A terminal's cell is about twice as tall as it's wide, so this allows an oval of two to one.
const max_columns_per_row = 4

// The hole in the band, as a part of its width.
const hole = 0.6

pub fn Extent.center(self) -> Point { Point { column: @columns / 2, row: @rows / 2 } }

// Returns the top left corner of each clock, or none if clocks of this size don't fit.
pub fn corners(clocks: Size, each: Extent, screen: Extent) -> List<Point>? {
  if each.columns > screen.columns or each.rows > screen.rows { return none }

  // No oval is longer than the screen's edge, so a huge ring is refused without being placed.
  if clocks > 2 * (screen.columns + screen.rows) { return none }

  height = F64(screen.rows - each.rows)
  room = F64(screen.columns - each.columns)
  width = min(room, height * max_columns_per_row)
  placed = List.filled_by(clocks, clock => {
    angle = tau * F64(clock) / F64(clocks)
    Point {
      column: nearest((room + width * angle.sin()) / 2.0),
      row: nearest((height - height * angle.cos()) / 2.0),
    }
  })

  for clock, corner in placed {
    if placed[..clock].any(other => overlaps(corner, other, each)) { return none }
  }

  placed
}

fn overlaps(a: Point, b: Point, each: Extent) -> Bool {
  (a.column - b.column).abs() < each.columns and (a.row - b.row).abs() < each.rows
}

// Shares out a thick oval among the clocks, in order. Each clock is in exactly one cell, so one
// bird never looks like several. If its share is several cells, it's in the first.
pub fn band(clocks: Size, screen: Extent) -> List<Cell> {
  half_height = F64(screen.rows) / 2.0
  half_width = min(F64(screen.columns) / 2.0, half_height * max_columns_per_row)
  var points = List<(F64, Point)>()
  for row in 0..screen.rows {
    for column in 0..screen.columns {
      right = (F64(column) + 0.5 - F64(screen.columns) / 2.0) / half_width
      down = (F64(row) + 0.5 - half_height) / half_height
      if hole * hole <= right * right + down * down <= 1.0 {
        angle = right.atan2(-down)
        points.push((if angle < 0.0 { angle + tau } else { angle }, Point { column, row }))
      }
    }
  }

  points.sort_by(point => point.0)
  List.filled_by(points.size, index => {
    from = index * clocks / points.size
    is_first = index == 0 or (index - 1) * clocks / points.size < from
    to = if is_first { max(from + 1, (index + 1) * clocks / points.size) } else { from }
    Cell { at: points[index].1, from, to }
  })
}

// Returns the points on a straight line between two others, without its ends.
pub fn line(from: Point, to: Point) -> List<Point> {
  (across, down) = (to.column - from.column, to.row - from.row)
  steps = max(across.abs().ceil_div(2), down.abs())
  var points = List<Point>()
  for step in 1..steps {
    part = F64(step) / F64(steps)
    points.push(Point {
      column: from.column + nearest(F64(across) * part),
      row: from.row + nearest(F64(down) * part),
    })
  }

  points
}

// The nudge makes a half round the same way on both sides of the oval, despite the sine's error.
fn nearest(position: F64) -> Int {
  (position + 1e-9).round().to_int() else panic("a place on the screen is a small number")
}
