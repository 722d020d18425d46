// Fits the text round the picture into a given width. The rows that it takes never depend on what
// it says now, so the picture stays where it is.
import extra/term_ui as ui
import extra/tui { Run, Style }

const spacer_gap = 1  // on each side of the spacer between two texts
const key_gap = "   "

// How two texts share the screen. When they're stacked, the first has this many rows.
pub type Room = side_by_side | stacked(Size)

// Takes each text at the longest that it can ever be.
pub fn room_for(first: Str, second: Str, width: Size) -> Room {
  if tui.display_width(first) + 2 * spacer_gap + tui.display_width(second) <= width {
    :side_by_side
  } else {
    :stacked(tui.wrap([Run { text: first }], width).size)
  }
}

// Only the first text is styled, and only it wraps.
pub fn show_pair(first: Str, style: Style, second: Str, room: Room) {
  match room {
    :side_by_side => ui.row(gap: spacer_gap, () => {
      ui.label(first, style)
      ui.spacer()
      ui.label(second)
    })
    :stacked(rows) => {
      ui.column(height: :fixed(rows), () => ui.text(first, style))
      ui.label(second)
    }
  }
}

// Rows break only between keys, so a key stays with what it does.
pub fn show_keys(keys: [Str], width: Size) {
  var from = 0
  for to in 1..=keys.size {
    if to == keys.size or tui.display_width(keys[from..to + 1].join(key_gap)) > width {
      ui.label(keys[from..to].join(key_gap), style: Style { dim: true })
      from = to
    }
  }
}
