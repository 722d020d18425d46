// Dijkstra's token rule, as one clock sees it. A clock knows only whether it's the first, its own
// counter and its predecessor's.

// Counters and the positions of clocks are kept in 32 bits. Each command has a lower limit on
// clocks.
pub type Clocks = Int where 1 <= it < 0xffff_ffff
pub type Values = Int where 2 <= it <= 0xffff_ffff

// How many clocks a ring has, and how many values each counter can take.
pub data Shape { clocks: Clocks, values: Values }
  where values > clocks, "there must be more values than clocks"

pub Shape is Shown {
  fn text(self) -> Text {
    "{@clocks.with_noun("clock")} with {@values.with_noun("value")}"
  }
}

pub fn may_sing(is_first: Bool, own: u32, predecessor: u32) -> Bool {
  (own == predecessor) == is_first
}

// Returns the counter of a clock that has just sung. The first clock sings only when it matches its
// predecessor, so advancing that counter is advancing its own.
pub fn after_singing(is_first: Bool, predecessor: u32, values: Values) -> u32 {
  if not is_first { predecessor } else if predecessor + 1 == values { 0 } else { predecessor + 1 }
}

pub fn previous_clock(clock: Size, clocks: Size) -> Size {
  require clock < clocks

  if clock == 0 { clocks - 1 } else { clock - 1 }
}

pub fn next_clock(clock: Size, clocks: Size) -> Size {
  require clock < clocks

  if clock + 1 == clocks { 0 } else { clock + 1 }
}
