// A ring of clocks. It keeps a list of the clocks that may sing, and mends that list after each
// move, so that nothing has to search the ring.
import ./rule { Shape }

pub type Ring {
  pub readonly shape: Shape,
  pub readonly counters: List<u32>,

  // The clocks that may sing. They start in ring order, but moves don't keep them so.
  pub readonly singers: List<u32>,

  // Where each singer is in `singers`. A silent clock's entry means nothing.
  slots: List<u32>,
}

pub fn Ring.new(shape: Shape, take counters: List<u32>) -> Ring {
  require counters.size == shape.clocks, counters.all(counter => counter < shape.values)

  var singers = List<u32>(), slots = List.filled(shape.clocks, u32(0))
  for clock in 0..shape.clocks {
    if is_singer(counters, clock) {
      slots[clock] = u32(singers.size)
      singers.push(u32(clock))
    }
  }

  Ring { shape, counters, singers, slots }
}

pub fn Ring.may_sing(self, clock: Size) -> Bool {
  require clock < @shape.clocks

  is_singer(@counters, clock)
}

pub fn Ring.is_settled(self) -> Bool { @singers.size == 1 }

// Lets the clock at `singers[slot]` sing. Only it and its successor read the counter that changes,
// so only they can join or leave the list.
pub fn Ring.sing(edit self, slot: Size) {
  require slot < @singers.size

  clock = @singers[slot]
  next = rule.next_clock(clock, @shape.clocks)
  predecessor = @counters[rule.previous_clock(clock, @shape.clocks)]
  could_next_sing = is_singer(@counters, next)
  @counters[clock] = rule.after_singing(clock == 0, predecessor, @shape.values)

  // A lone clock is its own successor, so it keeps the token.
  if next == clock { return }

  can_next_sing = is_singer(@counters, next)
  if can_next_sing and not could_next_sing {
    @singers[slot] = u32(next)
    @slots[next] = u32(slot)
    return
  }

  silence(edit @singers, edit @slots, clock)
  if could_next_sing and not can_next_sing { silence(edit @singers, edit @slots, next) }
}

fn is_singer(counters: [u32], clock: Size) -> Bool {
  require clock < counters.size

  rule.may_sing(clock == 0, counters[clock], counters[rule.previous_clock(clock, counters.size)])
}

// Takes a singer off the list, by moving the last one into its slot.
fn silence(edit singers: List<u32>, edit slots: [u32], clock: Size) {
  slot = slots[clock]
  slots[singers[singers.size - 1]] = slot
  singers.swap_remove(slot)
}
