// A ring of clocks. It keeps a list of the clocks that may sing, and mends that list after each
// move, so that nothing has to search the ring.
must only panic explicitly

import ./given_order { after_order, is_allowed }
import ./rule { Shape }
import ./tokens { din, is_entitled, is_move, is_ring, successor }

pub type Ring {
  pub readonly shape: Shape,
  pub readonly counters: List<u32>,

  // The clocks that may sing. They start in ring order, but moves don't keep them so.
  pub readonly singers: List<u32>,

  // Where each singer is in `singers`. A silent clock's entry means nothing.
  slots: List<u32>,
}
  claim @counters.size == @shape.clocks and @slots.size == @shape.clocks
  claim is_ring(@counters, @shape.values)

  // The list holds just the clocks that the rule lets sing, once each.
  claim is_indexed(@singers, @slots)
  claim every clock in 0..@shape.clocks {
    is_listed(@singers, @slots, clock) == is_entitled(@counters, clock)
  }
  claim @singers.size == din(@counters)

  // At least one clock can always move.
  claim @singers.size >= 1

spec fn is_indexed(singers: [u32], slots: [u32]) -> Bool {
  every slot in 0..singers.size { singers[slot] < slots.size and slots[singers[slot]] == slot }
}

spec fn is_listed(singers: [u32], slots: [u32], clock: Int) -> Bool {
  0 <= clock < slots.size and slots[clock] < singers.size and singers[slots[clock]] == clock
}

pub fn Ring.new(shape: Shape, take counters: List<u32>) -> Ring {
  require counters.size == shape.clocks, counters.all(counter => counter < shape.values)
  claim result.shape == shape and result.counters == old counters

  var singers = List<u32>(), slots = List.filled(shape.clocks, u32(0))
  for clock in 0..shape.clocks {
    // The list has the singers among the clocks so far.
    invariant singers.size == tokens.din_below(counters, clock)

    if is_singer(counters, clock) {
      slots[clock] = u32(singers.size)
      singers.push(u32(clock))
    }
  }

  proof tokens.never_silent(counters)
  Ring { shape, counters, singers, slots }
}

pub fn Ring.may_sing(self, clock: Size) -> Bool {
  require clock < @shape.clocks
  claim result == is_entitled(@counters, clock)

  is_singer(@counters, clock)
}

pub fn Ring.is_settled(self) -> Bool {
  claim result == (din(@counters) == 1)

  @singers.size == 1
}

// Returns a singer's place in `singers`.
pub fn Ring.slot_of(self, clock: Size) -> Size {
  proved require is_entitled(@counters, clock)
  claim result < @singers.size and @singers[result] == clock

  @slots[clock]
}

// Makes the order's moves up to the first forbidden one, and returns how many it made.
pub fn Ring.play(edit self, order: [u32]) -> Size {
  claim @shape == old @shape
  claim result <= order.size and is_allowed(old @counters, order[..result], @shape.values)
  claim @counters == after_order(old @counters, order[..result], @shape.values)
  claim if result < order.size { not is_entitled(@counters, order[result]) }

  for at, clock in order {
    invariant @counters == after_order(old @counters, order[..at], @shape.values)

    if clock >= @shape.clocks or not @may_sing(clock) { return at }
    @sing(@slot_of(clock))
  }

  order.size
}

// Lets the clock at `singers[slot]` sing, and returns it. Only it and its successor read the
// counter that changes, so only they can join or leave the list.
pub fn Ring.sing(edit self, slot: Size) -> ignorable Size {
  require slot < @singers.size
  claim @shape == old @shape and result == (old @singers)[slot]
  claim is_move(old @counters, @counters, (old @singers)[slot], @shape.values)

  // The din never grows.
  claim @singers.size <= old @singers.size

  // A lone bird hands the bellows to the next clock.
  claim if old @singers.size == 1 {
    @singers.size == 1 and @singers[0] == successor((old @singers)[0], @shape.clocks)
  }

  claim terminates
  claim never allocates
  claim never panics

  clock = @singers[slot]
  next = rule.next_clock(clock, @shape.clocks)
  predecessor = @counters[rule.previous_clock(clock, @shape.clocks)]
  could_next_sing = is_singer(@counters, next)
  @counters[clock] = rule.after_singing(clock == 0, predecessor, @shape.values)
  proof tokens.din_after_move(old @counters, @counters, clock, @shape.values)
  proof tokens.never_silent(@counters)

  // A lone clock is its own successor, so it keeps the token.
  if next == clock { return clock }

  can_next_sing = is_singer(@counters, next)
  if can_next_sing and not could_next_sing {
    @singers[slot] = u32(next)
    @slots[next] = u32(slot)
    return clock
  }

  silence(edit @singers, edit @slots, clock)
  if could_next_sing and not can_next_sing { silence(edit @singers, edit @slots, next) }
  clock
}

fn is_singer(counters: [u32], clock: Size) -> Bool {
  require clock < counters.size
  claim result == is_entitled(counters, clock)

  rule.may_sing(clock == 0, counters[clock], counters[rule.previous_clock(clock, counters.size)])
}

// Takes a singer off the list, by moving the last one into its slot.
fn silence(edit singers: List<u32>, edit slots: [u32], clock: Size) {
  proved require is_indexed(singers, slots), is_listed(singers, slots, clock)
  claim singers.size == old singers.size - 1 and is_indexed(singers, slots)
  claim every other in 0..slots.size {
    is_listed(singers, slots, other)
      == (other != clock and is_listed(old singers, old slots, other))
  }

  slot = slots[clock]
  slots[singers[singers.size - 1]] = slot
  singers.swap_remove(slot)
}
