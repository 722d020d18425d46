// The birds that are waiting, in the order that `rounds` takes them: down the ring, and then from
// the top again. A move can only wake or silence the next clock up, whose turn is the furthest off.
// So only the ends of the queue ever change, and nothing has to search the ring.
must only panic explicitly

import ./ring { Ring }
import ./rounds_rule { is_next, steps_down }
import ./rule
import ./tokens { din, is_entitled, is_move, successor }

// The queue starts at `birds[front]` and runs backward, wrapping round the list. It has as many
// birds as the ring has singers. The din never grows, so there's always room.
pub type RoundsQueue {
  birds: List<u32>,
  front: Size,

  // The ring that these birds are waiting in, and the clock that just sang, if any has.
  pub readonly counters: ProofOnly<List<u32>>,
  pub readonly last: ProofOnly<Size?>,
}
  claim @counters.is_empty() or (@front < @birds.size and din(@counters) <= @birds.size)
  claim @counters.is_empty() or is_lined_up(@birds, @front, @counters, @last)

// The queue has just the clocks that may sing, in order of how far they are below `last`.
spec fn is_lined_up(birds: [u32], front: Int, counters: [u32], last: Int?) -> Bool {
  opaque
  size = din(counters)
  (last is not some(singer) or 0 <= singer < counters.size)
    and 1 <= size <= birds.size
    and 0 <= front < birds.size
    and (every at in 0..birds.size {
      if place_of(at, front, birds.size) < size { is_entitled(counters, birds[at]) }
    })
    and (every clock in 0..counters.size {
      if is_entitled(counters, clock) {
        any at in 0..birds.size {
          place_of(at, front, birds.size) < size and birds[at] == clock
        }
      }
    })
    and every ahead in 0..birds.size {
      every behind in 0..birds.size {
        if place_of(ahead, front, birds.size) < place_of(behind, front, birds.size) < size {
          steps_to(last, birds[ahead], counters.size) < steps_to(last, birds[behind], counters.size)
        }
      }
    }
}

// How far `rounds` has to go to reach this clock. Until one has sung, it starts above the top.
spec fn steps_to(last: Int?, clock: Int, clocks: Int) -> Int {
  if last is some(singer) { steps_down(singer, clock, clocks) } else { clocks - clock }
}

// How many birds are ahead of the one at this index.
spec fn place_of(at: Int, front: Int, room: Int) -> Int {
  if at <= front { front - at } else { front - at + room }
}

pub fn RoundsQueue.empty() -> RoundsQueue {
  RoundsQueue { birds: [], front: 0, counters: proof_only([]), last: proof_only(none) }
}

// Lines up the birds that may sing, starting with those below `last`.
pub fn RoundsQueue.new(ring: Ring, last: Size?) -> RoundsQueue {
  proved require if last is some(singer) { singer < ring.shape.clocks }
  claim result.counters == ring.counters and result.last == last

  birds = ring.singers.sorted()
  lower = if last is some(singer) { birds.partition_point(clock => clock < singer) } else { 0 }
  front = (if lower > 0 { lower } else { birds.size }) - 1
  RoundsQueue { birds, front, counters: proof_only(ring.counters), last: proof_only(last) }
}

pub fn RoundsQueue.first(self) -> Size {
  proved require not @counters.is_empty()
  claim is_next(@counters, @last, result)

  @birds[@front]
}

// Takes the ring as it is after the first bird has sung.
pub inline fn RoundsQueue.advance(edit self, ring: Ring, singer: Size) {
  proved require is_next(@counters, @last, singer)
  proved require tokens.is_ring(@counters, ring.shape.values)
  proved require is_move(@counters, ring.counters, singer, ring.shape.values)
  claim @counters == ring.counters and @last == singer

  next = rule.next_clock(singer, ring.shape.clocks)
  @front = index_of(1, @front, @birds.size)
  if ring.may_sing(next) {
    @birds[index_of(ring.singers.size - 1, @front, @birds.size)] = u32(next)
  }

  proof stays_lined_up(
    old @birds,
    old @front,
    @counters,
    @last,
    @birds,
    @front,
    ring.counters,
    singer,
    ring.shape.values,
  )
  @counters = proof_only(ring.counters)
  @last = proof_only(singer)
}

// Returns where this place in the queue is kept.
fn index_of(place: Size, front: Size, room: Size) -> Int {
  if place <= front { front - place } else { front - place + room }
}

proof fn stays_lined_up(
  birds: [u32],
  front: Int,
  before: [u32],
  last: Int?,
  new_birds: [u32],
  new_front: Int,
  after: [u32],
  singer: Int,
  values: Int,
) {
  spec room = birds.size
  spec clocks = before.size
  spec next = successor(singer, clocks)
  spec back = if din(after) - 1 <= new_front {
    new_front - din(after) + 1
  } else {
    new_front - din(after) + 1 + room
  }

  require is_lined_up(birds, front, before, last), is_next(before, last, singer)
  require tokens.is_ring(before, values), is_move(before, after, singer, values)
  require new_front == if front == 0 { room - 1 } else { front - 1 }
  require new_birds.size == room
  require every at in 0..room {
    new_birds[at] == if at == back and is_entitled(after, next) { next } else { birds[at] }
  }

  claim is_lined_up(new_birds, new_front, after, singer)

  tokens.din_after_move(before, after, singer, values)
  tokens.never_silent(after)
  prove birds[front] == singer

  // If the next clock was waiting, it was at the back.
  spec size = din(before)
  spec old_back = if size - 1 <= front { front - size + 1 } else { front - size + 1 + room }
  prove 0 <= old_back < room and place_of(old_back, front, room) == size - 1
  prove if is_entitled(before, next) {
    steps_to(last, next, clocks) == clocks and birds[old_back] == next
  }

  prove 0 <= back < room and place_of(back, new_front, room) == din(after) - 1

  // The others keep their order, and each moves up a place.
  spec others = din(after) - Int(is_entitled(after, next))
  prove every at in 0..room {
    if at != front {
      place_of(at, new_front, room) == place_of(at, front, room) - 1
    } else {
      place_of(at, new_front, room) == room - 1
    }
  }

  prove every at in 0..room {
    if place_of(at, new_front, room) < others {
      0 < place_of(at, front, room) < size
        and new_birds[at] == birds[at]
        and birds[at] != singer
        and birds[at] != next
        and is_entitled(after, birds[at])
        and steps_down(singer, birds[at], clocks)
          == steps_to(last, birds[at], clocks) - steps_to(last, singer, clocks)
    }
  }

  // No bird that's still waiting has left the queue.
  prove every clock in 0..clocks {
    if is_entitled(after, clock) and clock != next {
      any at in 0..room {
        place_of(at, new_front, room) < others and new_birds[at] == clock
      }
    }
  }
}
