// The birds that are waiting, in the order that `rounds` takes them: down the ring, and then from
// the top again. A move can only wake or silence the next clock up, whose turn is the furthest off.
// So only the ends of the line ever change, and nothing has to search the ring.
must only panic explicitly

import ./ring { Ring }
import ./rule

// The line starts at `birds[front]` and runs backward, wrapping round the list. It has as many
// birds as the ring has singers. The din never grows, so there's always room.
pub type Rota { birds: List<u32>, front: Size }

pub fn Rota.empty() -> Rota { Rota { birds: [], front: 0 } }

// Lines up the birds that may sing, starting with those below this clock.
pub fn Rota.new(ring: Ring, below: Size) -> Rota {
  birds = ring.singers.sorted()
  lower = birds.partition_point(clock => clock < below)
  Rota { front: (if lower > 0 { lower } else { birds.size }) - 1, birds }
}

pub fn Rota.first(self) -> Size { @birds[@front] }

// Takes the ring as it is after the first bird has sung.
pub inline fn Rota.advance(edit self, ring: Ring) {
  next = rule.next_clock(@first(), ring.shape.clocks)
  @front = @index(1)
  if ring.may_sing(next) { @birds[@index(ring.singers.size - 1)] = u32(next) }
}

// Returns where this place in the line is kept in `birds`.
fn Rota.index(self, place: Size) -> Size {
  if place <= @front { @front - place } else { @front - place + @birds.size }
}
