// A ring that's run by a scheduler and can be scrambled. One seed decides all that the user
// doesn't.
must only panic explicitly

import random
import ./recovery { is_on_time, most_moves }
import ./ring { Ring }
import ./rule { Shape }
import ./scheduler { Policy, Scheduler }
import ./schedules { after_order, is_allowed, keeps_to }
import ./tokens

// How far to turn a counter. This can take any counter to any value.
pub type Turn = Int where -0xffff_ffff < it < 0xffff_ffff

// A move of an order that the rule doesn't allow. Both numbers count from 1, as the user does.
pub data ForbiddenMove { move: Int, clock: Int }

pub type Simulation {
  pub readonly ring: Ring,
  pub readonly scheduler: Scheduler,
  pub readonly moves: Int = 0,  // since the last scramble

  // The clock that sings at each of the first moves, before the scheduler takes over.
  pub readonly order: List<u32> = [],

  // The scheduler has its own numbers, so a seed gives the same scrambles under every policy.
  scrambler: random.Rng,

  // The counters at the last scramble, and after each move since.
  pub readonly history: ProofOnly<List<List<u32>>>,
}
  // `moves` counts the moves that really led here.
  claim @moves >= 0 and @history.size == @moves + 1 and @history[@moves] == @ring.counters
  claim tokens.is_run(@history, @ring.shape.values)

  // The rule allows the whole order, and the first moves were the order's.
  claim keeps_to(@history, @order, @ring.shape.values)

  // Whatever the start, the order and the scheduler, the din is over within `most_moves`.
  claim if @moves >= most_moves(@ring.shape.clocks) { @ring.singers.size == 1 }
  claim is_on_time(@ring.counters, @ring.shape.values, @moves)

  // Not even a scramble changes the number of clocks or of values.
  claim every method { @ring.shape == old @ring.shape }

// Starts with every memory scrambled.
pub fn Simulation.new(shape: Shape, policy: Policy, seed: u64) -> Simulation {
  claim result.ring.shape == shape and result.moves == 0

  var scrambler = random.stream(seed, 0)
  ring = scrambled_ring(shape, edit scrambler)
  proof recovery.moves_left_is_bounded(ring.counters, ring.shape.values)
  history: ProofOnly<List<List<u32>>> = proof_only([ring.counters])
  scheduler = Scheduler.new(policy, random.stream(seed, 1), ring)
  Simulation { ring, scheduler, scrambler, history }
}

fn scrambled_ring(shape: Shape, edit rng: random.Rng) -> Ring {
  var counters = List.filled(shape.clocks, u32(0))
  for edit counter in counters { counter = u32(rng.below(shape.values)) }
  Ring.new(shape, counters)
}

pub fn Simulation.scramble(edit self) {
  @ring = scrambled_ring(@ring.shape, edit @scrambler)
  @moves = 0
  @order.clear()
  @scheduler.begin(@ring)
  @history = proof_only([@ring.counters])
  proof recovery.moves_left_is_bounded(@ring.counters, @ring.shape.values)
}

// Scrambles one clock's memory. Its counter always changes.
pub fn Simulation.scramble_one(edit self, clock: Size) {
  require clock < @ring.shape.clocks
  claim every other in 0..@ring.shape.clocks {
    (@ring.counters[other] != (old @ring.counters)[other]) == (other == clock)
  }

  @turn_counter(clock, 1 + @scrambler.below(@ring.shape.values - 1))
}

// Turns one clock's counter forward or back by hand, which counts as a scramble.
pub fn Simulation.turn_counter(edit self, clock: Size, amount: Turn) {
  require clock < @ring.shape.clocks
  claim @ring.counters[clock]
    == ((old @ring.counters)[clock] + amount).floor_mod(@ring.shape.values)
  claim every other in 0..@ring.shape.clocks {
    other == clock or @ring.counters[other] == (old @ring.counters)[other]
  }

  var counters = @ring.counters
  counters[clock] = u32((counters[clock] + amount).floor_mod(@ring.shape.values))
  @set_counters(counters)
}

// Sets every counter by hand, which counts as a scramble.
pub fn Simulation.set_counters(edit self, take counters: List<u32>) {
  require counters.size == @ring.shape.clocks, counters.all(counter => counter < @ring.shape.values)
  claim @ring.counters == old counters and @moves == 0 and @order.is_empty()

  @ring = Ring.new(@ring.shape, counters)
  @moves = 0
  @order.clear()
  @scheduler.begin(@ring)
  @history = proof_only([@ring.counters])
  proof recovery.moves_left_is_bounded(@ring.counters, @ring.shape.values)
}

// Has these clocks sing first. If the rule forbids a move, this keeps only those before it.
pub fn Simulation.follow(edit self, order: [u32]) -> ForbiddenMove? {
  require @moves == 0
  claim @history == old @history and @order.is_prefix_of(order)
  claim (result is none) == is_allowed(@ring.counters, order, @ring.shape.values)
  claim match result {
    none => @order == order
    some(forbidden) => @order.size < order.size
      and forbidden.move == @order.size + 1
      and forbidden.clock == order[@order.size] + 1
      and not tokens.is_entitled(
        after_order(@ring.counters, @order, @ring.shape.values),
        forbidden.clock - 1,
      )
  }

  var ending = copy @ring
  allowed = ending.play(order)
  @order = copy order[..allowed]

  // Beginning takes a pass over the ring, so it can't wait for the move that ends the order.
  @scheduler.begin(ending, below: @order.last() else 0)
  order.get(allowed).map(clock => ForbiddenMove { move: allowed + 1, clock: clock + 1 })
}

pub fn Simulation.is_following_order(self) -> Bool { @moves < @order.size }

// The new scheduler takes over at once, so this drops the rest of the order.
pub fn Simulation.switch_scheduler(edit self) {
  @order.clear()
  @scheduler.switch_policy(@ring)
}

// Moves one clock, and returns it.
pub inline fn Simulation.step(edit self) -> ignorable Size {
  claim @moves == old @moves + 1 and @ring.shape == old @ring.shape and @order == old @order
  claim @history == old @history + [@ring.counters]
  claim any clock in old @ring.singers {
    clock == result
      and tokens.is_move(old @ring.counters, @ring.counters, clock, @ring.shape.values)
  }

  claim @ring.singers.size <= old @ring.singers.size
  claim terminates
  claim never allocates

  is_picked = not @is_following_order()
  slot = if is_picked { @scheduler.pick(@ring) } else { @ring.slot_of(@order[@moves]) }
  clock = @ring.singers[slot]
  @sing(slot)
  if is_picked { @scheduler.advance(@ring) }
  clock
}

inline fn Simulation.sing(edit self, slot: Size) {
  require slot < @ring.singers.size
  proved require if @is_following_order() { @ring.singers[slot] == @order[@moves] }

  spec clock = @ring.singers[slot]
  @ring.sing(slot)
  proof recovery.stays_on_time(
    old @ring.counters,
    @ring.counters,
    clock,
    @ring.shape.values,
    @moves,
  )
  proof recovery.moves_left_is_bounded(@ring.counters, @ring.shape.values)
  @moves += 1
  @history = proof_only(@history + [@ring.counters])
}

// Moves clocks until no more than this many may sing.
pub fn Simulation.thin_to(edit self, singers: Size) {
  require singers >= 1
  claim @ring.singers.size <= singers and @ring.shape == old @ring.shape
  claim terminates
  claim never allocates

  // It carries on the same run, and stops at the first move that's enough.
  claim (old @history).is_prefix_of(@history) and @order == old @order
  claim every at in old @moves..@moves { tokens.din(@history[at]) > singers }

  while @ring.singers.size > singers and @is_following_order() {
    decreases most_moves(@ring.shape.clocks) - @moves

    @step()
  }

  // Asking about the order at each of these moves would make them a tenth slower, and so would
  // asking whether there's a rota to keep.
  if @scheduler.policy is :rounds {
    while @ring.singers.size > singers {
      decreases most_moves(@ring.shape.clocks) - @moves

      @sing(@scheduler.pick(@ring))
      @scheduler.advance(@ring)
    }
  } else {
    while @ring.singers.size > singers {
      decreases most_moves(@ring.shape.clocks) - @moves

      @sing(@scheduler.pick(@ring))
    }
  }
}
