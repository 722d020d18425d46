// A ring that's run by a scheduler and can be scrambled. One seed decides all that the user
// doesn't.
must only panic explicitly

import random
import ./given_order { after_order, is_allowed, keeps_to }
import ./recovery { is_on_time, most_moves }
import ./ring { Ring }
import ./rounds_rule { goes_round, last_before }
import ./rule { Shape, Values }
import ./scheduler { Policy, Scheduler }
import ./tokens

// How far to adjust a counter by hand. This can take any counter to any value.
pub type Adjustment = Int where -0xffff_ffff < it < 0xffff_ffff

// A move of an order that the rule doesn't allow. Both numbers count from 1, as the user does.
pub data ForbiddenMove { move: Int, clock: Int }

pub type Simulation {
  pub readonly ring: Ring,
  pub readonly scheduler: Scheduler,
  pub readonly moves: Int = 0,        // since the last scramble
  pub readonly noisy_moves: Int = 0,  // those that were made while several birds could sing

  // The clock that sings at each of the first moves, before the scheduler takes over.
  pub readonly order: List<u32> = [],

  // The scheduler has its own numbers, so a seed gives the same scrambles under every policy.
  scrambler: random.Rng,

  // The counters at the last scramble, and after each move since.
  pub readonly history: ProofOnly<List<List<u32>>>,

  // The clock that made each of those moves, and how many had been made at the last switch.
  pub readonly sang: ProofOnly<List<u32>> = proof_only([]),
  pub readonly switched_at: ProofOnly<Int> = proof_only(0),
}
  // `moves` counts the moves that really led here, and `sang` has the clocks that made them.
  claim @moves >= 0 and @history.size == @moves + 1 and @history[@moves] == @ring.counters
  claim tokens.is_run(@history, @sang, @ring.shape.values)

  // `noisy_moves` stops at the move that left one bird.
  claim tokens.is_noisy_for(@history, @noisy_moves)

  // The rule allows the whole order, and the first moves were the order's.
  claim keeps_to(@history, @order, @ring.shape.values)

  // A switch of scheduler drops the order.
  claim 0 <= @switched_at <= @moves and (@switched_at == 0 or @order.is_empty())

  // `rounds` has kept to its rule since it took over from a scramble, a switch or an order.
  claim if @scheduler.policy is :rounds {
    goes_round(@history, @sang, @switched_at, max(@switched_at, @order.size))
  }
  claim is_ready_to_pick(@scheduler, @history, @sang, @switched_at, @order, @ring.shape.values)

  // Whatever the start, the order and the scheduler, the din is over within `most_moves`.
  claim if @moves >= most_moves(@ring.shape.clocks) { @ring.singers.size == 1 }
  claim @noisy_moves <= most_moves(@ring.shape.clocks)
  claim is_on_time(@ring.counters, @ring.shape.values, @moves)

  // Not even a scramble changes the number of clocks or of values.
  claim every method { @ring.shape == old @ring.shape }

  // Nothing else changes the policy, or lets `rounds` begin again in the middle of a run.
  claim every method except [switch_scheduler] {
    @scheduler.policy == old @scheduler.policy and @switched_at <= old @switched_at
  }

// The scheduler's next pick is from the ring as it is now, or as the order will leave it.
spec fn is_ready_to_pick(
  scheduler: Scheduler,
  states: [List<u32>],
  sang: [u32],
  switched_at: Int,
  order: [u32],
  values: Values,
) -> Bool {
  opaque
  states.size == sang.size + 1
    and if sang.size < order.size {
      scheduler.is_ready(after_order(states[0], order, values), Int(order[order.size - 1]))
    } else {
      scheduler.is_ready(states[sang.size], last_before(sang, switched_at, sang.size))
    }
}

// Under `rounds`, no bird is picked twice while another waits throughout.
pub proof fn rounds_is_fair(run: Simulation, waiting: Int, earlier: Int, later: Int) {
  require run.scheduler.policy is :rounds
  require max(run.switched_at, run.order.size) <= earlier < later < run.moves
  require rounds_rule.waits(run.history, run.sang, waiting, earlier + 1, later + 1)
  claim run.sang[earlier] != run.sang[later]

  spec first = max(run.switched_at, run.order.size)
  rounds_rule.picks_close_in(
    run.history, run.sang, run.switched_at, first, run.ring.shape.values, waiting, earlier, later,
  )
}

// Starts with every memory scrambled.
pub fn Simulation.new(shape: Shape, policy: Policy, seed: u64) -> Simulation {
  claim result.ring.shape == shape and result.moves == 0

  var scrambler = random.stream(seed, 0)
  ring = scrambled_ring(shape, edit scrambler)
  proof recovery.moves_left_is_bounded(ring.counters, ring.shape.values)
  history: ProofOnly<List<List<u32>>> = proof_only([ring.counters])
  scheduler = Scheduler.new(policy, random.stream(seed, 1), ring)
  Simulation { ring, scheduler, scrambler, history }
}

fn scrambled_ring(shape: Shape, edit rng: random.Rng) -> Ring {
  var counters = List.filled(shape.clocks, u32(0))
  for edit counter in counters { counter = u32(rng.below(shape.values)) }
  Ring.new(shape, counters)
}

pub fn Simulation.scramble(edit self) { @start_from(scrambled_ring(@ring.shape, edit @scrambler)) }

// Scrambles one clock's memory. Its counter always changes.
pub fn Simulation.scramble_one(edit self, clock: Size) {
  require clock < @ring.shape.clocks
  claim every other in 0..@ring.shape.clocks {
    (@ring.counters[other] != (old @ring.counters)[other]) == (other == clock)
  }

  @adjust_counter(clock, 1 + @scrambler.below(@ring.shape.values - 1))
}

// Adjusts one clock's counter up or down by hand, which counts as a scramble.
pub fn Simulation.adjust_counter(edit self, clock: Size, amount: Adjustment) {
  require clock < @ring.shape.clocks
  claim @ring.counters[clock]
    == ((old @ring.counters)[clock] + amount).floor_mod(@ring.shape.values)
  claim every other in 0..@ring.shape.clocks {
    other == clock or @ring.counters[other] == (old @ring.counters)[other]
  }

  var counters = @ring.counters
  counters[clock] = u32((counters[clock] + amount).floor_mod(@ring.shape.values))
  @set_counters(counters)
}

// Sets every counter by hand, which counts as a scramble.
pub fn Simulation.set_counters(edit self, take counters: List<u32>) {
  require counters.size == @ring.shape.clocks, counters.all(counter => counter < @ring.shape.values)
  claim @ring.counters == old counters and @moves == 0 and @order.is_empty()

  @start_from(Ring.new(@ring.shape, counters))
}

fn Simulation.start_from(edit self, take ring: Ring) {
  proved require ring.shape == @ring.shape

  @ring = ring
  @moves = 0
  @noisy_moves = 0
  @order.clear()
  @scheduler.begin(@ring)
  @history = proof_only([@ring.counters])
  @sang = proof_only([])
  @switched_at = proof_only(0)
  proof recovery.moves_left_is_bounded(@ring.counters, @ring.shape.values)
}

// Has these clocks sing first. If the rule forbids a move, this keeps only those before it.
pub fn Simulation.follow(edit self, order: [u32]) -> ForbiddenMove? {
  require @moves == 0
  claim @history == old @history and @order.is_prefix_of(order)
  claim (result is none) == is_allowed(@ring.counters, order, @ring.shape.values)
  claim match result {
    none => @order == order
    some(forbidden) => @order.size < order.size
      and forbidden.move == @order.size + 1
      and forbidden.clock == order[@order.size] + 1
      and not tokens.is_entitled(
        after_order(@ring.counters, @order, @ring.shape.values),
        forbidden.clock - 1,
      )
  }

  var ending = copy @ring
  allowed = ending.play(order)
  @order = copy order[..allowed]

  // Beginning takes a pass over the ring, so it can't wait for the move that ends the order.
  @scheduler.begin(ending, @order.last().map(clock => Int(clock)))
  order.get(allowed).map(clock => ForbiddenMove { move: allowed + 1, clock: clock + 1 })
}

pub fn Simulation.is_following_order(self) -> Bool { @moves < @order.size }

// Returns how many moves the ring took to recover from the last scramble, once it has.
pub fn Simulation.recovered_after(self) -> Int? {
  // Recovery is reported as soon as one bird may sing and no sooner, with the move that did it.
  claim match result {
    some(moves) => tokens.settled_after(@history, moves)
    none => tokens.is_unsettled(@history)
  }

  claim if result is some(moves) { moves <= most_moves(@ring.shape.clocks) }

  if @ring.is_settled() { @noisy_moves } else { none }
}

// The new scheduler takes over at once, so this drops the rest of the order.
pub fn Simulation.switch_scheduler(edit self) {
  claim @switched_at == @moves

  @order.clear()
  @scheduler.switch_policy(@ring)
  @switched_at = proof_only(@moves)
}

// Moves one clock, and returns it.
pub inline fn Simulation.step(edit self) -> ignorable Size {
  claim @moves == old @moves + 1 and @ring.shape == old @ring.shape and @order == old @order
  claim @history == old @history + [@ring.counters]
  claim any clock in old @ring.singers {
    clock == result
      and tokens.is_move(old @ring.counters, @ring.counters, clock, @ring.shape.values)
  }

  claim @ring.singers.size <= old @ring.singers.size
  claim terminates
  claim never allocates

  @move(if @is_following_order() { @order[@moves] } else { none })
}

// Moves the clock that the order names, or else the scheduler's pick. Returns the clock that sang.
inline fn Simulation.move(edit self, named: u32?) -> ignorable Size {
  proved require named == @order.get(@moves)
  claim @moves == old @moves + 1 and @order == old @order
  claim @history == old @history + [@ring.counters]

  was_noisy = not @ring.is_settled()
  clock = match named {
    some(singer) => @ring.sing(@ring.slot_of(singer))
    none => @scheduler.move_next(edit @ring)
  }

  proof recovery.stays_on_time(
    old @ring.counters,
    @ring.counters,
    clock,
    @ring.shape.values,
    @moves,
  )
  proof recovery.moves_left_is_bounded(@ring.counters, @ring.shape.values)
  @moves += 1
  if was_noisy { @noisy_moves = @moves }
  @history = proof_only(@history + [@ring.counters])
  @sang = proof_only(@sang + [u32(clock)])
  clock
}

// Moves clocks until no more than this many may sing.
pub fn Simulation.thin_to(edit self, singers: Size) {
  require singers >= 1
  claim @ring.singers.size <= singers and @ring.shape == old @ring.shape
  claim terminates
  claim never allocates

  // It carries on the same run, and stops at the first move that's enough.
  claim (old @history).is_prefix_of(@history) and @order == old @order
  claim every at in old @moves..@moves { tokens.din(@history[at]) > singers }

  while @ring.singers.size > singers and @is_following_order() {
    decreases most_moves(@ring.shape.clocks) - @moves

    @step()
  }

  // `step` could make every move, but asking each time about the order or the policy makes a move
  // up to a third dearer. So these arms are the same on purpose: each gets its own copy of the
  // loop, from which the compiler drops both questions.
  match @scheduler.policy {
    :random => @thin_by_scheduler(singers)
    :rounds => @thin_by_scheduler(singers)
    :unfair => @thin_by_scheduler(singers)
  }
}

inline fn Simulation.thin_by_scheduler(edit self, singers: Size) {
  proved require singers >= 1, @ring.singers.size <= singers or not @is_following_order()
  claim @ring.singers.size <= singers
  claim (old @history).is_prefix_of(@history) and @order == old @order
  claim every at in old @moves..@moves { tokens.din(@history[at]) > singers }
  claim terminates

  while @ring.singers.size > singers {
    decreases most_moves(@ring.shape.clocks) - @moves
    invariant every at in old @moves..@moves { tokens.din(@history[at]) > singers }

    @move(none)
  }
}
