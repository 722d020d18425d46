// How `watch`, `settle` and `trace` all begin: from the options to a run.
import io
import ./command_line { RunClocks, RunOptions }
import ./simulation { ForbiddenMove, Simulation }

// A fresh seed is short enough to copy from a screen.
const fresh_seeds = 1_000_000

// A run that's ready for its first move. It has the order up to any forbidden move.
pub data Opening { run: Simulation, seed: u64, forbidden: ForbiddenMove? }

pub fn Opening.new(
  options: RunOptions,
  given_clocks: RunClocks?,
  max_clocks: RunClocks,
) -> Opening {
  claim fails == (RunOptions.shape failed _)
  claim every RunOptions.shape returned shape { succeeds and result.run.ring.shape == shape }
  claim if succeeds {
    result.run.moves == 0
      and (result.forbidden is none) == options.is_allowed(result.run.ring.shape.values)
  }

  claim if succeeds {
    match result.forbidden {
      none => options.is_obeyed_by(result.run)
      some(forbidden) => forbidden.move == result.run.order.size + 1
    }
  }

  shape = options.shape(given_clocks, max_clocks)
  seed = options.seed else u64(Random.below(fresh_seeds))

  // The opening scramble is always drawn, so that a start doesn't change the seed's later ones.
  var run = Simulation.new(shape, options.scheduler, seed)

  // allow(slow-guard): it reads the start just once.
  if options.start is some(start) { run.set_counters(start.items) }
  forbidden = run.follow(options.order_from_zero())
  Opening { run, seed, forbidden }
}

pub fn report_forbidden(forbidden: ForbiddenMove) -> u8 {
  io.report(2, "cuckoo: move {forbidden.move} of --order: clock {forbidden.clock} may not sing")
}

pub fn print_heading(run: Simulation, seed: u64) {
  Console.print("{run.ring.shape}, {run.scheduler.policy.name} scheduler, seed {seed}\n")
}
