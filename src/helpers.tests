// What several modules' tests need. These use the program's code, so they aren't in model.tests.
import ./ring { Ring }
import ./rule { Clocks, Shape, Values }
import ./scheduler { Policy }
import ./simulation { Simulation }

// By default a counter has one more value than there are clocks.
pub fn ring_of(counters: [u32], values: Values? = none) -> Ring {
  Ring.new(Shape { clocks: counters.size, values: values else (counters.size + 1) }, counters)
}

pub fn scrambled_run(clocks: Clocks, policy: Policy = :random, seed: u64 = 1) -> Simulation {
  Simulation.new(Shape { clocks, values: clocks + 1 }, policy, seed)
}

pub fn number(word: Str) -> Int { word.to_int() else panic("that's no number") }
