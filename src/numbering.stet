// How `check` numbers the states of a ring, and why each number stands for just one state. This is
// only for proofs.
import ./rule { Values }

pub spec fn is_state(counters: [u32], clocks: Int, values: Int) -> Bool {
  counters.size == clocks and every clock in 0..counters.size { counters[clock] < values }
}

// The counters are the number's digits, with the first clock's lowest.
pub spec fn number_of(counters: [u32], values: Values) -> Int {
  if counters.size == 0 { 0 } else { counters[0] + values * number_of(counters[1..], values) }
}

pub spec fn state_at(number: Int, clocks: Int, values: Values) -> [u32] {
  decreases clocks

  if clocks <= 0 or number < 0 { return [] }
  [u32(number % values)] + state_at(number / values, clocks - 1, values)
}

// Each state has a number below `values.power(clocks)`, which no other state has.
pub proof fn state_has_number(counters: [u32], values: Values) {
  spec number = number_of(counters, values)
  claim if is_state(counters, counters.size, values) {
    0 <= number < values.power(counters.size)
      and state_at(number, counters.size, values) == counters
  }

  if counters.size > 0 { state_has_number(counters[1..], values) }
}

// Each of those numbers has a state, so to count numbers is to count states.
pub proof fn number_has_state(number: Int, clocks: Int, values: Values) {
  require clocks >= 0, 0 <= number < values.power(clocks)
  decreases clocks
  claim is_state(state_at(number, clocks, values), clocks, values)
  claim number_of(state_at(number, clocks, values), values) == number

  if clocks > 0 { number_has_state(number / values, clocks - 1, values) }
}

pub proof fn number_after_change(counters: [u32], clock: Int, counter: u32, values: Values) {
  require 0 <= clock < counters.size
  claim number_of(counters.with_item_at(clock, counter), values)
    == number_of(counters, values) + (counter - counters[clock]) * values.power(clock)

  if clock > 0 {
    number_after_change(counters[1..], clock - 1, counter, values)
  }
}

pub proof fn more_clocks_have_more_states(fewer: Int, clocks: Int, values: Values) {
  require 0 <= fewer <= clocks
  decreases clocks
  claim 1 <= values.power(fewer) <= values.power(clocks)

  if clocks > 0 {
    more_clocks_have_more_states(min(fewer, clocks - 1), clocks - 1, values)
  }
}
