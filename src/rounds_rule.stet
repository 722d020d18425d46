// The rule of `rounds` in the words of README.md, and why it's fair. This is only for proofs, and
// calls none of the code that it judges.
import ./tokens { is_entitled, is_run }

// This is the highest clock that may sing below `last`. If there's none, or no clock has sung yet,
// it's the highest of all.
pub spec fn is_next(counters: [u32], last: Int?, clock: Int) -> Bool {
  is_entitled(counters, clock) and every other in 0..counters.size {
    if is_entitled(counters, other) {
      if is_below(clock, last) {
        other <= clock or not is_below(other, last)
      } else {
        other <= clock and not is_below(other, last)
      }
    }
  }
}

spec fn is_below(clock: Int, last: Int?) -> Bool { last is some(singer) and clock < singer }

// Returns the clock that sang just before this move. There's none at move `since`, which follows a
// start, a scramble or tab.
pub spec fn last_before(sang: [u32], since: Int, move: Int) -> Int? {
  if since < move and 1 <= move <= sang.size { Int(sang[move - 1]) } else { none }
}

// From move `first` on, the rule chose each clock that sang.
pub spec fn goes_round(states: [List<u32>], sang: [u32], since: Int, first: Int) -> Bool {
  opaque
  0 <= since <= first and sang.size < states.size and every move in first..sang.size {
    is_next(states[move], last_before(sang, since, move), sang[move])
  }
}

// How far it is from one clock down to another, going on from the top after the bottom. From a
// clock to itself is the whole ring.
pub spec fn steps_down(from: Int, to: Int, clocks: Int) -> Int {
  if to < from { from - to } else { from - to + clocks }
}

// This clock may sing before each of the moves `from..to`, and makes none of them.
pub spec fn waits(states: [List<u32>], sang: [u32], clock: Int, from: Int, to: Int) -> Bool {
  0 <= from
    and to <= sang.size < states.size
    and every move in from..to { is_entitled(states[move], clock) and sang[move] != clock }
}

// Each pick is nearer than the one before to a bird that waits, so none of them comes twice.
pub proof fn picks_close_in(
  states: [List<u32>],
  sang: [u32],
  since: Int,
  first: Int,
  values: Int,
  waiting: Int,
  earlier: Int,
  later: Int,
) {
  require goes_round(states, sang, since, first), first <= earlier < later
  require waits(states, sang, waiting, earlier + 1, later + 1)
  require is_run(states, sang, values)
  decreases later

  spec clocks = states[earlier].size
  claim states[later].size == clocks
  claim steps_down(sang[later], waiting, clocks) < steps_down(sang[earlier], waiting, clocks)

  if later > earlier + 1 {
    picks_close_in(states, sang, since, first, values, waiting, earlier, later - 1)
  }
}
