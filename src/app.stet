// A simulation as it's watched: its pace, the clock that the user has chosen and the din so far.
// This module knows nothing about the screen.
must only panic explicitly

import ./rule
import ./simulation { Simulation, Adjustment }

pub const tick = 40ms

// The songs that a bird sings in a second while it may. A token goes once round the ring in about
// the time that the din takes to thin, so one pace suits both.
type Pace = Int where 1 <= it <= max_pace

pub const max_pace = 1_000_000
const seconds_per_lap = 5

// A ring this small starts at the slowest pace, so that a class can follow each move.
const small_ring = 16

// A huge ring falls behind its pace rather than making the keys wait.
const max_moves_per_tick = 1_000_000

// Time past this isn't made up for, so the ring hardly moves while the program is suspended.
const longest_tick = 1s

const sample_period = 160ms
const max_samples = 1000  // more than a terminal has columns

pub type Scramble = every_clock | chosen_clock | by_hand(Adjustment)

pub type App {
  pub readonly run: Simulation,
  pub readonly pace: Pace,
  pub readonly is_paused: Bool,
  pub readonly chosen: Size = 0,

  // How many birds could sing, at each sample.
  pub readonly din: List<Size> = [],

  singers_at_scramble: Size = 1,
  songs_due: F64 = 0.0,  // from each bird
  time: Duration = 0s,   // of the last tick, or of the end of a pause
}
  claim @chosen < @run.ring.shape.clocks

  // Unless the user scrambles it, the ring changes only by its own moves.
  claim every method except [scramble] { (old @run.history).is_prefix_of(@run.history) }

pub fn App.new(take run: Simulation, is_paused: Bool = false) -> App {
  proved require run.moves == 0
  claim result.run.history == old run.history

  clocks = run.ring.shape.clocks
  pace = if clocks <= small_ring { 1 } else { min(clocks / seconds_per_lap, max_pace) }
  var app = App { run, pace, is_paused }
  app.start_recovery()
  app
}

// Makes the moves that are due by `now`, so a tick that comes late makes more. Clocks still move
// one at a time, but more birds make more moves.
pub fn App.advance(edit self, now: Duration) {
  if @is_paused { return }

  @songs_due += F64(@pace) * min(now - @time, longest_tick).float_seconds()
  for _ in 0..max_moves_per_tick {
    share = 1.0 / F64(@crowd())
    if @songs_due < share { break }
    @songs_due -= share
    @run.step()
  }

  // What didn't fit in this tick is dropped, or it would keep the ring racing after a slowdown.
  @songs_due = min(@songs_due, 1.0)
  if now.ms() / sample_period.ms() > @time.ms() / sample_period.ms() { @sample_din() }
  @time = now
}

// How many birds' songs the scheduler hands out. The unfair one walks the tokens round one by one,
// and the last few would take most of the time if it slowed down as the din thins.
fn App.crowd(self) -> Size {
  singers = @run.ring.singers.size
  is_hurried = @run.scheduler.policy is :unfair and singers > 1 and not @run.is_following_order()
  if is_hurried { max(singers, @singers_at_scramble / 2) } else { singers }
}

// Pauses, and moves one clock.
pub fn App.step(edit self) {
  @is_paused = true
  @run.step()
  @sample_din()
}

pub fn App.toggle_pause(edit self, now: Duration) {
  @is_paused = not @is_paused
  @time = now
}

pub fn App.speed_up(edit self) { @pace = min(@pace * 2, max_pace) }
pub fn App.slow_down(edit self) { @pace = @pace.ceil_div(2) }

pub fn App.switch_scheduler(edit self) { @run.switch_scheduler() }

pub fn App.choose_next(edit self) { @chosen = rule.next_clock(@chosen, @run.ring.shape.clocks) }

pub fn App.choose_previous(edit self) {
  @chosen = rule.previous_clock(@chosen, @run.ring.shape.clocks)
}

pub fn App.scramble(edit self, how: Scramble) {
  match how {
    :every_clock => @run.scramble()
    :chosen_clock => @run.scramble_one(@chosen)
    :by_hand(amount) => @run.adjust_counter(@chosen, amount)
  }

  @start_recovery()
}

// Paces and charts the run from its new counters.
fn App.start_recovery(edit self) {
  @singers_at_scramble = @run.ring.singers.size
  @songs_due = 0.0
  @sample_din()
}

fn App.sample_din(edit self) {
  if @din.size == max_samples { _ = @din.remove(0) }
  @din.push(@run.ring.singers.size)
}
