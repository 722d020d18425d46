import ./helpers { scrambled_run }
import ./model
import ./scheduler { Policy }

fn App.wait(edit self, time: Duration) {
  for _ in 0..time.ms() / tick.ms() { @advance(@time + tick) }
}

test "a thousand clocks are seen to thin out, and settle within seconds" {
  var app = App.new(scrambled_run(1000, each(Policy.all)))
  app.wait(3s)
  expect app.run.recovered_after() is none
  app.wait(3s)
  expect app.run.recovered_after() is not none
  expect app.din.reversed().is_sorted() and app.din[0] > 990 and app.din.last() == 1
}

test "the count of moves stops at the move that settled the ring" {
  var app = App.new(scrambled_run(100)), twin = scrambled_run(100)
  app.wait(20s)
  twin.thin_to(1)
  expect app.run.recovered_after() == twin.moves and app.run.moves > twin.moves
}

test "a lone bird sings at the pace" {
  var app = App.new(scrambled_run(1))
  for _ in 0..3 { app.speed_up() }
  app.wait(10s + tick)
  expect app.pace == 8 and app.run.moves == 80
}

test "the pace stays in its range" {
  var app = App.new(scrambled_run(12))
  for _ in 0..30 { app.speed_up() }
  expect app.pace == max_pace
  for _ in 0..30 { app.slow_down() }
  expect app.pace == 1
}

test "a tick's work is limited, and the rest isn't owed" {
  var app = App.new(scrambled_run(2000, :rounds))
  for _ in 0..30 { app.speed_up() }
  app.advance(tick)
  expect app.run.moves == max_moves_per_tick and app.songs_due <= 1.0
}

test "no speed makes more than 25 million moves a second" {
  expect max_moves_per_tick * (1s.ms() / tick.ms()) == 25_000_000
}

test "an hour's suspension counts as a second" {
  var app = App.new(scrambled_run(1))
  app.advance(1h)
  app.advance(1h + tick)
  expect app.run.moves == 1
}

test "the din is sampled as often when ticks are late" {
  var app = App.new(scrambled_run(12))
  tick_ms = each(40, 100, 160)
  for ms in tick_ms..=1600 by tick_ms { app.advance(Duration.from_ms(ms)) }
  expect app.din.size == 11
}

test "a step pauses, and nothing else moves until the pause ends" {
  var app = App.new(scrambled_run(12))
  app.step()
  app.wait(1s)
  expect app.is_paused and app.run.moves == 1
  app.toggle_pause(app.time)
  app.wait(1s)
  expect app.run.moves > 1
}

test "old samples are dropped" {
  var app = App.new(scrambled_run(12))
  for _ in 0..max_samples + 5 { app.step() }
  expect app.din.size == max_samples and app.din.last() == 1
}

type Action = wait | step | scramble | scramble_chosen | adjust(i8) | next | previous | switch
type UpTo8Clocks = Int where 1 <= it <= 8

test "recovery is reported just when one bird may sing" (
  clocks: UpTo8Clocks,
  actions: List<Action>,
) {
  var app = App.new(scrambled_run(clocks))
  for action in actions {
    match action {
      :wait => app.wait(1s)
      :step => {
        app.step()
        app.toggle_pause(app.time)
      }
      :scramble => app.scramble(:every_clock)
      :scramble_chosen => app.scramble(:chosen_clock)
      :adjust(amount) => app.scramble(:by_hand(amount))
      :next => app.choose_next()
      :previous => app.choose_previous()
      :switch => app.switch_scheduler()
    }

    expect (app.run.recovered_after() is not none)
      == (model.singers(app.run.ring.counters).size == 1)
  }
}

test "a given order isn't hurried, though the unfair scheduler will take over" {
  var counts = List<Int>()
  for policy in [Policy.random, :unfair] {
    var run = scrambled_run(30, policy)
    expect run.follow(model.allowed_order(run.ring.counters, 31, List.filled(500, u8(0)))) is none
    var app = App.new(run)
    app.wait(3s)
    expect app.run.recovered_after() is not none and app.run.is_following_order()
    counts.push(app.run.moves)
  }

  expect counts[0] == counts[1]
}

type UpTo16Clocks = Int where 1 <= it <= 16
type Interruption = scramble | scramble_chosen | adjust | tab_round
type Stretch { moves: u8, then: Interruption }
type Stretches = List<Stretch> where it.size <= 4

// Makes one move, and returns the clock whose counter changed.
fn App.next_singer(edit self) -> u32 {
  before = copy @run.ring.counters
  @step()
  for clock, counter in @run.ring.counters {
    if counter != before[clock] { return u32(clock) }
  }

  panic("no clock sang")
}

fn App.interrupt(edit self, interruption: Interruption) {
  @choose_next()
  match interruption {
    :scramble => @scramble(:every_clock)
    :scramble_chosen => @scramble(:chosen_clock)
    :adjust => @scramble(:by_hand(1))

    // The other schedulers each make a move on the way back to this one.
    :tab_round => for _ in Policy.all {
      @step()
      @switch_scheduler()
    }
  }
}

fn start_rounds(clocks: UpTo16Clocks, seed: u64, picks: [u8]) -> App {
  var run = scrambled_run(clocks, :rounds, seed)
  expect run.follow(model.allowed_order(run.ring.counters, clocks + 1, picks)) is none
  App.new(run)
}

test "rounds picks as the model does, after any order, scramble or tab" (
  clocks: UpTo16Clocks,
  seed: u64,
  picks: List<u8>,
  stretches: Stretches,
) {
  var app = start_rounds(clocks, seed, picks)
  for stretch in stretches {
    var just_sang: u32? = none
    for _ in 0..stretch.moves {
      expected =
        app.run.order.get(app.run.moves) else model.next_in_round(app.run.ring.counters, just_sang)
      just_sang = app.next_singer()
      expect just_sang == expected
    }

    app.interrupt(stretch.then)
  }
}

test "under rounds, no bird is picked twice while another waits" (
  clocks: UpTo16Clocks,
  seed: u64,
  picks: List<u8>,
) {
  var app = start_rounds(clocks, seed, picks.first_items(3))
  while app.run.is_following_order() { app.step() }

  // For each clock, the birds that have been picked since it began to wait.
  var ahead = List.filled(clocks, Set<u32>())
  while not app.run.ring.is_settled() {
    waiting = model.singers(app.run.ring.counters)
    singer = app.next_singer()
    for clock in 0..u32(clocks) {
      if clock != singer and waiting.has(clock) {
        expect ahead[clock].add(singer)
      } else {
        ahead[clock] = Set()
      }
    }
  }
}
