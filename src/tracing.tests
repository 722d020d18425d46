import ./helpers { number, ring_of, scrambled_run }
import ./model
import ./rule
import ./scheduler { Policy }

type UpTo12Clocks = Int where 1 <= it <= 12

test "a trace reads back as a run of the model" (
  clocks: UpTo12Clocks,
  policy: Policy,
  seed: u64,
  picks: List<u8>,
  chosen_moves: u8,
) {
  last_move: Size? = each(none, some(Int(chosen_moves)))
  values = clocks + 1
  var run = scrambled_run(clocks, policy, seed), lines = List<Text>()
  var counters = copy run.ring.counters
  order = model.allowed_order(counters, values, picks)
  expect run.follow(order) is none

  // This makes the moves that settle does.
  var twin = copy run
  twin.thin_to(1)

  print_rows(edit run, last_move, line => lines.push(line))
  print_last_line(edit run, line => lines.push(line))
  rows = lines[1..lines.size - 2]
  expect rows.size == 1 + (last_move else max(twin.moves, order.size))
  expect lines.last() == "One bird has the bellows after {twin.moves.with_noun("move")}."

  for move, line in rows {
    words = line.words().list()
    expect words[0] == "{move}" and not line.ends_with(" ")
    if move > 0 {
      singer = u32(number(words[1]) - 1)
      expect model.singers(counters).has(singer)
        and (move > order.size or singer == order[move - 1])
      counters = model.after_move(counters, singer, values)
    }

    expect words[2..].map(word => u32(number(word.trim_suffix("♪")))) == counters
    expect move != twin.moves or counters == twin.ring.counters
    singers = model.singers(counters)
    for clock, word in words[2..] { expect word.ends_with("♪") == singers.has(u32(clock)) }
  }
}

fn row_of(counters: List<u32>, values: rule.Values) -> Text {
  row(12345, 1, ring_of(counters, values))
}

test "counters are as wide as the largest possible one, and rows have no commas" {
  expect row_of([0, 9], 10) == "12345     2  0  9♪"
  expect row_of([0, 9], 11) == "12345     2   0   9♪"
  expect row_of([1000, 1000], 0xffff_ffff) == "12345     2        1000♪       1000"
}
