import ./helpers { number, scrambled_run }
import ./model
import ./scheduler { Policy }

type UpTo60Clocks = Int where 1 <= it <= 60

fn columns(line: Str) -> List<Text> { line.words().map(word => word.replace(",", "")) }

test "each row is the din after that many moves" (clocks: UpTo60Clocks, policy: Policy, seed: u64) {
  var run = scrambled_run(clocks, policy, seed), lines = List<Text>()

  // The model counts the birds after each move of a twin.
  var twin = copy run
  var dins: List<Int> = [model.singers(twin.ring.counters).size]
  while dins.last() != 1 {
    twin.step()
    dins.push(model.singers(twin.ring.counters).size)
  }

  chart(edit run, line => lines.push(line))

  var due = 0
  for line in lines[1..lines.size - 2] {
    [moves, singers, bar] = columns(line) else panic("a row has three columns")
    expect number(moves) == due and number(singers) == dins[due]
    expect bar == "♪".repeat((dins[due] * min(dins[0], 40)).ceil_div(dins[0]))
    due = dins.find_where(din => 3 * din <= 2 * dins[due]) else dins.size
  }

  expect due == dins.size
  expect lines.last() == "One bird has the bellows after {(dins.size - 1).with_noun("move")}."
}

// This is the second row for 160 million clocks, though the command line allows fewer.
test "a hundred million birds don't run into the count of moves" {
  expect row(66_879_939, 106_666_666, 159_999_999).starts_with("     66,879,939 106,666,666  ♪")
}

test "a row's numbers can be read back, however many digits they have" {
  moves = each(0, 999_999_999_999, Int.max_value())
  singers = 10.pow(each(0..=9))
  loudest = each(singers, 0xffff_fffe)
  words = columns(row(moves, singers, loudest))
  expect words.size == 3 and number(words[0]) == moves and number(words[1]) == singers
}
