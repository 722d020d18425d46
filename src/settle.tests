import ./helpers { number, scrambled_run }
import ./model
import ./scheduler { Policy }

type UpTo60Clocks = Int where 1 <= it <= 60

fn columns(line: Str) -> List<Text> { line.words().map(word => word.replace(",", "")) }

test "each row is the din after that many moves" (clocks: UpTo60Clocks, policy: Policy, seed: u64) {
  var run = scrambled_run(clocks, policy, seed), lines = List<Text>()

  // The model counts the birds after each move of a twin.
  var twin = copy run
  var dins: List<Int> = [model.singers(twin.ring.counters).size]
  while dins.last() != 1 {
    twin.step()
    dins.push(model.singers(twin.ring.counters).size)
  }

  chart(edit run, line => lines.push(line))

  var due = 0
  for line in lines[1..lines.size - 2] {
    [moves, singers, bar] = columns(line) else panic("a row has three columns")
    expect number(moves) == due and number(singers) == dins[due]
    expect bar == "♪".repeat((dins[due] * min(dins[0], 40)).ceil_div(dins[0]))
    due = dins.find_where(din => 3 * din <= 2 * dins[due]) else dins.size
  }

  expect due == dins.size
  expect lines.last() == "One bird has the bellows after {(dins.size - 1).with_noun("move")}."
}

test "a row's numbers can be read back, with up to a million birds" {
  moves = each(0, 999_999_999_999, Int.max_value())
  singers = 10.pow(each(0..=6))
  loudest = each(singers, 1_000_000)
  words = columns(row(moves, singers, loudest))
  expect words.size == 3 and number(words[0]) == moves and number(words[1]) == singers
}
