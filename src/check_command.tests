import server/scenarios { CommandResult, run_command }
import ./main { refusal, with_tool }

test "check reports on every state" with scenarios {
  expected = """
    4 clocks with 5 values: tried every move from all 625 states.
      Some clock can always move.
      No move lets more birds sing.
      Every schedule reaches one bird within 13 moves.
      The slowest start is [0, 2, 1, 0].
      In all 65 states with one bird, the bellows passes to the next clock.
      Replay the slowest: cuckoo trace -k 5 --start 0,2,1,0 --order 1,4,3,2,1,4,3,2,1,4,3,2,3

    """
  with_tool(() => {
    expect run_command("check -n 4") == CommandResult { stdout: expected }
  })
}

test "check reports on a ring whose every state is settled" with scenarios {
  expected = """
    2 clocks with 3 values: tried every move from all 9 states.
      Some clock can always move.
      No move lets more birds sing.
      Every schedule reaches one bird within 0 moves.
      The slowest start is [0, 0].
      In all 9 states with one bird, the bellows passes to the next clock.
      Replay the slowest: cuckoo trace -k 3 --start 0,0

    """
  with_tool(() => {
    expect run_command("check -n 2") == CommandResult { stdout: expected }
  })
}

test "check's replay has an order only if there are moves" with scenarios {
  with_tool(() => {
    expect run_command("check -n 3").stdout
      .ends_with(": cuckoo trace -k 4 --start 0,2,0 --order 1,2\n")
    expect run_command("check -n 2").stdout.ends_with(": cuckoo trace -k 3 --start 0,0\n")
    expect run_command("check -n 1 -k 1000").stdout.ends_with(": cuckoo trace -k 1000 --start 0\n")
  })
}

test "check's replay settles in as many moves as it reports" with scenarios {
  clocks = each(1..=5)
  values = clocks + each(1, 3)
  with_tool(() => {
    report = run_command("check -n {clocks} -k {values}").stdout
    moves = report.lines()[3].cut_text(" within ").1 else panic("there's no count of moves")
    replay = report.lines()[6].cut_text(": cuckoo ").1 else panic("there's no replay")
    expect run_command(replay).stdout.ends_with("\nOne bird has the bellows after {moves}\n")
  })
}

test "check takes 1 to 9 clocks, and says so" with scenarios {
  with_tool(() => {
    expect run_command("check --help").stdout.contains("in the ring (1 to 9)")
    for clocks in ["0", "-1", "10", "10 -k 5", "1000001", "99999999999999999999"] {
      expect run_command("check -n {clocks}") == refusal("--clocks must be 1 to 9")
    }
  })
}

test "check refuses too few values and too many states" with scenarios {
  with_tool(() => {
    expect run_command("check -n 5 -k 5") == refusal("--values must be more than --clocks")
    for ring in ["-n 9 -k 11", "-n 1 -k 1000000001"] {
      expect run_command("check {ring}") == CommandResult {
        exit_code: 2,
        stderr: "cuckoo: that ring has over a billion states, which is too many to try\n",
      }
    }
  })
}
