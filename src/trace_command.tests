import server/scenarios { CommandResult, run_command }
import ./main { refusal, with_tool }
import ./scheduler { Policy }

// The rows of a run.

test "trace prints every state, until the order is used up" with scenarios {
  expected = """
    3 clocks with 4 values, random scheduler, seed 1

     move  sang  counters
        0     -  0♪ 2♪ 0♪
        1     3  0  2♪ 2
        2     2  0  0  2♪
        3     3  0♪ 0  0
        4     1  1  0♪ 0

    One bird has the bellows after 1 move.

    """
  with_tool(() => {
    expect run_command("trace --start 0,2,0 --order 3,2,3,1 --seed 1")
      == CommandResult { stdout: expected }
  })
}

test "trace lines up wide counters, in a ring that starts settled" with scenarios {
  expected = """
    4 clocks with 11 values, unfair scheduler, seed 1

     move  sang  counters
        0     -  10  10   2♪  2
        1     3  10  10  10   2♪
        2     4  10♪ 10  10  10
        3     1   0  10♪ 10  10
        4     2   0   0  10♪ 10

    One bird has the bellows after 0 moves.

    """
  with_tool(() => {
    expect run_command("trace --start 10,10,2,2 --order 3,4,1,2 -k 11 --scheduler unfair --seed 1")
      == CommandResult { stdout: expected }
  })
}

test "trace shows the slowest run of four clocks" with scenarios {
  expected = """
    4 clocks with 5 values, random scheduler, seed 1

     move  sang  counters
        0     -  0♪ 2♪ 1♪ 0♪
        1     1  1  2♪ 1♪ 0♪
        2     4  1♪ 2♪ 1♪ 1
        3     3  1♪ 2♪ 2  1♪
        4     2  1♪ 1  2♪ 1♪
        5     1  2  1♪ 2♪ 1♪
        6     4  2♪ 1♪ 2♪ 2
        7     3  2♪ 1♪ 1  2♪
        8     2  2♪ 2  1♪ 2♪
        9     1  3  2♪ 1♪ 2♪
       10     4  3  2♪ 1♪ 1
       11     3  3  2♪ 2  1♪
       12     2  3  3  2♪ 1♪
       13     3  3  3  3  1♪

    One bird has the bellows after 13 moves.

    """
  with_tool(() => {
    expect run_command("trace --start 0,2,1,0 --order 1,4,3,2,1,4,3,2,1,4,3,2,3 -k 5 --seed 1")
      == CommandResult { stdout: expected }
  })
}

test "a start and an order may have leading zeros" with scenarios {
  expected = """
    3 clocks with 4 values, random scheduler, seed 1

     move  sang  counters
        0     -  0♪ 2♪ 0♪
        1     3  0  2♪ 2
        2     2  0  0  2♪

    One bird has the bellows after 1 move.

    """
  with_tool(() => {
    expect run_command("trace --start 000,02,0 --order 03,2 --seed 1")
      == CommandResult { stdout: expected }
  })
}

test "trace prints the rows before a forbidden move" with scenarios {
  expected = """
    3 clocks with 4 values, random scheduler, seed 1

     move  sang  counters
        0     -  0♪ 2♪ 0♪
        1     3  0  2♪ 2

    """
  with_tool(() => {
    expect run_command("trace --start 0,2,0 --order 3,3 --seed 1") == CommandResult {
      exit_code: 2,
      stdout: expected,
      stderr: "cuckoo: move 2 of --order: clock 3 may not sing\n",
    }
  })
}

test "trace has the defaults of settle, and takes as many moves" with scenarios {
  options = each("", "-n 1", "-n 100", "-n 20 -k 50 --scheduler rounds", "-n 60 --scheduler unfair")
  with_tool(() => {
    chart = run_command("settle --seed 7 {options}").stdout
    rows = run_command("trace --seed 7 {options}").stdout
    expect rows.lines()[0] == chart.lines()[0] and rows.lines().last() == chart.lines().last()
  })
}

test "trace takes at most 100 clocks" with scenarios {
  with_tool(() => {
    for clocks in ["0", "101", "1000001", "99999999999999999999"] {
      expect run_command("trace -n {clocks}") == refusal("--clocks must be 1 to 100")
    }

    expect run_command("trace --start 0{",0".repeat(99)}").exit_code == 0
    expect run_command("trace --start 0{",0".repeat(100)}")
      == refusal("--start must have 1 to 100 counters")
    expect run_command("settle --start 0{",0".repeat(100)}").exit_code == 0
    expect run_command("trace --help").stdout.contains("in the ring (1 to 100)")
  })
}

// Each scheduler's picks.

test "rounds skips no waiting bird" with scenarios {
  expected = """
    5 clocks with 6 values, rounds scheduler, seed 151

     move  sang  counters
        0     -  0  2♪ 1♪ 0♪ 2♪
        1     5  0♪ 2♪ 1♪ 0♪ 0
        2     4  0♪ 2♪ 1♪ 1  0♪
        3     3  0♪ 2♪ 2  1♪ 0♪
        4     2  0♪ 0  2♪ 1♪ 0♪
        5     1  1  0♪ 2♪ 1♪ 0♪
        6     5  1♪ 0♪ 2♪ 1♪ 1
        7     4  1♪ 0♪ 2♪ 2  1♪
        8     3  1♪ 0♪ 0  2♪ 1♪
        9     2  1♪ 1  0♪ 2♪ 1♪
       10     1  2  1♪ 0♪ 2♪ 1♪
       11     5  2♪ 1♪ 0♪ 2♪ 2
       12     4  2♪ 1♪ 0♪ 0  2♪
       13     3  2♪ 1♪ 1  0♪ 2♪
       14     2  2♪ 2  1♪ 0♪ 2♪
       15     1  3  2♪ 1♪ 0♪ 2♪
       16     5  3  2♪ 1♪ 0♪ 0
       17     4  3  2♪ 1♪ 1  0♪
       18     3  3  2♪ 2  1♪ 0♪
       19     2  3  3  2♪ 1♪ 0♪
       20     5  3  3  2♪ 1♪ 1
       21     4  3  3  2♪ 2  1♪
       22     3  3  3  3  2♪ 1♪
       23     5  3  3  3  2♪ 2

    One bird has the bellows after 23 moves.

    """
  with_tool(() => {
    expect run_command("trace -n 5 --seed 151 --scheduler rounds")
      == CommandResult { stdout: expected }
  })
}

test "rounds goes on from the last clock of an order" with scenarios {
  expected = """
    6 clocks with 7 values, rounds scheduler, seed 1

     move  sang  counters
        0     -  0  1♪ 2♪ 3♪ 4♪ 5♪
        1     3  0  1♪ 1  3♪ 4♪ 5♪
        2     2  0  0  1♪ 3♪ 4♪ 5♪
        3     6  0  0  1♪ 3♪ 4♪ 4
        4     5  0  0  1♪ 3♪ 3  4♪
        5     4  0  0  1♪ 1  3♪ 4♪
        6     3  0  0  0  1♪ 3♪ 4♪
        7     6  0  0  0  1♪ 3♪ 3
        8     5  0  0  0  1♪ 1  3♪
        9     4  0  0  0  0  1♪ 3♪
       10     6  0  0  0  0  1♪ 1

    One bird has the bellows after 10 moves.

    """
  with_tool(() => {
    expect run_command("trace --start 0,1,2,3,4,5 --order 3 --scheduler rounds --seed 1")
      == CommandResult { stdout: expected }
  })
}

test "rounds takes over from an order, and --moves goes on after the ring settles" with scenarios {
  expected = """
    4 clocks with 5 values, rounds scheduler, seed 1

     move  sang  counters
        0     -  0♪ 2♪ 1♪ 0♪
        1     1  1  2♪ 1♪ 0♪
        2     4  1♪ 2♪ 1♪ 1
        3     3  1♪ 2♪ 2  1♪
        4     2  1♪ 1  2♪ 1♪
        5     1  2  1♪ 2♪ 1♪
        6     4  2♪ 1♪ 2♪ 2
        7     3  2♪ 1♪ 1  2♪
        8     2  2♪ 2  1♪ 2♪
        9     1  3  2♪ 1♪ 2♪
       10     4  3  2♪ 1♪ 1
       11     3  3  2♪ 2  1♪
       12     2  3  3  2♪ 1♪
       13     4  3  3  2♪ 2
       14     3  3  3  3  2♪
       15     4  3♪ 3  3  3
       16     1  4  3♪ 3  3

    One bird has the bellows after 13 moves.

    """
  with_tool(() => {
    expect run_command("trace --start 0,2,1,0 --order 1 --scheduler rounds --moves 16 --seed 1")
      == CommandResult { stdout: expected }
  })
}

test "unfair keeps to one token while it lasts" with scenarios {
  expected = """
    6 clocks with 7 values, unfair scheduler, seed 1

     move  sang  counters
        0     -  0  1♪ 1  2♪ 2  2
        1     4  0  1♪ 1  1  2♪ 2
        2     5  0  1♪ 1  1  1  2♪
        3     6  0  1♪ 1  1  1  1
        4     2  0  0  1♪ 1  1  1
        5     3  0  0  0  1♪ 1  1
        6     4  0  0  0  0  1♪ 1

    One bird has the bellows after 3 moves.

    """
  with_tool(() => {
    expect run_command("trace --start 0,1,1,2,2,2 --scheduler unfair --moves 6 --seed 1")
      == CommandResult { stdout: expected }
  })
}

// Where `--moves` ends the rows.

test "--moves gives just its rows, and changes no move and no other line" with scenarios {
  ring = each("-n 1", "-n 12", "--start 0,3,2,1,0", "--start 0,3,2,1,0 --order 1,5,4")
  command = "trace {ring} --scheduler {each(Policy.all).name} --seed 7"
  with_tool(() => {
    usual = run_command(command).stdout.lines().map(line => copy line)
    longest = run_command("{command} --moves 200").stdout.lines().map(line => copy line)
    ending = usual.last_items(2)
    expect usual[..usual.size - 2] == longest[..usual.size - 2]

    // Three lines come before row 0, and two after the last row.
    usual_moves = usual.size - 6
    for moves in [0, 1, 3, 4, max(usual_moves - 1, 0), usual_moves, usual_moves + 1, 200] {
      expected = "{longest[..moves + 4].join("\n")}\n{ending.join("\n")}\n"
      expect run_command("{command} --moves {moves}") == CommandResult { stdout: expected }
      expect longest[moves + 3].words().first() == "{moves}"
    }
  })
}

test "--moves 0 prints just the start" with scenarios {
  expected = """
    4 clocks with 5 values, random scheduler, seed 1

     move  sang  counters
        0     -  1  1  0♪ 0

    One bird has the bellows after 0 moves.

    """
  with_tool(() => {
    expect run_command("trace --start 1,1,0,0 --moves 0 --seed 1")
      == CommandResult { stdout: expected }
  })
}

test "--moves cuts a scramble's run short" with scenarios {
  expected = """
    5 clocks with 6 values, rounds scheduler, seed 4

     move  sang  counters
        0     -  1♪ 5♪ 2♪ 5♪ 1♪
        1     5  1  5♪ 2♪ 5♪ 5
        2     4  1  5♪ 2♪ 2  5♪
        3     3  1  5♪ 5  2♪ 5♪
        4     2  1  1  5♪ 2♪ 5♪
        5     5  1  1  5♪ 2♪ 2
        6     4  1  1  5♪ 5  2♪
        7     3  1  1  1  5♪ 2♪

    One bird has the bellows after 8 moves.

    """
  with_tool(() => {
    expect run_command("trace -n 5 --scheduler rounds --seed 4 --moves 7")
      == CommandResult { stdout: expected }
  })
}

test "--moves leaves out the rest of an order" with scenarios {
  expected = """
    3 clocks with 4 values, random scheduler, seed 1

     move  sang  counters
        0     -  0♪ 2♪ 0♪
        1     3  0  2♪ 2
        2     2  0  0  2♪

    One bird has the bellows after 1 move.

    """
  with_tool(() => {
    expect run_command("trace --start 0,2,0 --order 3,2,3,1 --moves 2 --seed 1")
      == CommandResult { stdout: expected }
  })
}

test "if --moves stops before the ring settles, the last line still says when it does"
    with scenarios {
  expected = """
    4 clocks with 5 values, random scheduler, seed 1

     move  sang  counters
        0     -  0♪ 2♪ 1♪ 0♪
        1     1  1  2♪ 1♪ 0♪

    One bird has the bellows after 13 moves.

    """
  with_tool(() => {
    expect run_command("trace --start 0,2,1,0 --order 1,4,3,2,1,4,3,2,1,4,3,2 --moves 1 --seed 1")
      == CommandResult { stdout: expected }
  })
}

test "--moves goes on after the order, with the birds taking turns" with scenarios {
  expected = """
    3 clocks with 4 values, random scheduler, seed 1

     move  sang  counters
        0     -  0♪ 2♪ 0♪
        1     3  0  2♪ 2
        2     2  0  0  2♪
        3     3  0♪ 0  0
        4     1  1  0♪ 0
        5     2  1  1  0♪

    One bird has the bellows after 1 move.

    """
  with_tool(() => {
    expect run_command("trace --start 0,2,0 --order 3 --moves 5 --seed 1")
      == CommandResult { stdout: expected }
  })
}

test "--moves goes round a ring that starts settled" with scenarios {
  expected = """
    3 clocks with 11 values, unfair scheduler, seed 1

     move  sang  counters
        0     -  10♪ 10  10
        1     1   0  10♪ 10
        2     2   0   0  10♪
        3     3   0♪  0   0
        4     1   1   0♪  0
        5     2   1   1   0♪
        6     3   1♪  1   1

    One bird has the bellows after 0 moves.

    """
  with_tool(() => {
    expect run_command("trace --start 10,10,10 -k 11 --moves 6 --scheduler unfair --seed 1")
      == CommandResult { stdout: expected }
  })
}

test "--moves goes on after a scramble has settled" with scenarios {
  ending = """
        8     5  1  1  1  5♪ 5
        9     4  1  1  1  1  5♪
       10     5  1♪ 1  1  1  1
       11     1  2  1♪ 1  1  1

    One bird has the bellows after 8 moves.

    """
  with_tool(() => {
    expect run_command("trace -n 5 --scheduler rounds --seed 4 --moves 11").stdout.ends_with(ending)
  })
}

test "a forbidden move past --moves is refused, with no row past --moves" with scenarios {
  expected = """
    3 clocks with 4 values, random scheduler, seed 1

     move  sang  counters
        0     -  0♪ 2♪ 0♪
        1     3  0  2♪ 2
        2     2  0  0  2♪

    """
  with_tool(() => {
    expect run_command("trace --start 0,2,0 --order 3,2,3,1,1 --moves 2 --seed 1")
      == CommandResult {
        exit_code: 2,
        stdout: expected,
        stderr: "cuckoo: move 5 of --order: clock 1 may not sing\n",
      }
  })
}

test "--moves doesn't take a trace past a forbidden move" with scenarios {
  command = "trace --start 0,2,0 --order 3,2,3,1,1 --seed 1"
  moves = each(4, 5, 6, 99999)
  with_tool(() => {
    expect run_command("{command} --moves {moves}") == run_command(command)
  })
}

test "a --moves that's missing, malformed or out of range is refused" with scenarios {
  with_tool(() => {
    for moves in ["100000", "-1"] {
      expect run_command("trace --moves {moves} --seed 1") == refusal("--moves must be 0 to 99999")
    }

    expect run_command("trace --moves 99999999999999999999") == refusal("--moves is out of range")
    for moves in ["1.5", "five", "1,000", "''"] {
      expect run_command("trace --moves {moves}") == refusal("--moves has to be an integer")
    }

    expect run_command("trace --moves") == refusal("--moves needs a value after it: N")
    expect run_command("trace --moves --seed 1") == refusal(
      "--moves needs a value after it, and a value that starts with a dash has to be joined to it"
    )
  })
}

test "only trace takes --moves, and its help gives the range" with scenarios {
  with_tool(() => {
    help = run_command("trace --help").stdout
    expect help.lines()
      .any(line => line.starts_with("  --moves N ") and line.ends_with("(0 to 99999)"))
    for command in ["watch", "settle", "check"] {
      expect run_command("{command} --moves 5") == refusal("unknown option --moves")
    }
  })
}
