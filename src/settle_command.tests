import server/scenarios { CommandResult, run_command }
import ./main { refusal, with_tool }
import ./number_list { NumberList }
import ./rule { Shape }
import ./simulation { Simulation }

test "settle charts the din" with scenarios {
  expected = """
    5 clocks with 6 values, random scheduler, seed 1

              moves   may sing
                  0          4  ♪♪♪♪
                  2          2  ♪♪
                  3          1  ♪

    One bird has the bellows after 3 moves.

    """
  with_tool(() => {
    expect run_command("settle -n 5 --seed 1") == CommandResult { stdout: expected }
  })
}

test "settle charts a run under rounds" with scenarios {
  expected = """
    5 clocks with 6 values, rounds scheduler, seed 151

              moves   may sing
                  0          4  ♪♪♪♪
                 20          2  ♪♪
                 23          1  ♪

    One bird has the bellows after 23 moves.

    """
  with_tool(() => {
    expect run_command("settle -n 5 --seed 151 --scheduler rounds")
      == CommandResult { stdout: expected }
  })
}

test "settle scales a long bar, and the last bird still shows" with scenarios {
  with_tool(() => {
    lines =
      run_command("settle -n 100 -k 4294967295 --seed 1").stdout.lines().map(line => copy line)
    expect lines[3].ends_with(" 99  {"♪".repeat(40)}")
    expect lines[4].ends_with(" 66  {"♪".repeat(27)}")
    expect lines[lines.size - 3].ends_with(" 1  ♪")
  })
}

test "the seed that's printed repeats the run" with scenarios {
  with_tool(() => {
    first = run_command("settle --scheduler rounds")
    seed = first.stdout.lines()[0].words().last() else panic("there's no heading")
    expect first.stdout.starts_with("12 clocks with 13 values, rounds scheduler, seed ")
    expect run_command("settle --scheduler rounds --seed {seed}") == first
  })
}

test "seed 151 takes a fixed number of moves under random and under unfair" with scenarios {
  (policy, moves) = each(("random", "2,124"), ("unfair", "19,515"))
  with_tool(() => {
    expect run_command("settle -n 200 --seed 151 --scheduler {policy}").stdout
      .ends_with("after {moves} moves.\n")
  })
}

test "giving settle the start that its seed draws changes nothing" with scenarios {
  drawn = Simulation.new(Shape { clocks: 30, values: 31 }, :random, 7).ring.counters
  options = "--scheduler {each(Policy.all).name} --seed 7"
  with_tool(() => {
    expect run_command("settle --start {NumberList { items: drawn }} {options}")
      == run_command("settle -n 30 {options}")
  })
}

test "settle follows an order, and the scheduler carries on" with scenarios {
  expected = """
    4 clocks with 5 values, random scheduler, seed 1

              moves   may sing
                  0          4  ♪♪♪♪
                 10          2  ♪♪
                 13          1  ♪

    One bird has the bellows after 13 moves.

    """
  with_tool(() => {
    expect run_command("settle --start 0,2,1,0 --order 1,4,3,2,1,4,3,2,1,4,3,2 --seed 1")
      == CommandResult { stdout: expected }
  })
}

test "settle stops at one bird, though the order goes on" with scenarios {
  with_tool(() => {
    expect run_command("settle --start 0,2,0 --order 3,2,3,1").stdout.ends_with("after 1 move.\n")
  })
}

test "settle charts no move of an order past the one that settles the ring" with scenarios {
  expected = """
    3 clocks with 4 values, random scheduler, seed 1

              moves   may sing
                  0          3  ♪♪♪
                  1          1  ♪

    One bird has the bellows after 1 move.

    """
  with_tool(() => {
    expect run_command("settle --start 0,2,0 --order 3,2,3,1 --seed 1")
      == CommandResult { stdout: expected }
  })
}

// A ring that starts settled, so that a test of a large one needs no moves.
fn quiet_start(clocks: Size) -> Text { "--start 0{",0".repeat(clocks - 1)}" }

test "settle warns of a long run, and carries on" with scenarios {
  with_tool(() => {
    result = run_command("settle {quiet_start(100_000)} --scheduler rounds --seed 1")
    expect result.stderr == "cuckoo: this may take about 5,000,000,000 moves\n"
    expect result.exit_code == 0 and result.stdout.ends_with("after 0 moves.\n")
  })
}

test "settle warns just when rounds or unfair has over 30,000 clocks" with scenarios {
  policy = each(Policy.all)
  (clocks, moves) = each((30_000, ""), (30_001, "450,030,000"), (30_002, "450,060,002"))
  is_long = policy is not :random and clocks > 30_000
  command = "settle {quiet_start(clocks)} --scheduler {policy.name}"
  with_tool(() => {
    result = run_command("{command} --order 1,2")
    expect result.exit_code == 0 and result.stdout.ends_with("after 0 moves.\n")
    expect result.stderr == if is_long { "cuckoo: this may take about {moves} moves\n" } else { "" }

    // A run that's refused gets no warning.
    expect run_command("{command} -n 5")
      == refusal("--clocks must be the number of counters in --start")
    expect run_command("{command} --order 2")
      == CommandResult { exit_code: 2, stderr: "cuckoo: move 1 of --order: clock 2 may not sing\n" }
  })
}
