import server/scenarios { CommandResult, run_command }
import ./main { refusal, with_tool }

test "a ring needs a clock, and more values than clocks" with scenarios {
  with_tool(() => {
    expect run_command("settle -n 0") == refusal("--clocks must be 1 to 1000000")
    expect run_command("settle -n 5 -k 5") == refusal("--values must be more than --clocks")
    expect run_command("settle -n 5 -k 6").exit_code == 0
    expect run_command("settle -n 1").stdout.ends_with("after 0 moves.\n")
  })
}

test "watch and settle refuse more than a million clocks" with scenarios {
  too_many = refusal("--clocks must be 1 to 1000000")
  with_tool(() => {
    expect run_command("watch -n 1000001") == too_many
    expect run_command("watch -n 10000000 -k 4294967295 --scheduler unfair") == too_many
    expect run_command("settle --clocks 1000001 --seed 1") == too_many
    expect run_command("settle -n 99999999999999999999") == too_many
  })
}

test "the help of watch and settle gives their limit" with scenarios {
  command = each("watch", "settle")
  with_tool(() => {
    expect run_command("{command} --help").stdout.contains("in the ring (1 to 1000000)")
  })
}

test "a million clocks are accepted, and so are four billion values" with scenarios {
  expected = """
    1 clock with 4,294,967,295 values, random scheduler, seed 1

              moves   may sing
                  0          1  ♪

    One bird has the bellows after 0 moves.

    """
  with_tool(() => {
    result = run_command("watch -n 1000000")
    expect result.exit_code == 1 and result.stdout == "" and result.stderr.contains("terminal")
    expect run_command("settle -n 1 -k 4294967295 --seed 1") == CommandResult { stdout: expected }
  })
}

test "a start sets the clocks, and the values keep their default" with scenarios {
  with_tool(() => {
    expect run_command("settle --start 0,2,0").stdout.starts_with("3 clocks with 4 values,")
    expect run_command("settle --start 0,4,0 -n 3 -k 5").stdout
      .starts_with("3 clocks with 5 values,")
    expect run_command("settle --start 5,5,2,2 -k 6").stdout.ends_with("after 0 moves.\n")
    expect run_command("settle --start 4294967294 -k 4294967295").exit_code == 0
  })
}

test "a start that's malformed, out of range or at odds with the options is refused"
    with scenarios {
  command = each("watch", "settle", "trace")
  with_tool(() => {
    for list in ["''", "0,,1", "-1,0", "0,4294967296"] {
      expect run_command("{command} --start {list}")
        == refusal("--start must be whole numbers up to 4294967295, with only commas between")
    }

    expect run_command("{command} --start 5,5,2,2")
      == refusal("every counter in --start must be below --values, which is 5")
    expect run_command("{command} --start 0,2,0 -n 12")
      == refusal("--clocks must be the number of counters in --start")
    expect run_command("{command} --start 0,2,0 -k 3")
      == refusal("--values must be more than --clocks, which --start sets to 3")
  })
}

test "an order that's malformed, out of range or without a start is refused" with scenarios {
  command = each("watch", "settle", "trace")
  with_tool(() => {
    expect run_command("{command} --order 1") == refusal("--order needs --start")
    for list in ["''", "3,", "+3", "99999999999999999999"] {
      expect run_command("{command} --start 0,2,0 --order {list}")
        == refusal("--order must be whole numbers up to 4294967295, with only commas between")
    }

    // The last of these has a forbidden move first.
    for list in ["0", "4", "3,3,4"] {
      expect run_command("{command} --start 0,2,0 --order {list}")
        == refusal("every clock in --order must be 1 to 3")
    }
  })
}

test "watch and settle print nothing but the first forbidden move, even after settling"
    with scenarios {
  command = each("watch", "settle")
  has_terminal = each(false, true)
  with_tool(() => {
    expect run_command(
      "{command} --start 0,2,0 --order 3,2,1,1 --seed 1",
      has_terminal: has_terminal,
    ) == CommandResult { exit_code: 2, stderr: "cuckoo: move 3 of --order: clock 1 may not sing\n" }
  })
}
