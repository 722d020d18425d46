import extra/tui
import server/scenarios { HostProcess, becomes_true, run_command, start_command }
import ./main { with_tool }
import ./rule { Shape }
import ./scheduler { Policy }
import ./simulation { Simulation }

fn screen(process: HostProcess) -> Text {
  var pane = tui.Pane.new(80, 24, 0)
  _ = pane.push(process.terminal_output().bytes)
  pane.frame(0).text()
}

test "watch settles in the moves that its seed gives, and q quits" with scenarios {
  with_tool(() => {
    process = start_command("watch -n 5 --seed 1", has_terminal: true)
    expect becomes_true(10s, () => screen(process).contains("Settled after 3 moves."))
    process.type_text("q")
    expect process.wait_for_exit(1s) == 0
  })
}

test "settle and watch run the ring that all of their options ask for" with scenarios {
  policy = each(Policy.all)
  options = "--clocks 20 --values 50 --scheduler {policy.name} --seed 7"
  var run = Simulation.new(Shape { clocks: 20, values: 50 }, policy, 7)
  run.thin_to(1)
  with_tool(() => {
    chart = run_command("settle {options}").stdout
    expect chart.starts_with("20 clocks with 50 values, {policy.name} scheduler, seed 7\n")
    expect chart.ends_with("after {run.moves} moves.\n")

    process = start_command("watch {options}", has_terminal: true)
    expect becomes_true(10s, () => screen(process).contains("Settled after {run.moves} moves."))
    expect screen(process).starts_with("20 clocks with 50 values, seed 7 ")
    expect screen(process).contains(" {policy.name} scheduler")
    process.type_text("q")
    expect process.wait_for_exit(1s) == 0
  })
}

test "watch opens paused on a start, and then scrambles as its seed always does" with scenarios {
  var twin = Simulation.new(Shape { clocks: 3, values: 1_000_000 }, :random, 1)
  twin.scramble()
  with_tool(() => {
    process = start_command("watch --start 7,2,7 -k 1000000 --seed 1", has_terminal: true)
    expect becomes_true(1s, () => screen(process).contains("random scheduler, paused"))
    expect not becomes_true(
      3s,
      () => not screen(process).contains("3 birds may sing, after 0 moves."),
    )
    expect screen(process).contains("clock 1 holds 7\n")
    process.type_text("s")
    expect becomes_true(1s, () => screen(process).contains("holds {twin.ring.counters[0]}\n"))
    process.type_text("q")
    expect process.wait_for_exit(1s) == 0
  })
}

test "watch follows an order" with scenarios {
  with_tool(() => {
    process =
      start_command("watch --start 0,2,1,0 --order 1,4,3,2,1,4,3,2,1,4,3,2", has_terminal: true)
    expect becomes_true(1s, () => screen(process).contains("given order, paused"))
    process.type_text(" ")
    expect becomes_true(10s, () => screen(process).contains("Settled after 13 moves."))
    process.type_text("q")
    expect process.wait_for_exit(1s) == 0
  })
}

test "watch exits with 130 after Ctrl-C" with scenarios {
  with_tool(() => {
    process = start_command("watch", has_terminal: true)
    expect becomes_true(1s, () => screen(process).contains("12 clocks"))
    process.type_text("\x03")
    expect process.wait_for_exit(1s) == 130
  })
}

test "watch says so if there's no terminal" with scenarios {
  with_tool(() => {
    result = run_command("watch")
    expect result.exit_code == 1 and result.stderr.starts_with("cuckoo: can't use the terminal")
  })
}

test "watch says so if its input is redirected" with scenarios {
  input = each("", "q")
  with_tool(() => {
    process = start_command("watch", piped_input: input.bytes, has_terminal: true)
    expect process.wait_for_exit(1s) == 1
    expect screen(process).trim_end()
      == "cuckoo: standard input must be a terminal (settle doesn't need one)"
  })
}

test "watch blames its input just when that's all that's wrong" with scenarios {
  (has_terminal, has_piped_output) = each((true, false), (true, true), (false, true))
  with_tool(() => {
    process = start_command(
      "watch",
      piped_input: "q".bytes,
      has_piped_output: has_piped_output,
      has_terminal: has_terminal,
    )
    expect process.wait_for_exit(1s) == 1
    message = if has_terminal { screen(process) } else { process.stderr() }
    expect message.contains("standard input must be a terminal") == not has_piped_output
    expect message.contains("there's no terminal") == has_piped_output
  })
}
