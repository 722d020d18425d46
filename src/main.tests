// These tests, and those of each command, run the real main on a simulated machine.
import server/scenarios { CommandResult, run_command }

pub fn with_tool(scene: fn()) { scenarios.run(main, autostart: false, scene) }

pub fn refusal(message: Str) -> CommandResult {
  CommandResult { exit_code: 2, stderr: "cuckoo: {message} (see --help)\n" }
}

test "the help covers trace, the replay, the start and the order" with scenarios {
  with_tool(() => {
    commands = run_command("--help").stdout
    expect commands.contains("\n  trace ") and commands.contains("replay")
    for command in ["watch", "settle", "trace"] {
      help = run_command("{command} --help").stdout
      expect ["--start LIST", "--order LIST", "12 by default"].all(words => help.contains(words))
    }
  })
}

test "an option that's given twice is refused, even in another spelling" with scenarios {
  with_tool(() => {
    expect run_command("trace --start 0,2,0 --order 3 --order 2 --seed 1")
      == refusal("--order was given twice")
    expect run_command("settle -n 4 --clocks 4 --seed 1") == refusal("--clocks was given twice")
  })
}

// The options come from the help, so this covers any that are added later.
test "every command refuses any option twice, in any spelling, by its long name" with scenarios {
  command = each("watch", "settle", "trace", "check")
  with_tool(() => {
    help = run_command("{command} --help").stdout
    options = help.lines().filter(line => line.starts_with("  -") and not line.contains("--help"))
    expect options.size >= 2
    for line in options {
      names = line.words()
        .filter(word => word.starts_with("-"))
        .first_items(if line.starts_with("  --") { 1 } else { 2 })
        .map(name => copy name.trim_suffix(","))
      long = names[names.size - 1]
      value = if long == "--scheduler" { "rounds" } else { "3" }
      for first in names {
        for second in names.map(name => "{name} {value}") + ["{long}={value}", "{long} 0"] {
          expect run_command("{command} {first} {value} {second}")
            == refusal("{long} was given twice")
        }
      }
    }
  })
}
