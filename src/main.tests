// These tests run the real main on a simulated machine.
import server/scenarios { CommandResult, run_command }

fn with_tool(scene: fn()) { scenarios.run(main, autostart: false, scene) }

const agreement = "All three methods agree, and every date comes back from its day count.\n"

test "check takes negative years" with scenarios {
  with_tool(() => {
    expect run_command("check -4 -1")
      == CommandResult { stdout: "Checked 1,461 dates, in the years -4 to -1.\n" + agreement }
  })
}

test "a range that makes no sense is refused" with scenarios {
  with_tool(() => {
    result = run_command(
      each("check 1 0", "check 1", "check x 1", "check -2147483649 0", "check 0 2147483648")
    )
    expect result.exit_code == 2 and result.stdout == ""
  })
}

// The simulated clock stands still, so every time is 0. test/run.sh sees real ones.
test "run checks, and then times" with scenarios {
  with_tool(() => {
    timings = """
      Time per date:
      range  years         conversion       walk  spread   tables  spread     eras  spread  winner
      small  1970 to 2069  date to days  0.00 ns    0.0%  0.00 ns    0.0%  0.00 ns    0.0%  unclear
      small  1970 to 2069  days to date  0.00 ns    0.0%  0.00 ns    0.0%  0.00 ns    0.0%  unclear
      """
    expect run_command("run 0 0 --only small") == CommandResult {
      stdout: "Checked 366 dates, in the years 0 to 0.\n{agreement}\n{timings}\n",
    }
  })
}

test "run refuses options that make no sense" with scenarios {
  with_tool(() => {
    result = run_command(each("run 1 0", "run 0 0 --time 0s", "run 0 0 --only huge"))
    expect result.exit_code == 2 and result.stdout == ""
  })
}
