// These tests run the real main on a simulated machine.
import server/scenarios { CommandResult, run_command }

fn with_tool(scene: fn()) { scenarios.run(main, autostart: false, scene) }

const agreement = "All three methods agree, and every date comes back from its day count.\n"

test "check takes negative years" with scenarios {
  with_tool(() => {
    expect run_command("check -4 -1")
      == CommandResult { stdout: "Checked 1,461 dates, in the years -4 to -1.\n" + agreement }
  })
}

test "a range that makes no sense is refused" with scenarios {
  with_tool(() => {
    result = run_command(
      each("check 1 0", "check 1", "check x 1", "check -2147483649 0", "check 0 2147483648")
    )
    expect result.exit_code == 2 and result.stdout == ""
  })
}
