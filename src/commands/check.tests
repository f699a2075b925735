// Tests of `datebench check`.
import server/scenarios { CommandResult, run_command }
import ../main { agreement, with_tool }

test "check takes negative years" with scenarios {
  with_tool(() => {
    expect run_command("check -4 -1")
      == CommandResult { stdout: "Checked 1,461 dates, in the years -4 to -1.\n" + agreement }
  })
}

test "check covers the years on both sides of the first that can be packed" with scenarios {
  with_tool(() => {
    expect run_command("check -4000002 -3999997") == CommandResult {
      stdout: "Checked 2,191 dates, in the years -4000002 to -3999997.\n" + agreement,
    }
  })
}

test "a range that makes no sense is refused" with scenarios {
  with_tool(() => {
    result = run_command(
      each("check 1 0", "check 1", "check x 1", "check -2147483649 0", "check 0 2147483648")
    )
    expect result.exit_code == 2 and result.stdout == ""
  })
}
