// Tests of `datebench convert`.
import server/scenarios { CommandResult, run_command }
import ../main { mark, not_covered, with_tool }

test "convert prints each date with its count" with scenarios {
  with_tool(() => {
    lines = "2024-02-29\n-1\r\n\n  -0044-03-15\t\n+010000-01-01\n-719469\n+0\n"
      + "-2147483648-01-01\n784351576776"
    expect run_command("convert", input: lines) == CommandResult {
      stdout: """
        2024-02-29 19782
        1969-12-31 -1
        -0044-03-15 -735525
        10000-01-01 2932897
        0000-02-29 -719469
        1970-01-01 0
        -2147483648-01-01 -784353015833
        2147483647-12-31 784351576776

        """,
    }

    expect run_command("convert", input: " \r\n") == CommandResult {}
  })
}

test "convert counts from another day zero, and prints what came before a bad line" with scenarios {
  with_tool(() => {
    lines = "2000-01-01\n0\n2299161\n\n1900-02-29\n1\n"
    expect run_command("convert --day-zero -4713-11-24", input: lines) == CommandResult {
      exit_code: 2,
      stdout: "2000-01-01 2451545\n-4713-11-24 0\n1582-10-15 2299161\n",
      stderr: "datebench: line 5: no such date\n",
    }
  })
}

test "a line may have any number of blanks around it, and a year any number of zeros"
    with scenarios {
  with_tool(() => {
    padding = " \t".repeat(each(1, 40_000))
    line = "{padding}-{"0".repeat(each(18, 19, 20, 21, 22, 70_000))}2000000000-01-01{padding}\r\n"
    expect run_command("convert", input: line + "0".repeat(20))
      == CommandResult { stdout: "-2000000000-01-01 -730485719528\n1970-01-01 0\n" }
  })
}

test "an unreadable line stops convert" with scenarios {
  with_tool(() => {
    bad: Text = each("x", "1 2", "1970-01-01 0", "1\r2", "\r1", "0".repeat(99), "1".repeat(99))
    expect run_command("convert", input: "\n".repeat(1233) + "{bad}\n0\n")
      == CommandResult { exit_code: 2, stderr: "datebench: line 1234: it can't be read\n" }
  })
}

test "convert reads a count of 20 digits, and stops if it's beyond the limits" with scenarios {
  with_tool(() => {
    lines = "-00000000000000000001\n18446744073709551616\n0\n"
    expect run_command("convert", input: lines) == CommandResult {
      exit_code: 2,
      stdout: "1969-12-31 -1\n",
      stderr: "datebench: line 2: the year has to be from -2147483648 to 2147483647\n",
    }
  })
}

test "a day zero that isn't a real date within the limits is refused" with scenarios {
  with_tool(() => {
    date = each("1900-02-29", "2024-13-01", "2147483648-01-01", "970-01-01", "0", "''")
    result = run_command("convert --day-zero {date}", input: "0\n")
    expect result.exit_code == 2 and result.stdout == "" and result.stderr.contains("--day-zero")
  })
}

test "convert prints a spreadsheet's numbers" with scenarios {
  with_tool(() => {
    lines = "2024-02-29\n25569\n1904-01-01\n36526\n2100-02-28\n2100-03-01\n2958465\n"
    expect run_command("convert --spreadsheet", input: lines) == CommandResult {
      stdout: """
        2024-02-29 45351
        1970-01-01 25569
        1904-01-01 1462
        2000-01-01 36526
        2100-02-28 73109
        2100-03-01 73110
        9999-12-31 2958465

        """,
    }
  })
}

test "convert prints what came before a number that a spreadsheet lacks" with scenarios {
  with_tool(() => {
    lines = "{mark}45292\r\n9999-12-31\r\n2958466\r\n45293\r\n"
    expect run_command("convert --spreadsheet", input: lines) == CommandResult {
      exit_code: 2,
      stdout: "2024-01-01 45292\n9999-12-31 2958465\n",
      stderr: "datebench: line 3: {not_covered}\n",
    }
  })
}

test "convert starts at a spreadsheet's 61, and stops at its false leap day" with scenarios {
  with_tool(() => {
    expect run_command("convert --spreadsheet", input: "61\n1900-03-01\n60\n62\n")
      == CommandResult {
        exit_code: 2,
        stdout: "1900-03-01 61\n1900-03-01 61\n",
        stderr: "datebench: line 3: {not_covered}\n",
      }
  })
}
