// The tests that span commands, and the helpers that the commands' tests share. Each command's own
// tests are in commands/, under its name.
import server/scenarios { CommandResult, read_file, run_command, write_file }
import ./asking { Ask }
import ./calendar { DayCount }
import ./eras
import ./faults { FaultyMethods, wrong_count }
import ./methods { Method }
import ./commands/sample_reports { earlier_report }

// Runs a test on a simulated machine, where `run_command` runs the real main.
pub fn with_tool(scene: fn()) { scenarios.run(main, autostart: false, scene) }

// What `check` and `run` print once the check has passed.
pub const agreement = "All three methods agree, and every date comes back from its day count.\n"

// What `convert` and `verify` say of a date or a count that a spreadsheet lacks.
pub const not_covered = "--spreadsheet covers 1900-03-01 to 9999-12-31, which are 61 to 2958465"

pub const mark = "\u{feff}"  // A byte-order mark.

test "after a wrong answer it exits with 1, and times and saves nothing" with scenarios {
  method = each(Method.all)
  with Ask = FaultyMethods { faults: [wrong_count(method, 59)] } {
    with_tool(() => {
      write_file("a.json", earlier_report)
      command =
        each("check 1969 1971", "run 1969 1971 --save a.json", "run 1970 1970 --save b.json")
      expect run_command(command) == CommandResult {
        exit_code: 1,
        stderr: "datebench: 1970-03-01 is day 59, but the {method.name} method turned that date "
          + "into day 60, and that day into 1970-03-01\n",
      }

      expect read_file("a.json") == earlier_report and read_file("b.json") is none
    })
  }
}

test "a byte-order mark at the very start is ignored" with scenarios {
  with_tool(() => {
    start = mark + each("", " \t", "\n", "\r\n")
    expect run_command("convert", input: start + "19782")
      == CommandResult { stdout: "2024-02-29 19782\n" }
    expect run_command("verify", input: start + "2024-02-29, 19782")
      == CommandResult { stdout: "Answers: 1. Wrong: 0.\n" }
    expect run_command("verify", input: start) == CommandResult {
      exit_code: 2,
      stderr: "datebench: there are no answers on standard input\n",
    }
  })
}

test "--spreadsheet is refused with any day zero" with scenarios {
  with_tool(() => {
    (command, line) = each(("convert", "45351\n"), ("verify", "2024-02-29,45351\n"))
    date = each("1970-01-01", "1899-12-30", "1900-02-29", "''")
    result = run_command("{command} --spreadsheet --day-zero {date}", input: line)
    expect result.exit_code == 2 and result.stdout == "" and result.stderr.contains("not both")
  })
}

test "verify accepts what convert prints" (zero: DayCount, day: DayCount) with scenarios {
  with_tool(() => {
    option = "--day-zero {eras.to_date(zero)}"
    converted = run_command("convert {option}", input: "{day - zero}\n{eras.to_date(day)}\n")
    expect run_command("verify {option}", input: converted.stdout)
      == CommandResult { stdout: "Answers: 2. Wrong: 0.\n" }
  })
}
