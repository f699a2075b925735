// The datebench command. It exits with 1 if a method gives a wrong answer, and with 2 for a wrong
// command line.
import cli
import io
import system
import ./calendar { Year }
import ./check { Years }

// Checks and times three ways to convert Gregorian dates to day counts and back.
type Command =
  | check(first: Year, last: Year)  // convert every date in these years with every method

Command is cli.Cli

fn years_between(first: Year, last: Year) -> Years {
  if first > last {
    fail cli.invalid("datebench", "the first year is after the last")
  }

  Years { first, last }
}

fn check_years(years: Years) {
  dates = check.check(years)
  Console.print("Checked {dates.with_commas()} dates, in the years {years.first} to {years.last}.")
  Console.print("All three methods agree, and every date comes back from its day count.")
}

fn perform(command: Command) {
  match command {
    :check(first, last) => check_years(years_between(first, last))
  }
}

fn report_error(exit_code: u8, message: Str) -> u8 {
  io.report(exit_code, "datebench: {system.unquoted_line(message)}")
}

fn main() -> u8 {
  perform(cli.read<Command>("datebench")) catch failure {
    return match failure {
      cli.Error(e) => cli.report(e)
      check.Mismatch(mismatch) => report_error(1, "{mismatch}")
    }
  }

  0
}
