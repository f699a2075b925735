// What the command line may say, and what its years and options mean.
import cli
import ./calendar { Year, Years }
import ./counting { count_of }
import ./eras
import ./notation
import ./numbering { Numbering }
import ./samples { Range }

// Checks and times three ways to convert Gregorian dates to day counts and back.
pub type Command =
  // convert every date in these years with every method
  | check(first: Year, last: Year)
  // check these years, time the methods, and save the times
  | run(first: Year, last: Year, RunOptions)
  // compare two builds' reports
  | compare(earlier: cli.File, later: cli.File)
  // read dates or day counts from standard input, and print both
  | convert(NumberingOptions)
  // judge your code's answers, from standard input
  | verify(first: Year?, last: Year?, NumberingOptions)

pub data RunOptions {
  save: cli.File,             // the report to add this run to. Keep one for each build
  only: Range?,               // time just this range
  time: TimePerCase = 500ms,  // how long to time each method, in each row of both tables
}

pub data NumberingOptions {
  day_zero: Text?,    // the date that is day 0 (1970-01-01 by default)
  spreadsheet: Bool,  // use a spreadsheet's day numbers, from 1900-03-01 to 9999-12-31
}

Command is cli.Cli
RunOptions is cli.Cli { only as "--only" }
NumberingOptions is cli.Cli { day_zero as "--day-zero DATE" }

// A shorter time names winners that a full run doesn't. A `where` can't put a constant in its
// message, so the minimum is spelled out here and in read_command.
type TimePerCase = Duration where it >= 1ms, "has to be at least 1ms"

// A negative time, or one such as 500ns, isn't read as a Duration, so TimePerCase never sees it. It
// gets a message of its own, since the library's wouldn't name the minimum.
pub fn read_command() -> Command {
  cli.read<Command>("datebench") catch e {
    if e.reason is not :bad_duration { fail e }
    fail cli.invalid(
      "datebench",
      "--time has to be a length of time of at least 1ms, such as 250ms, 30s or 1h30m",
    )
  }
}

pub fn years_between(first: Year, last: Year) -> Years {
  if first > last {
    fail cli.invalid("datebench", "the first year is after the last")
  }

  Years { first, last }
}

pub fn optional_years(first: Year?, last: Year?) -> Years? {
  match (first, last) {
    (some(from), some(to)) => years_between(from, to)
    (none, none) => none
    else => fail cli.invalid("datebench", "give both the first year and the last, or neither")
  }
}

pub fn NumberingOptions.numbering(self) -> Numbering {
  claim if succeeds {
    match result {
      :spreadsheet => @spreadsheet and @day_zero is none
      :from(zero) => {
        not @spreadsheet
          and zero
            == if @day_zero is some(text) { count_of(notation.parse_real_date(text)) } else { 0 }
      }
    }
  }

  text = @day_zero else return if @spreadsheet { :spreadsheet } else { :from(0) }
  if @spreadsheet {
    fail cli.invalid("datebench", "give --spreadsheet or --day-zero, but not both")
  }

  date = notation.parse_real_date(text) catch _ {
    fail cli.invalid("datebench", "--day-zero has to be a real date within the limits")
  }

  :from(eras.to_days(date))
}
