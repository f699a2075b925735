// The dates that `--spreadsheet` covers, and the messages that say so. The option's help, which has
// to be a comment in command_line.stet, names them too.
import ./calendar { Date }
import ./eras

// Excel has 1 for 1900-01-01, but then counts a 1900-02-29. So it's only from the March after that
// its numbers are the days since this one.
pub const zero = eras.to_days(Date(1899, 12, 30))

// It covers from the start of this month to the end of the last year.
const first_year = 1900
const first_month = 3
const last_year = 9999

// This goes by the year and the month, so that it also places a date that doesn't exist.
pub fn covers(year: Int, month: Int) -> Bool {
  (year, month) >= (first_year, first_month) and year <= last_year
}

const first_date = Date(first_year, first_month, 1)
const last_date = Date(last_year, 12, 31)

pub const dates_message = "--spreadsheet covers {first_date} to {last_date}, "
  + "which are {eras.to_days(first_date) - zero} to {eras.to_days(last_date) - zero}"

// The first year is only partly covered.
pub const years_message =
  "with --spreadsheet, the years have to be from {first_year + 1} to {last_year}"
