// The proleptic Gregorian calendar: which dates exist, and which one comes next.
// Years are astronomical, so year 0 is 1 BC and year -1 is 2 BC.

pub const min_year = -2_147_483_648
pub const max_year = 2_147_483_647

pub type Year = Int where min_year <= it <= max_year
pub type Month = Int where 1 <= it <= 12
pub type Day = Int where 1 <= it <= 31

pub data Years { first: Year, last: Year } where first <= last

// Day counts start from 1970-01-01, which is day 0. These are the first and last dates' counts.
pub const epoch_year = 1970
pub const min_day_count = -784_353_015_833
pub const max_day_count = 784_351_576_776

pub type DayCount = Int where min_day_count <= it <= max_day_count

// The calendar repeats every 400 years, which is an era.
pub const days_in_era = 146_097

// The rule is a claim and not a `where`, so that no method is timed with a test of its own answer.
pub type Date { pub readonly year: Year, pub readonly month: Month, pub readonly day: Day }
  claim @day <= days_in_month(@year, @month)

pub fn Date.new(year: Year, month: Month, day: Day) -> Date {
  proved require day <= days_in_month(year, month)

  Date { year, month, day }
}

pub Date is Shown {
  fn text(self) -> Text { date_text(@year, @month, @day) }
}

// The date needn't exist.
pub fn date_text(year: Year, month: Int, day: Int) -> Text {
  sign = if year < 0 { "-" } else { "" }
  "{sign}{year.abs().zero_pad(4)}-{month.zero_pad(2)}-{day.zero_pad(2)}"
}

pub fn is_leap(year: Int) -> Bool { year % 4 == 0 and (year % 100 != 0 or year % 400 == 0) }

pub fn days_in_year(year: Int) -> Int {
  if is_leap(year) { 366 } else { 365 }
}

pub fn days_in_month(year: Int, month: Month) -> Day {
  match month {
    2 => if is_leap(year) { 29 } else { 28 }
    4 | 6 | 9 | 11 => 30
    else => 31
  }
}
