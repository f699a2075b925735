// Each date's day count as an exact formula, for proofs only. Every method is proved to follow it.
import ./calendar { Date, days_in_year, is_leap }

// The day count of January 1. From January 1 of year 1, it's 719,162 days to 1970-01-01.
pub spec fn new_year_count(year: Int) -> Int {
  past = year - 1
  365 * past + past.floor_div(4) - past.floor_div(100) + past.floor_div(400) - 719_162
}

// Month 13 stands for the end of the year.
pub spec fn days_before_month(is_leap_year: Bool, month: Int) -> Int {
  if month <= 2 { return 31 * (month - 1) }
  (367 * month - 362) / 12 - if is_leap_year { 1 } else { 2 }
}

pub spec fn count_of(date: Date) -> Int {
  new_year_count(date.year) + days_before_month(is_leap(date.year), date.month) + date.day - 1
}

pub proof fn year_length(year: Int) {
  claim new_year_count(year + 1) == new_year_count(year) + days_in_year(year)
}

// No two dates share a count, so a date that has the right count is the right date.
pub proof fn counts_differ(a: Date, b: Date) {
  claim if count_of(a) == count_of(b) { a == b }

  year_length(a.year)  // a's count comes before the start of its next year.
  year_length(b.year)  // The same goes for b.
}
