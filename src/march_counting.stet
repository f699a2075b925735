// Day counts in years that start on March 1, as exact formulas, for the batch methods' proofs.
import ./counting { new_year_count, year_length }
import ./packed { count_of_packed, is_date, month_unit, stands_for, year_unit }

// The day count of March 1.
pub spec fn march_count(year: Int) -> Int { new_year_count(year + 1) - 306 }

// The days from March 1 to a month. March is month 0, and January and February are 14 and 15.
pub spec fn month_start(month: Int) -> Int {
  (153 * (if month >= 14 { month - 4 } else { month }) + 2) / 5
}

// The days since March 1, given the low nine bits of a date that's been shifted back three months.
pub spec fn days_since_march(low: Int) -> Int {
  month_start(low / month_unit) + low % month_unit - 1
}

pub spec fn is_month_and_day(low: Int) -> Bool {
  low / month_unit is not 10..=13 and low % month_unit >= 1
}

pub proof fn count_from_march(date: i32) {
  require is_date(date)

  spec year = (Int(date) - 3 * month_unit).floor_div(year_unit)
  spec low = (Int(date) - 3 * month_unit).floor_mod(year_unit)
  claim is_month_and_day(low)
  claim count_of_packed(date) == march_count(year) + days_since_march(low)

  year_length(packed.year_of(date))
}

// The packed date that's this many days after March 1 of year 0.
pub spec fn date_after_march(days: Int) -> Int {
  month = (5 * days + 2) / 153
  month_unit * (month + if month >= 10 { 7 } else { 3 }) + days - (153 * month + 2) / 5 + 1
}

pub proof fn date_from_march(date: i32, year: Int, days: Int) {
  require 0 <= days < march_count(year + 1) - march_count(year)
  require date == year_unit * year + date_after_march(days)
  claim stands_for(date, march_count(year) + days)

  year_length(packed.year_of(date))
}

// The packed date that's this many days after a century's first, with a year from 0 to 100.
pub spec fn date_after_century(days: Int) -> Int {
  year_unit * ((4 * days + 3) / 1461) + date_after_march((4 * days + 3) % 1461 / 4)
}

pub proof fn date_from_century(date: i32, century: Int, days: Int) {
  require 0 <= days < march_count(100 * century + 100) - march_count(100 * century)
  require date == 100 * year_unit * century + date_after_century(days)
  claim stands_for(date, march_count(100 * century) + days)

  spec year = (4 * days + 3) / 1461
  prove march_count(100 * century + year) == march_count(100 * century) + 365 * year + year / 4
  date_from_march(date, 100 * century + year, (4 * days + 3) % 1461 / 4)
}
