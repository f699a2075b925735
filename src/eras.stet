// Converts by arithmetic on 400-year eras, with no loops and no tables. The formulas are from Neri
// and Schneider, "Euclidean affine functions and their application to calendar algorithms" (2022).
//
// Years here start on March 1, which puts a leap day at the end of its year, century and era. So
// months run from 3 to 14. Years are counted from an era before min_year, so that nothing is
// negative and each division is a plain multiply and shift.
must not panic

import ./calendar { Date, DayCount, days_in_era, is_leap }
import ./counting { count_of, new_year_count, year_length }
import ./walk

const eras_before_zero = 5_368_710
const years_before_zero = 400 * eras_before_zero

// From March 1 of year 0, it's 719,468 days to 1970-01-01.
const days_before_epoch = days_in_era * eras_before_zero + 719_468

const days_in_four_years = 1461
const days_from_march_to_january = 306

pub fn to_days(date: Date) -> Int {
  claim same as walk.to_days
  claim result == count_of(date)

  is_early = Int(date.month <= 2)
  year = u64(date.year + years_before_zero - is_early)
  month = u32(date.month + 12 * is_early)

  century = year / 100
  era = century / 4
  days_before_year = days_in_four_years * year / 4 - century + era

  // From March on, the months' starts lie on a line that rises by 979 / 32 days a month.
  days_before_month = (979 * month - 2919) / 32
  Int(days_before_year) + days_before_month + date.day - 1 - days_before_epoch
}

pub fn to_date(day_count: DayCount) -> Date {
  claim count_of(result) == day_count

  (year, day_of_year) = year_and_day(day_count)
  proof year_length(year)

  // This is the months' line again, inverted, with 16 bits of fraction.
  months = 2141 * day_of_year + 197_913
  is_early = Int(day_of_year >= days_from_march_to_january)
  Date(year + is_early, Int(months / 65_536) - 12 * is_early, months % 65_536 / 2141 + 1)
}

// Returns the year of the latest March 1, and how many days ago that was.
inline fn year_and_day(day_count: DayCount) -> (Int, u32) {
  claim new_year_count(result.0 + 1) - days_from_march_to_january + result.1 == day_count
  claim result.1 < 365 or (result.1 == 365 and is_leap(result.0 + 1))

  // In quarters of a day, every century is as long as an era is in days, and every year is as long
  // as four years are.
  quarters = 4 * u64(day_count + days_before_epoch) + 3
  century = quarters / days_in_era
  quarters_in_century = u32(quarters % days_in_era) | 3
  year_of_century = quarters_in_century / days_in_four_years
  day_of_year = quarters_in_century % days_in_four_years / 4
  (100 * Int(century) + year_of_century - years_before_zero, day_of_year)
}
