// Converts by looking up where each year starts in its 400-year era, and where each month starts in
// its year. The tables are worked out when the program is built, and take under 3 KB.
must not panic

import ./calendar { Date, DayCount, Month, days_in_era, days_in_month, days_in_year, is_leap }
import ./counting { count_of, days_before_month, new_year_count, year_length }
import ./walk

// Eras are counted from one before min_year, so that no division has to deal with a sign.
const eras_before_zero = 5_368_710
const years_before_zero = 400 * eras_before_zero

// From January 1 of year 0, it's 719,528 days to 1970-01-01.
const days_before_epoch = days_in_era * eras_before_zero + 719_528

// The day of the era on which each of its years starts, and then the era's length.
const year_starts: [u32; 401] = make_year_starts()

type Row = Int where 0 <= it <= 1  // 0 for a common year, and 1 for a leap year

// These have a row for each kind of year. Days of the year count from 0.
const month_starts: [[u16; 12]; 2] = [make_month_starts(2023), make_month_starts(2024)]
const month_of_day: [[u8; 366]; 2] = [make_month_of_day(0), make_month_of_day(1)]

fn make_year_starts() -> [u32; 401] {
  var starts = [u32(0); 401]
  for year in 0..400 { starts[year + 1] = starts[year] + u32(days_in_year(year)) }
  starts
}

fn make_month_starts(year: Int) -> [u16; 12] {
  var starts = [u16(0); 12]
  for month in 1..12 {
    starts[month] = starts[month - 1] + u16(days_in_month(year, month))
  }

  starts
}

fn make_month_of_day(row: Row) -> [u8; 366] {
  var months = [u8(0); 366]
  for index, start in month_starts[row] { months[start..].fill(u8(index + 1)) }
  months
}

inline fn year_start(year_of_era: Int) -> Int {
  proved require 0 <= year_of_era <= 400
  claim result == new_year_count(year_of_era) - new_year_count(0)

  year_starts[year_of_era]
}

inline fn year_at(day_of_era: u32) -> Int {
  proved require day_of_era < days_in_era
  claim 0 <= result < 400
  claim new_year_count(result) <= new_year_count(0) + day_of_era < new_year_count(result + 1)

  // No year is longer than 366 days, and in 400 years this guess falls behind by less than one.
  guess = Int(day_of_era / 366)
  guess + Int(day_of_era >= year_start(guess + 1))
}

inline fn row_for_year(year_of_era: Int) -> Row {
  proved require 0 <= year_of_era < 400
  claim (result == 1) == is_leap(year_of_era)

  year_start(year_of_era + 1) - year_start(year_of_era) - 365
}

inline fn month_start(row: Row, month: Month) -> Int {
  claim result == days_before_month(row == 1, month)

  month_starts[row][month - 1]
}

inline fn month_at(row: Row, day_of_year: Int) -> Month {
  proved require 0 <= day_of_year < 365 + row
  claim days_before_month(row == 1, result) <= day_of_year < days_before_month(row == 1, result + 1)

  month_of_day[row][day_of_year]
}

// Every era is like the one that starts in year 0.
proof fn eras_repeat(era: Int, year_of_era: Int) {
  spec year = 400 * era + year_of_era - years_before_zero
  claim new_year_count(year) == new_year_count(year_of_era) + days_in_era * (era - eras_before_zero)
}

pub fn to_days(date: Date) -> Int {
  claim same as walk.to_days
  claim result == count_of(date)

  year = u64(date.year + years_before_zero)
  (era, year_of_era) = (Int(year / 400), Int(year % 400))
  day_of_year = month_start(row_for_year(year_of_era), date.month) + date.day - 1
  era * days_in_era + year_start(year_of_era) + day_of_year - days_before_epoch
}

pub fn to_date(day_count: DayCount) -> Date {
  claim count_of(result) == day_count

  days = u64(day_count + days_before_epoch)
  (era, day_of_era) = (Int(days / days_in_era), u32(days % days_in_era))
  year_of_era = year_at(day_of_era)
  proof eras_repeat(era, year_of_era)

  row = row_for_year(year_of_era)
  day_of_year = Int(day_of_era) - year_start(year_of_era)
  month = month_at(row, day_of_year)
  day = day_of_year - month_start(row, month) + 1
  Date(400 * era + year_of_era - years_before_zero, month, day)
}
