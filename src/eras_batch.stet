// The eras method for a batch of packed dates, in years that start on March 1.
must not panic

import ./lanes { batch_size, high_half, i32s, low_halves, u16s, u32s }
import ./march
import ./march_counting { date_after_century, date_after_march, days_since_march, is_month_and_day }
import ./packed {
  Converted, Counts, Dates, are_counts_of, are_dates_of, count_of_packed, is_date, month_unit,
  year_unit,
}

inline fn to_days(dates: Dates) -> Converted {
  claim are_counts_of(dates, result)

  shifted = march.shifted(dates)
  years = u32s(k => shifted[k] / year_unit)
  highs = u16s(k => u16(shifted[k] >> 16))
  (lows, low_years) = (low_halves(shifted), low_halves(years))

  // A lag is how far a date is behind where its year would start if every fourth were a leap year.
  // Years are counted from so far back that it's never negative.
  lags = u16s(k => dropped_leap_days(highs[k], low_years[k]) - day_of_year(lows[k]))
  counts = i32s(k => i32.wrap(365 * years[k] + years[k] / 4 - u32(lags[k]) -% march.epoch_day))
  prove every k in 0..batch_size {
    if is_date(dates[k]) { counts[k] == count_of_packed(dates[k]) }
  } by {
    march.count_from_shifted(dates[k])
    lags_are_right(shifted[k], lags[k], counts[k])
  }

  counts
}

proof fn lags_are_right(date: u32, lag: u16, count: i32) {
  spec year = date / year_unit

  require march.is_shifted(date)
  require lag == dropped_leap_days(u16(date >> 16), u16.wrap(year)) -% day_of_year(u16.wrap(date))
  require count == i32.wrap(365 * year + year / 4 -% u32(lag) -% march.epoch_day)

  claim if is_month_and_day(date % year_unit) { count == march.day_number(date) - march.epoch_day }

  prove dropped_leap_days(u16(date >> 16), u16.wrap(year)) == year / 100 - year / 400
}

// How many centuries have ended with no leap day, given year / 128 and the year's low half.
inline fn dropped_leap_days(high: u16, low_year: u16) -> u16 {
  era = high_half(high, 20_971)                     // This is year / 400, or one less.
  century = high_half(low_year -% 400 *% era, 656)  // This divides by 100.
  3 * era + century - century / 4
}

// Takes a shifted date's low half. The months' starts lie on a line that rises by 979 / 32 days a
// month, and there are 122 days in the four months that are skipped before January.
inline fn day_of_year(low: u16) -> u16 {
  claim result == days_since_march(low % year_unit) + 1 <= 400
    or not is_month_and_day(low % year_unit)

  month = low / month_unit % 16
  line = 979 * month + 15
  (if month >= 14 { line - 32 * 122 } else { line }) / 32 + low % month_unit
}

// Days count from 1 here, and so do months, from March.
inline fn date_in_century(day: u16) -> u16 {
  claim if 1 <= day <= 36_525 { result == date_after_century(day - 1) }

  // Without the leap days, every year has 365. The factor is 2^24 / 365, rounded down.
  year = high_half(day - day / 1461, 45_964) >> 8
  day_in_year = day - 365 * year - year / 4
  prove if 1 <= day <= 36_525 { year == (4 * Int(day) - 1) / 1461 }
  year_unit *% year +% month_and_day(day_in_year)
}

inline fn month_and_day(day: u16) -> u16 {
  claim if 1 <= day <= 366 { result == date_after_march(day - 1) }

  month = high_half(day + 30, 2142)  // The factor is about 2^16 / 30.6.

  // A packed month has room for 45 / 32 more days than a real one. The packed year also has three
  // months' room before March, and four more between December and the next January.
  skipped: u16 = if day > 306 { 32 * 7 * month_unit - 29 } else { 32 * 3 * month_unit - 29 }
  day + (45 * month + skipped) / 32
}

pub simd fn all_to_days(dates: [Dates], edit counts: [Converted]) {
  require counts.size == dates.size
  claim every i in 0..dates.size { are_counts_of(dates[i], counts[i]) }

  for i in 0..dates.size { counts[i] = to_days(dates[i]) }
}

pub simd fn all_to_dates(counts: [Counts], edit dates: [Converted]) {
  require dates.size == counts.size
  claim every i in 0..counts.size { are_dates_of(counts[i], dates[i]) }

  march.all_to_dates(counts, edit dates, date_in_century)
}
