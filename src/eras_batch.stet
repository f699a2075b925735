// The eras method for a batch of packed dates, in years that start on March 1.
must not panic

import ./lanes { high_half, i32s, low_halves, u16s, u32s }
import ./march
import ./packed { Converted, Counts, Dates, month_unit, year_unit }

inline fn to_days(dates: Dates) -> Converted {
  shifted = march.shifted(dates)
  years = u32s(k => shifted[k] / year_unit)
  highs = u16s(k => u16(shifted[k] >> 16))
  (lows, low_years) = (low_halves(shifted), low_halves(years))

  // A lag is how far a date is behind where its year would start if every fourth were a leap year.
  lags = u16s(k => dropped_leap_days(highs[k], low_years[k]) -% day_of_year(lows[k]))
  i32s(k => i32.wrap(365 * years[k] + years[k] / 4 -% u32(lags[k]) -% march.epoch_day))
}

// How many centuries have ended with no leap day, given year / 128 and the year's low half.
inline fn dropped_leap_days(high: u16, low_year: u16) -> u16 {
  era = high_half(high, 20_971)                     // This is year / 400, or one less.
  century = high_half(low_year -% 400 *% era, 656)  // This divides by 100.
  3 * era + century - century / 4
}

// Takes a shifted date's low half. The months' starts lie on a line that rises by 979 / 32 days a
// month, and there are 122 days in the four months that are skipped before January.
inline fn day_of_year(low: u16) -> u16 {
  month = low / month_unit % 16
  line = 979 * month + 15
  (if month >= 14 { line - 32 * 122 } else { line }) / 32 + low % month_unit
}

// Days count from 1 here, and so do months, from March.
inline fn date_in_century(day: u16) -> u16 {
  // Without the leap days, every year has 365. The factor is 2^24 / 365, rounded down.
  year = high_half(day - day / 1461, 45_964) >> 8
  day_in_year = day -% 365 * year -% year / 4
  month = high_half(day_in_year +% 30, 2142)  // The factor is about 2^16 / 30.6.

  // A packed month has room for 45 / 32 more days than a real one. The packed year also has three
  // months' room before March, and four more between December and the next January.
  skipped: u16 = if day_in_year > 306 { 32 * 7 * month_unit - 29 } else { 32 * 3 * month_unit - 29 }
  year_unit *% year +% day_in_year +% (45 * month + skipped) / 32
}

pub simd fn all_to_days(dates: [Dates], edit counts: [Converted]) {
  require counts.size == dates.size

  for i in 0..dates.size { counts[i] = to_days(dates[i]) }
}

pub simd fn all_to_dates(counts: [Counts], edit dates: [Converted]) {
  require dates.size == counts.size

  march.all_to_dates(counts, edit dates, date_in_century)
}
