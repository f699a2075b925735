// The walk for a batch of packed dates, in years that start on March 1. Every date sets out from
// the last March 1 before `start`. Dates that are near walk side by side, a year at a time, and
// each stops at its own. Otherwise they go one after another, in strides. All then walk the months.
must not panic

import hint
import ./calendar { Month, days_in_month, days_in_year, is_leap }
import ./lanes { batch_size, i32s, low_halves, u16s, u32s, u8s }
import ./packed { Converted, Counts, Dates, month_unit, year_unit }
import ./walk { NewYear }

const days_from_march_to_january = 306

// Within this many years, a packed date fits in 16 bits.
const near_years = 127

// The months that a walk can pass. It never gets past February.
const months_from_march: [Month; 11] = [3, 4, 5, 6, 7, 8, 9, 10, 11, 12, 1]

inline fn largest(row: [u32; batch_size]) -> u32 {
  var most: u32 = 0
  for k in 0..batch_size { most = max(most, row[k]) }
  most
}

pub simd fn all_to_days(dates: [Dates], start: NewYear, edit counts: [Converted]) {
  proved require counts.size == dates.size, packed.min_year <= start.year <= packed.max_year

  // This makes March month 0, and January and February 14 and 15. It wraps for an earlier date.
  origin = u32.wrap(year_unit * (start.year - 1) + 3 * month_unit)
  for i in 0..dates.size {
    offsets = u32s(k => u32.wrap(dates[i][k]) -% origin)
    furthest = largest(offsets) / year_unit
    if furthest < near_years {
      counts[i] = near_to_days(low_halves(offsets), furthest, start)
    } else {
      far_to_days(dates[i], start, edit counts[i])
    }
  }
}

inline fn near_to_days(offsets: [u16; batch_size], furthest: u32, start: NewYear) -> Converted {
  years = u8s(k => u8(offsets[k] / year_unit))
  var leap_days = [u8(0); batch_size]
  for step in 0..Int(furthest) {
    if is_leap(start.year + step) {
      for k in 0..batch_size {
        leap_days[k] = if years[k] > u8.wrap(step) { leap_days[k] +% 1 } else { leap_days[k] }
      }
    }
  }

  days_into_year = days_from_march(offsets)
  days = u16s(k => 365 * (offsets[k] / year_unit) + u16(leap_days[k]) + days_into_year[k])
  eve = i32.wrap(start.day_count - days_from_march_to_january - 1)
  i32s(k => eve +% i32(days[k]))
}

simd fn far_to_days(dates: Dates, start: NewYear, edit counts: Converted) {
  hint.no_inline()
  shifted = u32s(k => u32.wrap(dates[k] - 3 * month_unit))
  days_into_year = days_from_march(low_halves(shifted))
  for k in 0..batch_size {
    new_year = start.walk_to(packed.year_of(dates[k] - 3 * month_unit) + 1)
    counts[k] = i32.wrap(new_year.day_count - days_from_march_to_january + days_into_year[k] - 1)
  }
}

// Walks the months, and returns each date's day of the year, from 1. Only the days past a month's
// 28th are added as it goes, so that a lane can be a byte.
inline fn days_from_march(lows: [u16; batch_size]) -> [u16; batch_size] {
  slots = u8s(k => u8.wrap(lows[k] / month_unit) % 16)
  months = u8s(k => if slots[k] >= 14 { slots[k] - 4 } else { slots[k] })
  var extra_days = [u8(0); batch_size]
  for passed in 0..11 {
    extra = u8(days_in_month(0, months_from_march[passed]) - 28)
    for k in 0..batch_size {
      extra_days[k] +%= if months[k] > u8(passed) { extra } else { 0 }
    }
  }

  u16s(k => 28 * u16(months[k]) + u16(extra_days[k]) + lows[k] % month_unit)
}

pub simd fn all_to_dates(counts: [Counts], start: NewYear, edit dates: [Converted]) {
  proved require dates.size == counts.size, packed.min_year <= start.year <= packed.max_year

  // This wraps for an earlier day.
  origin = u32.wrap(start.day_count - days_from_march_to_january)
  for i in 0..counts.size {
    offsets = u32s(k => u32.wrap(counts[i][k]) -% origin)
    furthest = largest(offsets)
    if furthest < 365 * near_years {
      dates[i] = near_to_dates(low_halves(offsets), furthest, start)
    } else {
      far_to_dates(counts[i], start, edit dates[i])
    }
  }
}

inline fn near_to_dates(offsets: [u16; batch_size], furthest: u32, start: NewYear) -> Converted {
  // A shift turns an offset into 512 * the years that were passed + the days that are left.
  var shifts = [u16(0); batch_size], year = start.year, walked = days_in_year(year)
  while walked <= furthest {
    year += 1
    (passed, shift) = (u16.wrap(walked), u16.wrap(year_unit * (year - start.year) - walked))
    for k in 0..batch_size {
      shifts[k] = if offsets[k] >= passed { shift } else { shifts[k] }
    }

    walked += days_in_year(year)
  }

  parts = walk_months(u16s(k => offsets[k] +% shifts[k]))
  first_year = i32.wrap(year_unit * (start.year - 1))
  i32s(k => first_year +% i32(parts[k]))
}

simd fn far_to_dates(counts: Counts, start: NewYear, edit dates: Converted) {
  hint.no_inline()
  var days = [u16(0); batch_size]
  for k in 0..batch_size {
    later = Int(counts[k]) + days_from_march_to_january
    new_year = start.walk_to_day(later)
    dates[k] = i32.wrap(year_unit * (new_year.year - 1))
    days[k] = u16.wrap(later - new_year.day_count)
  }

  parts = walk_months(days)
  for k in 0..batch_size { dates[k] +%= i32(parts[k]) }
}

// Turns 512 * year + the days since March 1 into a packed date.
inline fn walk_months(days: [u16; batch_size]) -> [u16; batch_size] {
  days_left = u16s(k => days[k] % year_unit)
  var shifts = [u16(3 * month_unit + 1); batch_size], walked = 0
  for passed in 0..11 {
    month = months_from_march[passed]
    walked += days_in_month(0, month)
    next = if 3 <= month < 12 {
      month_unit * (month + 1)
    } else {
      year_unit + month_unit * (month % 12 + 1)
    }

    (edge, shift) = (u16.wrap(walked), u16.wrap(next + 1 - walked))
    for k in 0..batch_size {
      shifts[k] = if days_left[k] >= edge { shift } else { shifts[k] }
    }
  }

  u16s(k => days[k] +% shifts[k])
}
