// The walk for a batch of packed dates, in years that start on March 1. Every date sets out from
// the last March 1 before `start`. Dates that are near walk side by side, a year at a time, and
// each stops at its own. Otherwise they go one after another, in strides. All then walk the months.
must not panic

import ./calendar { Month, days_in_month, days_in_year, is_leap }
import ./lanes { batch_size, i32s, low_halves, u16s, u32s, u8s }
import ./packed { Converted, Counts, Dates, month_unit, year_unit }
import ./walk { NewYear }

const days_from_march_to_january = 306

// Within this many years, a packed date fits in 16 bits.
const near_years = 127

// The months that a walk can pass. It never gets past February.
const months_from_march: [Month; 11] = [3, 4, 5, 6, 7, 8, 9, 10, 11, 12, 1]

inline fn largest(row: [u32; batch_size]) -> u32 {
  var most: u32 = 0
  for k in 0..batch_size { most = max(most, row[k]) }
  most
}

pub inline fn to_days(dates: Dates, start: NewYear) -> Converted {
  proved require packed.min_year <= start.year <= packed.max_year

  // This makes March month 0, and January and February 14 and 15. It wraps for an earlier date.
  origin = u32.wrap(year_unit * (start.year - 1) + 3 * month_unit)
  offsets = u32s(k => u32.wrap(dates[k]) -% origin)
  lows = low_halves(offsets)
  days_into_year = days_from_march(lows)
  furthest = largest(offsets) / year_unit
  if furthest >= near_years {
    marches = far_marches(dates, start)
    return i32s(k => marches[k] +% i32(days_into_year[k]) -% 1)
  }

  years = u8s(k => u8(lows[k] / year_unit))
  var leap_days = [u8(0); batch_size]
  for step in 0..Int(furthest) {
    if is_leap(start.year + step) {
      for k in 0..batch_size {
        leap_days[k] +%= if years[k] > u8(step) { 1 } else { 0 }
      }
    }
  }

  days = u16s(k => 365 * (lows[k] / year_unit) + u16(leap_days[k]) + days_into_year[k])
  eve = i32.wrap(start.day_count - days_from_march_to_january - 1)
  i32s(k => eve +% i32(days[k]))
}

// Returns the day count of the latest March 1, for each date.
fn far_marches(dates: Dates, start: NewYear) -> Converted {
  i32s(k => {
    next_year = packed.year_of(dates[k] - 3 * month_unit) + 1
    i32.wrap(start.walk_to(next_year).day_count - days_from_march_to_january)
  })
}

// Walks the months, and returns each date's day of the year, from 1. Only the days past a month's
// 28th are added as it goes, so that a lane can be a byte.
inline fn days_from_march(lows: [u16; batch_size]) -> [u16; batch_size] {
  slots = u8s(k => u8.wrap(lows[k] / month_unit) % 16)
  months = u8s(k => if slots[k] >= 14 { slots[k] - 4 } else { slots[k] })
  var extra_days = [u8(0); batch_size]
  for passed in 0..11 {
    extra = u8(days_in_month(0, months_from_march[passed]) - 28)
    for k in 0..batch_size {
      extra_days[k] +%= if months[k] > u8(passed) { extra } else { 0 }
    }
  }

  u16s(k => 28 * u16(months[k]) + u16(extra_days[k]) + lows[k] % month_unit)
}

pub inline fn to_dates(counts: Counts, start: NewYear) -> Converted {
  proved require packed.min_year <= start.year <= packed.max_year

  // This wraps for an earlier day.
  origin = u32.wrap(start.day_count - days_from_march_to_january)
  offsets = u32s(k => u32.wrap(counts[k]) -% origin)
  furthest = largest(offsets)
  if furthest >= 365 * near_years {
    far = far_years(counts, start)
    parts = walk_months(u16s(k => u16.wrap(far[k]) % year_unit))
    return i32s(k => (far[k] & -year_unit) +% i32(parts[k]))
  }

  // A shift turns an offset into 512 * the years that were passed + the days that are left.
  lows = low_halves(offsets)
  var shifts = [u16(0); batch_size], year = start.year, walked = days_in_year(year)
  while walked <= furthest {
    year += 1
    (passed, shift) = (u16.wrap(walked), u16.wrap(year_unit * (year - start.year) - walked))
    for k in 0..batch_size {
      shifts[k] = if lows[k] >= passed { shift } else { shifts[k] }
    }

    walked += days_in_year(year)
  }

  parts = walk_months(u16s(k => lows[k] +% shifts[k]))
  first_year = i32.wrap(year_unit * (start.year - 1))
  i32s(k => first_year +% i32(parts[k]))
}

// Returns 512 * year + the days since March 1, for each count.
fn far_years(counts: Counts, start: NewYear) -> Converted {
  i32s(k => {
    later = Int(counts[k]) + days_from_march_to_january
    new_year = start.walk_to_day(later)
    i32.wrap(year_unit * (new_year.year - 1) + later - new_year.day_count)
  })
}

// Turns 512 * year + the days since March 1 into a packed date.
inline fn walk_months(days: [u16; batch_size]) -> [u16; batch_size] {
  days_left = u16s(k => days[k] % year_unit)
  var shifts = [u16(3 * month_unit + 1); batch_size], walked = 0
  for passed in 0..11 {
    month = months_from_march[passed]
    walked += days_in_month(0, month)
    next = if 3 <= month < 12 {
      month_unit * (month + 1)
    } else {
      year_unit + month_unit * (month % 12 + 1)
    }

    (edge, shift) = (u16.wrap(walked), u16.wrap(next + 1 - walked))
    for k in 0..batch_size {
      shifts[k] = if days_left[k] >= edge { shift } else { shifts[k] }
    }
  }

  u16s(k => days[k] +% shifts[k])
}

pub simd fn all_to_days(batches: [Dates]) -> List<Converted> {
  batches.map(dates => to_days(dates, walk.epoch))
}

pub simd fn all_to_dates(batches: [Counts]) -> List<Converted> {
  batches.map(counts => to_dates(counts, walk.epoch))
}
