// The walk for batches of packed dates, in years that start on March 1. Every date sets out from
// the last March 1 before `start`. Dates that are near walk side by side, a year at a time, and
// each stops at its own. Otherwise they go one after another, in strides. All then walk the months.
must not panic

import hint
import ./calendar { Month, days_in_month, is_leap }
import ./lanes { batch_size, i32s, largest, low_halves, u16s, u32s, u8s }
import ./packed { Converted, Counts, Dates, month_unit, year_unit }
import ./walk { NewYear }

const days_from_march_to_january = 306

// Within this many years, a packed date fits in 16 bits.
const near_years = 127

// The months that a walk can pass. It never gets past February.
const months_from_march: [Month; 11] = [3, 4, 5, 6, 7, 8, 9, 10, 11, 12, 1]

// A month's gap is the room that it leaves unused in a packed date. After December there's room for
// four more months.
inline fn gap_after(month: Month) -> Int {
  month_unit - days_in_month(0, month) + if month == 12 { 4 * month_unit } else { 0 }
}

const all_gaps = 143

pub simd fn all_to_days(dates: [Dates], start: NewYear, edit counts: [Converted]) {
  require counts.size == dates.size, packed.min_year <= start.year <= packed.max_year

  // An offset's March is month 0, and its January is month 14. An earlier date wraps, and is far.
  origin = u32.wrap(year_unit * (start.year - 1) + 3 * month_unit)
  for i in 0..dates.size {
    offsets = u32s(k => u32.wrap(dates[i][k]) -% origin)
    furthest = largest(offsets) / year_unit
    if furthest < near_years {
      counts[i] = near_to_days(low_halves(offsets), furthest, start)
    } else {
      far_to_days(dates[i], start, edit counts[i])
    }
  }
}

inline fn near_to_days(offsets: [u16; batch_size], furthest: u32, start: NewYear) -> Converted {
  // A lane only counts the days past a year's 365th as it goes, so that it can be a byte.
  years = u8s(k => u8(offsets[k] / year_unit))
  var leap_days = [u8(0); batch_size]
  for step in 0..Int(furthest) {
    if is_leap(start.year + step) {
      for k in 0..batch_size {
        leap_days[k] = if years[k] > u8(step) { leap_days[k] +% 1 } else { leap_days[k] }
      }
    }
  }

  gaps = gaps_since_march(offsets)
  extras = u8s(k => leap_days[k] +% all_gaps -% gaps[k])
  days = u16s(k => offsets[k] -% (year_unit - 365) * (offsets[k] / year_unit) +% u16(extras[k]))
  base = i32(start.day_count - days_from_march_to_january - 1 - all_gaps)
  i32s(k => base +% i32(days[k]))
}

simd fn far_to_days(dates: Dates, start: NewYear, edit counts: Converted) {
  hint.no_inline()
  offsets = low_halves(u32s(k => u32.wrap(dates[k] - 3 * month_unit)))
  gaps = gaps_since_march(offsets)
  for k in 0..batch_size {
    new_year = start.walk_to(packed.year_of(dates[k] - 3 * month_unit) + 1)
    days_since_march = Int(offsets[k] % year_unit) - gaps[k] - 1
    counts[k] = i32(new_year.day_count - days_from_march_to_january + days_since_march)
  }
}

// Walks the months before each date's own, and adds up their gaps.
inline fn gaps_since_march(offsets: [u16; batch_size]) -> [u8; batch_size] {
  months = u8s(k => u8.wrap(offsets[k] / month_unit) % 16)
  var gaps = [u8(0); batch_size], gap = 0
  for passed in 0..11 {
    month = months_from_march[passed]
    gap += gap_after(month)
    place = u8((month + 13) % 16)
    for k in 0..batch_size {
      gaps[k] = if months[k] > place { u8(gap) } else { gaps[k] }
    }
  }

  gaps
}

pub simd fn all_to_dates(counts: [Counts], start: NewYear, edit dates: [Converted]) {
  require dates.size == counts.size, packed.min_year <= start.year <= packed.max_year

  // An earlier day wraps, and is far.
  origin = u32.wrap(start.day_count - days_from_march_to_january)
  for i in 0..counts.size {
    offsets = u32s(k => u32.wrap(counts[i][k]) -% origin)
    furthest = largest(offsets) / 365
    if furthest < near_years {
      dates[i] = near_to_dates(low_halves(offsets), furthest, start)
    } else {
      far_to_dates(counts[i], start, edit dates[i])
    }
  }
}

inline fn near_to_dates(offsets: [u16; batch_size], furthest: u32, start: NewYear) -> Converted {
  // Each year that a lane passes is stretched to a packed year's size.
  var stretched = offsets, walked: u16 = 0
  for year in start.year..start.year + Int(furthest) {
    if is_leap(year) {
      pass_year(366, offsets, edit walked, edit stretched)
    } else {
      pass_year(365, offsets, edit walked, edit stretched)
    }
  }

  parts = walk_months(stretched)
  base = i32(year_unit * (start.year - 1))
  i32s(k => base + i32(parts[k]))
}

// This is called with each length, so that the vectors that depend on it are constants.
inline fn pass_year(
  length: u16,
  offsets: [u16; batch_size],
  edit walked: u16,
  edit stretched: [u16; batch_size],
) {
  walked += length
  for k in 0..batch_size {
    stretched[k] = if offsets[k] >= walked {
      stretched[k] +% (year_unit - length)
    } else {
      stretched[k]
    }
  }
}

simd fn far_to_dates(counts: Counts, start: NewYear, edit dates: Converted) {
  hint.no_inline()
  var years = [i32(0); batch_size], days_since_march = [u16(0); batch_size]
  for k in 0..batch_size {
    invariant every year in years { year <= year_unit * packed.max_year }

    later = Int(counts[k]) + days_from_march_to_january
    new_year = start.walk_to_day(later)
    years[k] = i32(year_unit * (new_year.year - 1))
    days_since_march[k] = u16(later - new_year.day_count)
  }

  parts = walk_months(days_since_march)
  for k in 0..batch_size { dates[k] = years[k] + i32(parts[k]) }
}

// Turns 512 * year + the days since March 1 into a packed date, by adding the gap after each month
// that's passed.
inline fn walk_months(stretched: [u16; batch_size]) -> [u16; batch_size] {
  days = u16s(k => stretched[k] % year_unit)
  var gap = 3 * month_unit + 1, walked = 0
  var gaps = [u16(gap); batch_size]
  for passed in 0..11 {
    month = months_from_march[passed]
    walked += days_in_month(0, month)
    gap += gap_after(month)
    for k in 0..batch_size {
      gaps[k] = if days[k] >= u16(walked) { u16(gap) } else { gaps[k] }
    }
  }

  u16s(k => stretched[k] +% gaps[k])
}
