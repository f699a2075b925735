// The walk for batches of packed dates, in years that start on March 1. Every date sets out from
// the last March 1 before `start`. Dates that are near walk side by side, a year at a time, and
// each stops at its own. Otherwise they go one after another, in strides. All then walk the months.
must not panic

import ./calendar { Month, days_in_month, is_leap }
import ./counting { year_length }
import ./lanes { batch_size, i32s, largest, low_halves, u16s, u32s, u8s }
import ./march_counting {
  count_from_march, date_after_march, date_from_march, days_since_march, is_month_and_day,
  march_count, month_start,
}
import ./packed {
  Converted, Counts, Dates, are_counts_of, are_dates_of, count_of_packed, is_date, month_unit,
  stands_for, year_unit,
}
import ./walk { NewYear }

const days_from_march_to_january = 306

// Within this many years, a packed date fits in 16 bits.
const near_years = 127

// The months that a walk can pass. It never gets past February.
const months_from_march: [Month; 11] = [3, 4, 5, 6, 7, 8, 9, 10, 11, 12, 1]

// A month's gap is the room that it leaves unused in a packed date. After December there's room for
// four more months.
inline fn gap_after(month: Month) -> Int {
  month_unit - days_in_month(0, month) + if month == 12 { 4 * month_unit } else { 0 }
}

const all_gaps = 143  // From March through January.

pub simd fn all_to_days(dates: [Dates], start: NewYear, edit counts: [Converted]) {
  require counts.size == dates.size, packed.min_year <= start.year <= packed.max_year
  claim every i in 0..dates.size { are_counts_of(dates[i], counts[i]) }

  // An offset's March is month 0, and its January is month 14. An earlier date wraps, and is far.
  origin = u32.wrap(year_unit * (start.year - 1) + 3 * month_unit)
  for i in 0..dates.size {
    offsets = u32s(k => u32.wrap(dates[i][k]) -% origin)
    furthest = largest(offsets) / year_unit
    if furthest < near_years {
      counts[i] = near_to_days(low_halves(offsets), furthest, start)
      prove every k in 0..batch_size {
        if is_date(dates[i][k]) { counts[i][k] == count_of_packed(dates[i][k]) }
      } by {
        count_from_offset(dates[i][k], start.year - 1, offsets[k])
      }
    } else {
      far_to_days(dates[i], start, edit counts[i])
    }
  }
}

proof fn count_from_offset(date: i32, year: Int, offset: Int) {
  require offset == Int(date) - year_unit * year - 3 * month_unit >= 0
  claim if is_date(date) {
    is_month_and_day(offset % year_unit) and count_of_packed(date) == count_at(year, offset)
  }

  if is_date(date) { count_from_march(date) }
}

// The count of the date that's this far past a year's March 0, when they're packed.
spec fn count_at(year: Int, offset: Int) -> Int {
  march_count(year + offset / year_unit) + days_since_march(offset % year_unit)
}

spec fn leap_days_after(year: Int, years: Int) -> Int {
  march_count(year + years) - march_count(year) - 365 * years
}

inline fn near_to_days(offsets: [u16; batch_size], furthest: u32, start: NewYear) -> Converted {
  proved require packed.min_year <= start.year <= packed.max_year
  proved require every k in 0..batch_size { offsets[k] / year_unit <= furthest < near_years }
  claim every k in 0..batch_size {
    if is_month_and_day(offsets[k] % year_unit) {
      result[k] == count_at(start.year - 1, offsets[k])
    }
  }

  // A lane only counts the days past a year's 365th as it goes, so that it can be a byte.
  years = u8s(k => u8(offsets[k] / year_unit))
  var leap_days = [u8(0); batch_size]
  for step in 0..Int(furthest) {
    invariant every k in 0..batch_size {
      leap_days[k] == leap_days_after(start.year - 1, min(step, years[k]))
    }

    proof year_length(start.year + step)
    if is_leap(start.year + step) {
      for k in 0..batch_size {
        leap_days[k] = if years[k] > u8(step) { leap_days[k] +% 1 } else { leap_days[k] }
      }
    }
  }

  gaps = gaps_since_march(offsets)

  // Adding all_gaps here, and taking it off the base, keeps these from being negative.
  extras = u8s(k => leap_days[k] +% all_gaps -% gaps[k])
  days = u16s(k => offsets[k] - (year_unit - 365) * (offsets[k] / year_unit) + u16(extras[k]))
  base = i32(start.day_count - days_from_march_to_january - 1 - all_gaps)
  i32s(k => base +% i32(days[k]))
}

simd fn far_to_days(dates: Dates, start: NewYear, edit counts: Converted) {
  claim are_counts_of(dates, counts)

  offsets = low_halves(u32s(k => u32.wrap(dates[k] - 3 * month_unit)))
  gaps = gaps_since_march(offsets)
  for k in 0..batch_size {
    invariant every j in 0..k {
      if is_date(dates[j]) { counts[j] == count_of_packed(dates[j]) }
    }

    prove if is_date(dates[k]) {
      is_month_and_day(offsets[k] % year_unit)
        and count_of_packed(dates[k])
          == march_count((Int(dates[k]) - 3 * month_unit).floor_div(year_unit))
            + days_since_march(offsets[k] % year_unit)
    } by {
      count_from_march(dates[k])
    }

    new_year = start.walk_to(packed.year_of(dates[k] - 3 * month_unit) + 1)
    days = Int(offsets[k] % year_unit) - gaps[k] - 1
    counts[k] = i32(new_year.day_count - days_from_march_to_january + days)
  }
}

// A shifted month, and the sum of the gaps before it.
spec fn place_after(months: Int) -> Int {
  if months >= 10 { months + 4 } else { months }
}

spec fn gaps_before(place: Int) -> Int { month_unit * place - month_start(place) }

// Walks the months before each date's own, and adds up their gaps.
inline fn gaps_since_march(offsets: [u16; batch_size]) -> [u8; batch_size] {
  claim every k in 0..batch_size {
    if is_month_and_day(offsets[k] % year_unit) {
      offsets[k] % year_unit - result[k] - 1 == days_since_march(offsets[k] % year_unit)
        and result[k] <= all_gaps
    }
  }

  months = u8s(k => u8.wrap(offsets[k] / month_unit) % 16)
  var gaps = [u8(0); batch_size], gap = 0
  for passed in 0..11 {
    invariant gap == gaps_before(place_after(passed))
    invariant every k in 0..batch_size {
      if months[k] is not 10..=13 { gaps[k] == gaps_before(min(months[k], place_after(passed))) }
    }

    month = months_from_march[passed]
    gap += gap_after(month)
    place = u8((month + 13) % 16)
    for k in 0..batch_size {
      gaps[k] = if months[k] > place { u8(gap) } else { gaps[k] }
    }
  }

  gaps
}

pub simd fn all_to_dates(counts: [Counts], start: NewYear, edit dates: [Converted]) {
  require dates.size == counts.size, packed.min_year <= start.year <= packed.max_year
  claim every i in 0..counts.size { are_dates_of(counts[i], dates[i]) }

  // An earlier day wraps, and is far.
  origin = u32.wrap(start.day_count - days_from_march_to_january)
  for i in 0..counts.size {
    offsets = u32s(k => u32.wrap(counts[i][k]) -% origin)
    furthest = largest(offsets) / 365
    if furthest < near_years {
      dates[i] = near_to_dates(low_halves(offsets), furthest, start)
    } else {
      far_to_dates(counts[i], start, edit dates[i])
    }
  }
}

// Whether this is 512 * the years after `year` + the days since March 1, for this count.
spec fn is_stretched(stretched: Int, year: Int, count: Int) -> Bool {
  reached = year + stretched / year_unit
  count == march_count(reached) + stretched % year_unit < march_count(reached + 1)
}

proof fn date_from_stretched(date: i32, stretched: u16, year: Int, count: Int) {
  require is_stretched(stretched, year, count)
  require date
    == year_unit * (year + stretched / year_unit) + date_after_march(stretched % year_unit)
  claim stands_for(date, count)

  date_from_march(date, year + stretched / year_unit, stretched % year_unit)
}

inline fn near_to_dates(offsets: [u16; batch_size], furthest: u32, start: NewYear) -> Converted {
  proved require packed.min_year <= start.year <= packed.max_year
  proved require every k in 0..batch_size { offsets[k] / 365 <= furthest < near_years }
  spec origin = march_count(start.year - 1)
  claim every k in 0..batch_size { stands_for(result[k], origin + offsets[k]) }

  // Each year that a lane passes is stretched to a packed year's size.
  var stretched = offsets, walked: u16 = 0
  for year in start.year..start.year + Int(furthest) {
    invariant walked == march_count(year - 1) - origin
    invariant 365 * (year - start.year) <= walked <= 366 * (year - start.year)
    invariant every k in 0..batch_size {
      if offsets[k] >= walked {
        stretched[k] == year_unit * (year - start.year) + offsets[k] - walked
      } else {
        stretched[k] < year_unit * (year - start.year)
          and is_stretched(stretched[k], start.year - 1, origin + offsets[k])
      }
    }

    proof year_length(year)
    if is_leap(year) {
      pass_year(366, offsets, edit walked, edit stretched)
    } else {
      pass_year(365, offsets, edit walked, edit stretched)
    }
  }

  prove every k in 0..batch_size {
    stretched[k] < year_unit * near_years
      and is_stretched(stretched[k], start.year - 1, origin + offsets[k])
  }

  parts = walk_months(stretched)
  base = i32(year_unit * (start.year - 1))
  dates = i32s(k => base + i32(parts[k]))
  prove every k in 0..batch_size { stands_for(dates[k], origin + offsets[k]) } by {
    date_from_stretched(dates[k], stretched[k], start.year - 1, origin + offsets[k])
  }

  dates
}

// This is called with each length, so that the vectors that depend on it are constants.
inline fn pass_year(
  length: u16,
  offsets: [u16; batch_size],
  edit walked: u16,
  edit stretched: [u16; batch_size],
) {
  walked += length
  for k in 0..batch_size {
    stretched[k] = if offsets[k] >= walked {
      stretched[k] +% (year_unit - length)
    } else {
      stretched[k]
    }
  }
}

simd fn far_to_dates(counts: Counts, start: NewYear, edit dates: Converted) {
  claim are_dates_of(counts, dates)

  var years = [i32(0); batch_size], days = [u16(0); batch_size]
  for k in 0..batch_size {
    invariant every j in 0..k {
      years[j] <= year_unit * packed.max_year
        and years[j].floor_mod(year_unit) == 0
        and days[j] <= 365
        and is_stretched(days[j], years[j].floor_div(year_unit), counts[j])
    }

    later = Int(counts[k]) + days_from_march_to_january
    new_year = start.walk_to_day(later)
    years[k] = i32(year_unit * (new_year.year - 1))
    days[k] = u16(later - new_year.day_count)
    proof year_length(new_year.year)
  }

  parts = walk_months(days)
  for k in 0..batch_size { dates[k] = years[k] + i32(parts[k]) }
  prove every k in 0..batch_size { stands_for(dates[k], counts[k]) } by {
    date_from_stretched(dates[k], days[k], years[k].floor_div(year_unit), counts[k])
  }
}

// Turns 512 * year + the days since March 1 into a packed date, by adding the gap after each month
// that's passed.
inline fn walk_months(stretched: [u16; batch_size]) -> [u16; batch_size] {
  claim every k in 0..batch_size {
    if stretched[k] < year_unit * near_years and stretched[k] % year_unit <= 365 {
      result[k]
        == year_unit * (stretched[k] / year_unit) + date_after_march(stretched[k] % year_unit)
    }
  }

  days = u16s(k => stretched[k] % year_unit)
  var gap = 3 * month_unit + 1, walked = 0
  var gaps = [u16(gap); batch_size]
  for passed in 0..11 {
    invariant walked == month_start(place_after(passed))
      and gap == date_after_march(walked) - walked
    invariant every k in 0..batch_size {
      gaps[k] == date_after_march(min(days[k], walked)) - min(days[k], walked)
    }

    month = months_from_march[passed]
    walked += days_in_month(0, month)
    gap += gap_after(month)
    for k in 0..batch_size {
      gaps[k] = if days[k] >= u16(walked) { u16(gap) } else { gaps[k] }
    }
  }

  u16s(k => stretched[k] +% gaps[k])
}
