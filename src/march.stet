// Batches are converted in years that start on March 1, which puts a leap day at the end of its
// year, century and era. This module gets into and out of that calendar for tables and eras.
must not panic

import ./calendar { days_in_era }
import ./lanes { batch_size, i32s, low_halves, u16s, u32s }
import ./march_counting {
  count_from_march, date_after_century, date_from_century, days_since_march, is_month_and_day,
  march_count,
}
import ./packed {
  Converted, Counts, Dates, PackedDate, ShortCount, are_dates_of, count_of_packed, is_date,
  month_unit, stands_for, year_unit,
}

// Years are counted from so far back that nothing is negative.
const eras_before_zero = 10_250
const years_before_zero = 400 * eras_before_zero

// The first day is day 1. From March 1 of year 0, it's 719,468 days to 1970-01-01.
pub const epoch_day = days_in_era * eras_before_zero + 719_468 + 1

const shift = year_unit * years_before_zero - 3 * month_unit

// In a shifted date, March is month 0. January and February borrow from the year, and are months 14
// and 15.
pub inline fn shifted(dates: Dates) -> [u32; batch_size] {
  claim every k in 0..batch_size { result[k] == Int(dates[k]) + shift }

  u32s(k => u32(Int(dates[k]) + shift))
}

pub spec fn is_shifted(date: Int) -> Bool { year_unit * 99_999 <= date < year_unit * 8_100_001 }

// Which day a shifted date is, if day 1 is the first.
pub spec fn day_number(date: Int) -> Int {
  year = date / year_unit
  365 * year + year / 4 - year / 100 + year / 400 + days_since_march(date % year_unit) + 1
}

pub proof fn count_from_shifted(date: PackedDate) {
  claim if is_date(date) {
    is_month_and_day((Int(date) + shift) % year_unit)
      and count_of_packed(date) == day_number(Int(date) + shift) - epoch_day
  }

  spec year = (Int(date) + shift) / year_unit
  prove (Int(date) - 3 * month_unit).floor_div(year_unit) == year - years_before_zero
  prove march_count(year - years_before_zero)
    == 365 * year + year / 4 - year / 100 + year / 400 + 1 - epoch_day
  if is_date(date) { count_from_march(date) }
}

spec fn century_start(century: Int) -> Int { march_count(100 * century - years_before_zero) }

// Whether a count is this day of this century, counting from 1.
spec fn is_split(count: Int, century: Int, day: Int) -> Bool {
  1 <= day <= 36_525 and count == century_start(century) + day - 1 < century_start(century + 1)
}

spec fn are_split(counts: Counts, centuries: [u32; batch_size], days: [u16; batch_size]) -> Bool {
  every k in 0..batch_size { is_split(counts[k], centuries[k], days[k]) }
}

// `date_in_century` takes a day of a century, from 1, and packs its date with a year from 0 to 100.
pub inline fn all_to_dates(
  counts: [Counts],
  edit dates: [Converted],
  date_in_century: fn(u16) -> u16,
) {
  require dates.size == counts.size
  proved require every day: u16 {
    if 1 <= day <= 36_525 { date_in_century(day) == date_after_century(day - 1) }
  }

  claim every i in 0..counts.size { are_dates_of(counts[i], dates[i]) }

  // Each batch is split a pass early, so the processor has two short chains of work to overlap.
  if counts.is_empty() { return }
  first = split(counts[0])
  var centuries = first.0, days = first.1
  for i in 1..counts.size {
    // The batch before this one has been split, and all before that are finished.
    invariant are_split(counts[i - 1], centuries, days)
    invariant every j in 0..i - 1 { are_dates_of(counts[j], dates[j]) }

    (next_centuries, next_days) = split(counts[i])
    dates[i - 1] = join(centuries, u16s(k => date_in_century(days[k])))
    proof joins(counts[i - 1], centuries, days, dates[i - 1])
    centuries = next_centuries
    days = next_days
  }

  dates[counts.size - 1] = join(centuries, u16s(k => date_in_century(days[k])))
  proof joins(counts[counts.size - 1], centuries, days, dates[counts.size - 1])
}

// Returns each day's century, and its day in that century, from 1.
inline fn split(counts: Counts) -> ([u32; batch_size], [u16; batch_size]) {
  claim are_split(counts, result.0, result.1)

  days = u32s(k => u32(Int(counts[k]) + epoch_day))
  centuries = u32s(k => century_of(days[k]))
  (low_days, low_centuries) = (low_halves(days), low_halves(centuries))
  low_eras = low_halves(u32s(k => centuries[k] / 4))
  rests = u16s(k => low_days[k] -% 36_524 *% low_centuries[k] -% low_eras[k])
  prove every k in 0..batch_size { is_split(counts[k], centuries[k], rests[k]) } by {
    splits(counts[k], centuries[k], rests[k])
  }

  (centuries, rests)
}

inline fn century_of(day: u32) -> u32 {
  claim if 1 <= day <= 3_000_000_000 {
    days_in_era * Int(result) / 4 < day <= days_in_era * (Int(result) + 1) / 4
  }

  // The factor is 2^47 / 36,524.25, rounded down.
  u32((u64(day) * 3_853_261_555) >> 32) >> 15
}

proof fn splits(count: ShortCount, century: u32, day: u16) {
  require century == century_of(u32(Int(count) + epoch_day))
  require day
    == u16.wrap(Int(count) + epoch_day) -% 36_524 *% u16.wrap(century) -% u16.wrap(century / 4)
  claim is_split(count, century, day)

  prove century_start(century) == days_in_era * Int(century) / 4 + 1 - epoch_day
  prove century_start(Int(century) + 1) == days_in_era * (Int(century) + 1) / 4 + 1 - epoch_day
}

// Takes packed dates whose years are counted from the start of their centuries.
inline fn join(centuries: [u32; batch_size], parts: [u16; batch_size]) -> Converted {
  claim every k in 0..batch_size {
    result[k] == i32.wrap(year_unit * (100 * Int(centuries[k]) - years_before_zero) + parts[k])
  }

  dates = u32s(k => 100 * year_unit *% centuries[k] +% u32(parts[k]))
  i32s(k => i32.wrap(dates[k] -% year_unit * years_before_zero))
}

proof fn joins(
  counts: Counts,
  centuries: [u32; batch_size],
  days: [u16; batch_size],
  dates: Converted,
) {
  require are_split(counts, centuries, days)
  require every k in 0..batch_size {
    dates[k] == i32.wrap(
      year_unit * (100 * Int(centuries[k]) - years_before_zero) + date_after_century(days[k] - 1)
    )
  }

  claim are_dates_of(counts, dates)

  prove every k in 0..batch_size { stands_for(dates[k], counts[k]) } by {
    date_from_century(dates[k], Int(centuries[k]) - 4 * eras_before_zero, days[k] - 1)
  }
}
