// Batches are converted in years that start on March 1, which puts a leap day at the end of its
// year, century and era. This module gets into and out of that calendar for tables and eras.
must not panic

import ./calendar { days_in_era }
import ./lanes { batch_size, i32s, low_halves, u16s, u32s }
import ./packed { Converted, Counts, Dates, month_unit, year_unit }

// Years are counted from so far back that nothing is negative.
const eras_before_zero = 10_250
const years_before_zero = 400 * eras_before_zero

// The first day is day 1. From March 1 of year 0, it's 719,468 days to 1970-01-01.
pub const epoch_day = days_in_era * eras_before_zero + 719_468 + 1

const shift = year_unit * years_before_zero - 3 * month_unit

// In a shifted date, March is month 0. January and February borrow from the year, and are months 14
// and 15.
pub inline fn shifted(dates: Dates) -> [u32; batch_size] { u32s(k => u32(Int(dates[k]) + shift)) }

// `date_in_century` takes a day of a century, from 1, and packs its date with a year from 0 to 100.
pub inline fn all_to_dates(
  counts: [Counts],
  edit dates: [Converted],
  date_in_century: fn(u16) -> u16,
) {
  require dates.size == counts.size

  // Each batch is split a pass early, so the processor has two short chains of work to overlap.
  if counts.is_empty() { return }
  first = split(counts[0])
  var centuries = first.0, days = first.1
  for i in 1..counts.size {
    (next_centuries, next_days) = split(counts[i])
    dates[i - 1] = join(centuries, u16s(k => date_in_century(days[k])))
    centuries = next_centuries
    days = next_days
  }

  dates[counts.size - 1] = join(centuries, u16s(k => date_in_century(days[k])))
}

// Returns each day's century, and its day in that century, from 1.
inline fn split(counts: Counts) -> ([u32; batch_size], [u16; batch_size]) {
  days = u32s(k => u32(Int(counts[k]) + epoch_day))

  // The factor is 2^47 / 36,524.25, rounded down.
  centuries = u32s(k => u32((u64(days[k]) * 3_853_261_555) >> 32) >> 15)
  (low_days, low_centuries) = (low_halves(days), low_halves(centuries))
  low_eras = low_halves(u32s(k => centuries[k] / 4))
  (centuries, u16s(k => low_days[k] -% 36_524 *% low_centuries[k] -% low_eras[k]))
}

// Takes packed dates whose years are counted from the start of their centuries.
inline fn join(centuries: [u32; batch_size], parts: [u16; batch_size]) -> Converted {
  dates = u32s(k => 100 * year_unit *% centuries[k] +% u32(parts[k]))
  i32s(k => i32.wrap(dates[k] -% year_unit * years_before_zero))
}
