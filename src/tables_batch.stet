// The tables method for a batch of packed dates, in years that start on March 1. No table has more
// than 128 bytes, so each stays in registers, where one shuffle looks up a whole vector.
must not panic

import ./calendar { Date, days_in_month, days_in_year }
import ./lanes { batch_size, high_half, i32s, low_halves, u16s, u32s, u8s }
import ./march
import ./march_counting { date_after_century, days_since_march, is_month_and_day }
import ./packed {
  Converted, Counts, Dates, are_counts_of, are_dates_of, count_of_packed, is_date, month_unit,
  year_unit,
}

// A cycle is four years, and ends with a leap day unless it's the last of some centuries.
const days_in_cycle = 1461

// The leap days from the start of an era to each of its cycles. The guess at an era falls short, so
// the table covers cycles 4 to 131, and the last four take the places of the first.
const leap_days: [u8; 128] = make_leap_days()

// The days from March 1 to the start of each shifted month.
const month_starts: [u16; 16] = make_month_starts()

// A cycle is cut into slices of 32 days, and a new month starts in each at most once. That's its
// turn. Adding the step from before or after the turn to a day of the cycle gives its packed date.
data Slices { turns: [u16; 64], steps_before: [u16; 64], steps_after: [u16; 64] }

const slice_size = 32
const slices = make_slices() else panic("a step fits in 16 bits")

fn make_leap_days() -> [u8; 128] {
  var counts = [u8(0); 128], days = 0
  for cycle in 1..132 {
    days += days_in_year(4 * cycle) - 365
    counts[cycle % 128] = u8(days)
  }

  counts
}

fn make_month_starts() -> [u16; 16] {
  var starts = [u16(0); 16], days = 0
  for month in [3, 4, 5, 6, 7, 8, 9, 10, 11, 12, 1, 2] {
    starts[(month + 13) % 16] = u16(days)
    days += days_in_month(0, month)
  }

  starts
}

fn make_slices() -> Slices? {
  var made = Slices { turns: [0; 64], steps_before: [0; 64], steps_after: [0; 64] }
  var year = 0, month = 3, day = 1
  for day_of_cycle in 0..days_in_cycle {
    slice = day_of_cycle / slice_size
    step = try u16.of(packed.pack(Date(year, month, day)) - day_of_cycle)
    if day_of_cycle % slice_size == 0 { made.steps_before[slice] = step }
    if day == 1 { made.turns[slice] = u16(day_of_cycle) }
    made.steps_after[slice] = step

    day += 1
    if day > days_in_month(year, month) { (month, day) = (month + 1, 1) }
    if month > 12 { (year, month) = (year + 1, 1) }
  }

  made
}

inline fn to_days(dates: Dates) -> Converted {
  claim are_counts_of(dates, result)

  shifted = march.shifted(dates)
  years = u32s(k => shifted[k] / year_unit)
  highs = u16s(k => u16(shifted[k] >> 16))
  (lows, low_years) = (low_halves(shifted), low_halves(years))

  // highs[k] is year / 128. This is year / 400, or one less.
  eras = u16s(k => high_half(highs[k], 41_943) / 2)
  cycles = u16s(k => (low_years[k] -% 400 *% eras[k]) / 4 % 128)
  places = u8s(k => u8(cycles[k]))
  leaps = u8s(k => leap_days[places[k] % 128])
  months = u16s(k => month_starts[lows[k] / month_unit % 16])
  days = u16s(k => u16(leaps[k]) + months[k] + lows[k] % month_unit)
  counts = i32s(k => i32.wrap(365 * years[k] + 97 * u32(eras[k]) + u32(days[k]) -% march.epoch_day))
  prove every k in 0..batch_size {
    if is_date(dates[k]) { counts[k] == count_of_packed(dates[k]) }
  } by {
    march.count_from_shifted(dates[k])
    leap_days_are_right(shifted[k], eras[k], places[k])
    month_starts_are_right(lows[k])
    prove lows[k] % year_unit == shifted[k] % year_unit
  }

  counts
}

proof fn leap_days_are_right(date: u32, era: u16, place: u8) {
  spec year = date / year_unit

  require march.is_shifted(date)
  require era == high_half(u16(date >> 16), 41_943) / 2
  require place == (u16.wrap(year) -% 400 *% era) / 4 % 128

  claim 97 * Int(era) + leap_days[place] == year / 4 - year / 100 + year / 400

  spec cycle = (Int(year) - 400 * Int(era)) / 4
  prove 16 <= Int(year) - 400 * Int(era) < 528
  prove place == cycle % 128
  prove every c in 4..132 { leap_days[c % 128] == c - c / 25 + c / 100 }
}

proof fn month_starts_are_right(low: u16) {
  claim if is_month_and_day(low % year_unit) {
    month_starts[low / month_unit % 16] + low % month_unit == days_since_march(low % year_unit) + 1
  }
}

inline fn date_in_century(day: u16) -> u16 {
  claim if 1 <= day <= 36_525 { result == date_after_century(day - 1) }

  (cycle, day_of_cycle) = ((day -% 1) / days_in_cycle, (day -% 1) % days_in_cycle)
  slice = day_of_cycle / slice_size
  (before, after) = (slices.steps_before[slice], slices.steps_after[slice])
  step = if day_of_cycle < slices.turns[slice] { before } else { after }
  4 * year_unit *% cycle + day_of_cycle +% step
}

pub simd fn all_to_days(dates: [Dates], edit counts: [Converted]) {
  require counts.size == dates.size
  claim every i in 0..dates.size { are_counts_of(dates[i], counts[i]) }

  for i in 0..dates.size { counts[i] = to_days(dates[i]) }
}

pub simd fn all_to_dates(counts: [Counts], edit dates: [Converted]) {
  require dates.size == counts.size
  claim every i in 0..counts.size { are_dates_of(counts[i], dates[i]) }

  march.all_to_dates(counts, edit dates, date_in_century)
}
