// The walk's long stretches. It takes a stride of years side by side, one in each lane of a vector,
// and puts every one of them to the leap rule. No year is skipped, so the time still grows with the
// distance.
//
// A multiple of 4 is a leap year, unless it's a multiple of 25 that isn't one of 16.
must not panic

import ./calendar { Year }
import ./counting { new_year_count }

const lanes = 64
const rows = 4

// This is a multiple of 16, so all of a lane's years leave the same remainder by 4 and by 16.
const stride = rows * lanes

// A lane counts its leap days in a byte, so they're added up after this many years.
const longest_leg = 255 * stride

type Rows = [[u8; lanes]; rows]

// How far each lane is from the start of a stride, and what that leaves when it's divided by 25.
const offsets: Rows = offsets_modulo(stride)
const offsets_by_25: Rows = offsets_modulo(25)

fn offsets_modulo(divisor: Int) -> Rows {
  var remainders = [[u8(0); lanes]; rows]
  for row in 0..rows {
    for k in 0..lanes { remainders[row][k] = u8((row * lanes + k) % divisor) }
  }

  remainders
}

// Counts the leap years in from..from + years.
inline fn leap_days_in_leg(from: Year, years: Int) -> Int {
  proved require 0 <= years <= longest_leg

  // A lane's year is a multiple of 25 when its key is the stride's. 25 is no stride's key.
  phase = u8(from.floor_mod(16))
  var fourths = [u8(0); lanes], keys = offsets_by_25
  for k in 0..lanes {
    fourths[k] = if (offsets[0][k] + phase) % 4 == 0 { 1 } else { 0 }
  }

  for row in 0..rows {
    for k in 0..lanes {
      keys[row][k] = if (offsets[0][k] + phase) % 16 == 0 { 25 } else { offsets_by_25[row][k] }
    }
  }

  var leap_days = [[u8(0); lanes]; rows], key = u8((-from).floor_mod(25))
  for _ in 0..years / stride {
    for row in 0..rows {
      for k in 0..lanes {
        leap_days[row][k] +%= if keys[row][k] != key { fourths[k] } else { 0 }
      }
    }

    key = if key >= stride % 25 { key - stride % 25 } else { key + (25 - stride % 25) }
  }

  // The last stride is cut short.
  years_left = u8(years % stride)
  for row in 0..rows {
    for k in 0..lanes {
      leap_day = if keys[row][k] != key { fourths[k] } else { 0 }
      leap_days[row][k] +%= if offsets[row][k] < years_left { leap_day } else { 0 }
    }
  }

  var total: u32 = 0
  for row in 0..rows {
    for k in 0..lanes { total += u32(leap_days[row][k]) }
  }

  total
}

// The days from January 1 of one year to January 1 of a later one.
pub simd fn days_between(from: Year, to: Year) -> Int {
  proved require from <= to
  claim result == new_year_count(to) - new_year_count(from)

  var days = 0, year: Year = from
  while year < to {
    years = min(to - year, longest_leg)
    days += 365 * years + leap_days_in_leg(year, years)
    year += years
  }

  days
}
