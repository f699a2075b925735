// The walk's long stretches. It takes a stride of years side by side, one in each lane of a vector,
// and puts every one of them to the leap rule. No year is skipped, so the time still grows with the
// distance.
//
// A multiple of 4 is a leap year, unless it's a multiple of 25 that isn't one of 16.
must not panic

import ./calendar { Year }
import ./counting { new_year_count }

const lanes = 64
const rows = 4

// This is a multiple of 16, so all of a lane's years leave the same remainder by 4 and by 16.
const stride = rows * lanes

// A lane counts its leap days in a byte, so they're added up after this many years.
const max_strides = 255
const longest_leg = max_strides * stride

type Rows = [[u8; lanes]; rows]

// How far each lane is from the start of a stride, and what that leaves when it's divided by 25.
const offsets: Rows = offsets_modulo(stride)
const offsets_by_25: Rows = offsets_modulo(25)

fn offsets_modulo(divisor: Int) -> Rows {
  var remainders = [[u8(0); lanes]; rows]
  for row in 0..rows {
    for k in 0..lanes { remainders[row][k] = u8((row * lanes + k) % divisor) }
  }

  remainders
}

// A lane's year is a multiple of 25 when its key is the same as its stride's. These are the keys of
// strides that follow each other. Vectors load one more quickly than they could be sent it.
const stride_keys: [u8; 25 + max_strides] = make_stride_keys()

fn make_stride_keys() -> [u8; 25 + max_strides] {
  var keys = [u8(0); 25 + max_strides]
  for i in 0..keys.size { keys[i] = u8((-stride * i).floor_mod(25)) }
  keys
}

// The two sides give the same answer, but use different parts of the processor.
inline fn leap_day(row: Int, is_fourth: u8, key: u8, stride_key: u8) -> u8 {
  if row < rows / 2 {
    min(key ^ stride_key, is_fourth)
  } else if key != stride_key {
    is_fourth
  } else {
    0
  }
}

// Counts the leap years in from..from + years.
inline fn leap_days_in_leg(from: Year, years: Int) -> Int {
  require 0 <= years <= longest_leg

  // A multiple of 16 gets the key 25, which no stride has.
  phase = u8(from.floor_mod(16))
  var fourths = [u8(0); lanes], keys = offsets_by_25
  for k in 0..lanes {
    fourths[k] = if (offsets[0][k] + phase) % 4 == 0 { 1 } else { 0 }
  }

  for row in 0..rows {
    for k in 0..lanes {
      keys[row][k] = if (offsets[0][k] + phase) % 16 == 0 { 25 } else { offsets_by_25[row][k] }
    }
  }

  // 21 strides come to one year more than a multiple of 25.
  first = (21 * from).floor_mod(25)
  strides = years / stride
  var leap_days = [[u8(0); lanes]; rows]
  for i in 0..strides {
    stride_key = stride_keys[first + i]
    for row in 0..rows {
      for k in 0..lanes {
        leap_days[row][k] +%= leap_day(row, fourths[k], keys[row][k], stride_key)
      }
    }
  }

  // The last stride is cut short.
  (years_left, last_key) = (u8(years % stride), stride_keys[first + strides])
  for row in 0..rows {
    for k in 0..lanes {
      day = leap_day(row, fourths[k], keys[row][k], last_key)
      leap_days[row][k] +%= if offsets[row][k] < years_left { day } else { 0 }
    }
  }

  var total: u32 = 0
  for row in 0..rows {
    for k in 0..lanes { total += u32(leap_days[row][k]) }
  }

  total
}

// The days from January 1 of one year to January 1 of a later one.
pub simd fn days_between(from: Year, to: Year) -> Int {
  proved require from <= to
  claim result == new_year_count(to) - new_year_count(from)

  var days = 0, year: Year = from
  while year < to {
    years = min(to - year, longest_leg)
    days += 365 * years + leap_days_in_leg(year, years)
    year += years
  }

  days
}
