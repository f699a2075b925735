// The walk's long stretches. It takes a stride of years side by side, one in each lane of a vector,
// and puts every one of them to the leap rule. No year is skipped, so the time still grows with the
// distance.
//
// A multiple of 4 is a leap year, unless it's a multiple of 25 that isn't one of 16.
must not panic

import ./calendar { Year }
import ./counting { new_year_count }

const lanes = 64
const rows = 4

// This is a multiple of 16, so all of a lane's years leave the same remainder by 4 and by 16.
const stride = rows * lanes

// A lane counts its leap days in a byte, so they're added up after this many years.
const max_strides = 255
const longest_leg = max_strides * stride

type Rows = [[u8; lanes]; rows]

// How far each lane is from the start of a stride, and what that leaves when it's divided by 25.
const offsets: Rows = offsets_modulo(stride)
const offsets_by_25: Rows = offsets_modulo(25)

fn offsets_modulo(divisor: Int) -> Rows {
  proved require 1 <= divisor <= stride

  var remainders = [[u8(0); lanes]; rows]
  for row in 0..rows {
    for k in 0..lanes { remainders[row][k] = u8((row * lanes + k) % divisor) }
  }

  remainders
}

// A lane's year is a multiple of 25 when its key is the same as its stride's. These are the keys of
// strides that follow each other. Loading a key into a vector is quicker than working it out.
const stride_keys: [u8; 25 + max_strides] = make_stride_keys()

fn make_stride_keys() -> [u8; 25 + max_strides] {
  var keys = [u8(0); 25 + max_strides]
  for i in 0..keys.size { keys[i] = u8((-stride * i).floor_mod(25)) }
  keys
}

inline fn key_of_stride(from: Year, strides: Int) -> u8 {
  require 0 <= strides <= max_strides
  claim result == (-from - stride * strides).floor_mod(25)

  // 21 strides come to one year more than a multiple of 25.
  first = (21 * from).floor_mod(25)
  prove every i in 0..25 + max_strides { stride_keys[i] == (-stride * i).floor_mod(25) }
  stride_keys[first + strides]
}

spec fn leap_days_in(year: Int) -> Int {
  Int(year.floor_mod(4) == 0 and (year.floor_mod(25) != 0 or year.floor_mod(16) == 0))
}

spec fn leap_days_between(from: Int, to: Int) -> Int {
  new_year_count(to) - new_year_count(from) - 365 * (to - from)
}

// What a lane that starts at this year has counted, after some strides.
spec fn lane_count(year: Int, strides: Int) -> Int {
  claim 0 <= result <= max(strides, 0)

  if strides <= 0 { return 0 }
  lane_count(year, strides - 1) + leap_days_in(year + stride * (strides - 1))
}

// How many of a leg's years fall to the lane at this offset.
spec fn turns(years: Int, offset: Int) -> Int { years / stride + Int(offset < years % stride) }

// What the first n lanes count between them, in a leg.
spec fn leg_count(from: Int, years: Int, n: Int) -> Int {
  if n <= 0 { return 0 }
  leg_count(from, years, n - 1) + lane_count(from + n - 1, turns(years, n - 1))
}

proof fn one_lane_counts_a_year(from: Int, years: Int, n: Int) {
  require years >= 0, 0 <= n <= stride
  decreases n
  claim leg_count(from, years + 1, n)
    == leg_count(from, years, n) + if years % stride < n { leap_days_in(from + years) } else { 0 }

  if n > 0 { one_lane_counts_a_year(from, years, n - 1) }
}

// Each year of a leg falls to exactly one lane, so the lanes' counts add up to the leg's.
proof fn lanes_count_every_year(from: Int, years: Int) {
  require years >= 0
  decreases years
  claim leg_count(from, years, stride) == leap_days_between(from, from + years)

  if years > 0 {
    lanes_count_every_year(from, years - 1)
    one_lane_counts_a_year(from, years - 1, stride)
    one_more_year(from, from + years - 1)
  }
}

proof fn one_more_year(from: Int, year: Int) {
  claim leap_days_between(from, year + 1) == leap_days_between(from, year) + leap_days_in(year)
}

// What each lane knows about its years, in a walk from this one.
type Lanes { from: Year, fourths: [u8; lanes], keys: Rows }
  claim every k in 0..lanes { @fourths[k] == Int((@from + k).floor_mod(4) == 0) }
  claim every row in 0..rows {
    every k in 0..lanes {
      @keys[row][k] == if (@from + k).floor_mod(16) == 0 { 25 } else { (row * lanes + k) % 25 }
    }
  }

inline fn Lanes.new(from: Year) -> Lanes {
  claim result.from == from

  // A multiple of 16 gets the key 25, which no stride has.
  phase = u8(from.floor_mod(16))
  var fourths = [u8(0); lanes], keys = offsets_by_25
  for k in 0..lanes {
    fourths[k] = if (offsets[0][k] + phase) % 4 == 0 { 1 } else { 0 }
  }

  for row in 0..rows {
    for k in 0..lanes {
      keys[row][k] = if (offsets[0][k] + phase) % 16 == 0 { 25 } else { offsets_by_25[row][k] }
    }
  }

  Lanes { from, fourths, keys }
}

inline fn Lanes.leap_day(self, row: Int, k: Int, strides: Int, stride_key: u8) -> u8 {
  proved require 0 <= row < rows, 0 <= k < lanes
  proved require stride_key == (-@from - stride * strides).floor_mod(25)
  claim result == leap_days_in(@from + row * lanes + k + stride * strides)

  // The two sides give the same answer, but use different parts of the processor.
  (is_fourth, key) = (@fourths[k], @keys[row][k])
  if row < rows / 2 { return min(key ^ stride_key, is_fourth) }
  if key != stride_key { is_fourth } else { 0 }
}

// Counts the leap years in from..from + years.
inline fn leap_days_in_leg(from: Year, years: Int) -> Int {
  require 0 <= years <= longest_leg
  claim result == leap_days_between(from, from + years)

  walkers = Lanes(from)
  strides = years / stride
  var leap_days = [[u8(0); lanes]; rows]
  for i in 0..strides {
    invariant every row in 0..rows {
      every k in 0..lanes { leap_days[row][k] == lane_count(from + row * lanes + k, i) }
    }

    key = key_of_stride(from, i)
    for row in 0..rows {
      for k in 0..lanes {
        invariant every r in 0..rows {
          every j in 0..lanes {
            leap_days[r][j]
              == lane_count(from + r * lanes + j, i + Int(r < row or (r == row and j < k)))
          }
        }

        leap_days[row][k] +%= walkers.leap_day(row, k, i, key)
      }
    }
  }

  // The last stride is cut short.
  (years_left, last_key) = (u8(years % stride), key_of_stride(from, strides))
  var total: u32 = 0
  for row in 0..rows {
    invariant total == leg_count(from, years, row * lanes) <= 256 * row * lanes

    for k in 0..lanes {
      invariant total == leg_count(from, years, row * lanes + k) <= 256 * (row * lanes + k)

      day = walkers.leap_day(row, k, strides, last_key)
      prove offsets[row][k] == row * lanes + k
      count = leap_days[row][k] +% if offsets[row][k] < years_left { day } else { 0 }
      total += u32(count)
    }
  }

  proof lanes_count_every_year(from, years)
  total
}

// The days from January 1 of one year to January 1 of a later one.
pub simd fn days_between(from: Year, to: Year) -> Int {
  proved require from <= to
  claim result == new_year_count(to) - new_year_count(from)

  var days = 0, year: Year = from
  while year < to {
    invariant year <= to and days == new_year_count(year) - new_year_count(from)

    years = min(to - year, longest_leg)
    days += 365 * years + leap_days_in_leg(year, years)
    year += years
  }

  days
}
