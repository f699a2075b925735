// Dates and day counts in 32 bits each, which the methods convert a batch at a time, in vectors.
// A packed date is 512 * year + 32 * month + day. Years too far off for that are converted singly.

import ./calendar { Date, Day, Month, days_in_month }
import ./lanes { batch_size }

pub const year_unit = 512
pub const month_unit = 32

// A packed year has 23 bits. These leave the methods some room on each side.
pub const min_year = -4_000_000
pub const max_year = 4_000_000

pub type PackedYear = Int where min_year <= it <= max_year
pub type PackedDate = i32 where year_unit * min_year <= it < year_unit * (max_year + 1)

// The day counts of those years.
pub const min_count = -1_461_689_528
pub const max_count = 1_460_250_837

pub type ShortCount = i32 where min_count <= it <= max_count

pub type Dates = [PackedDate; batch_size]
pub type Counts = [ShortCount; batch_size]

// A batch's results. They have no range, so that no method is timed with a test of its own answer.
pub type Converted = [i32; batch_size]

pub fn batch_of<T: Plain>(item: fn(Int) -> T) -> [T; batch_size] {
  var batch = [item(0); batch_size]
  for k in 1..batch_size { batch[k] = item(k) }
  batch
}

pub inline fn pack(date: Date) -> PackedDate {
  require min_year <= date.year <= max_year

  PackedDate(year_unit * date.year + month_unit * date.month + date.day)
}

pub inline fn year_of(date: i32) -> i32 { date >> 9 }

pub inline fn month_of(date: i32) -> i32 { (date >> 5) & 15 }

pub inline fn day_of(date: i32) -> i32 { date & 31 }

// Returns none if there's no such date.
pub fn unpack(date: i32) -> Date? {
  (year, month, day) = (year_of(date), try Month.of(month_of(date)), try Day.of(day_of(date)))
  if day > days_in_month(year, month) { return none }
  Date(year, month, day)
}
