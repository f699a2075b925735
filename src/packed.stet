// Dates and day counts in 32 bits each, which the methods convert a batch at a time, in vectors.
// A packed date is 512 * year + 32 * month + day. Years too far off for that are converted singly.

import ./calendar { Date, Day, Month, days_in_month, is_leap }
import ./counting { days_before_month, new_year_count }
import ./lanes { batch_size }

pub const year_unit = 512
pub const month_unit = 32

// A packed year has 23 bits. These leave the methods some room on each side.
pub const min_year = -4_000_000
pub const max_year = 4_000_000

pub type PackedYear = Int where min_year <= it <= max_year
pub type PackedDate = i32 where year_unit * min_year <= it < year_unit * (max_year + 1)

// The day counts of those years.
pub const min_count = -1_461_689_528
pub const max_count = 1_460_250_837

pub type ShortCount = i32 where min_count <= it <= max_count

pub type Dates = [PackedDate; batch_size]
pub type Counts = [ShortCount; batch_size]

// A batch's results. They have no range, so that no method is timed with a test of its own answer.
pub type Converted = [i32; batch_size]

pub inline fn pack(date: Date) -> PackedDate {
  require min_year <= date.year <= max_year

  PackedDate(year_unit * date.year + month_unit * date.month + date.day)
}

pub inline fn year_of(date: i32) -> i32 { date >> 9 }

pub inline fn month_of(date: i32) -> i32 { (date >> 5) & 15 }

pub inline fn day_of(date: i32) -> i32 { date & 31 }

// Returns none if there's no such date.
pub fn unpack(date: i32) -> Date? {
  (year, month, day) = (year_of(date), try Month.of(month_of(date)), try Day.of(day_of(date)))
  if day > days_in_month(year, month) { return none }
  Date(year, month, day)
}

pub spec fn is_date(date: i32) -> Bool {
  1 <= month_of(date) <= 12 and 1 <= day_of(date) <= days_in_month(year_of(date), month_of(date))
}

pub spec fn count_of_packed(date: i32) -> Int {
  year = year_of(date)
  new_year_count(year) + days_before_month(is_leap(year), month_of(date)) + day_of(date) - 1
}

pub spec fn stands_for(date: i32, count: Int) -> Bool {
  is_date(date) and count_of_packed(date) == count
}

// What every method claims of a batch, in each direction.
pub spec fn are_counts_of(dates: Dates, counts: Converted) -> Bool {
  every k in 0..batch_size {
    if is_date(dates[k]) { counts[k] == count_of_packed(dates[k]) }
  }
}

pub spec fn are_dates_of(counts: Counts, dates: Converted) -> Bool {
  every k in 0..batch_size { stands_for(dates[k], counts[k]) }
}
