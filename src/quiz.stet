// One year's dates and their day counts, in batches, for the check to put to each method. They're
// counted off from the calendar, with no help from any method.
import ./calendar { Year, days_in_month, days_in_year }
import ./counting { days_before_month, new_year_count }
import ./lanes { batch_size }
import ./packed { Converted, Counts, Dates, PackedYear, month_unit, stands_for, year_unit }

// December 31 is repeated to fill the last of them.
pub const batches_in_year = (366 + batch_size - 1) / batch_size

pub data Quiz {
  dates: [Dates; batches_in_year] = [[0; batch_size]; batches_in_year],
  counts: [Counts; batches_in_year] = [[0; batch_size]; batches_in_year],
}

// What a method made of a quiz's dates, and of its counts.
pub data Replies {
  counts: [Converted; batches_in_year] = [[0; batch_size]; batches_in_year],
  dates: [Converted; batches_in_year] = [[0; batch_size]; batches_in_year],
}

type DayOfYear = i32 where 0 <= it <= 365
type MonthAndDay = i32 where 0 <= it < year_unit

// A quiz with the year left out.
data Layout {
  days: [[DayOfYear; batch_size]; batches_in_year],
  dates: [[MonthAndDay; batch_size]; batches_in_year],
}

// A common year's, and then a leap year's.
const layouts: [Layout; 2] = [lay_out(2023), lay_out(2024)]

fn lay_out(year: Year) -> Layout {
  var layout = Layout {
    days: [[DayOfYear(days_in_year(year) - 1); batch_size]; batches_in_year],
    dates: [[MonthAndDay(month_unit * 12 + 31); batch_size]; batches_in_year],
  }

  var at = 0
  for month in 1..=12 {
    for day in 1..=days_in_month(year, month) {
      layout.days[at / batch_size][at % batch_size] = DayOfYear(at)
      layout.dates[at / batch_size][at % batch_size] = MonthAndDay(month_unit * month + day)
      at += 1
    }
  }

  layout
}

// Whether the quiz has each day of this year in order, as a date and as a count, and then the last
// one again.
pub spec fn Quiz.is_for(self, year: Int) -> Bool {
  every batch in 0..batches_in_year {
    every k in 0..batch_size {
      @counts[batch][k]
          == new_year_count(year) + min(batch * batch_size + k, days_in_year(year) - 1)
        and stands_for(@dates[batch][k], @counts[batch][k])
    }
  }
}

// Whether each date was turned into its count, and each count into its date.
pub spec fn Quiz.is_answered_by(self, replies: Replies) -> Bool {
  every batch in 0..batches_in_year {
    every k in 0..batch_size { @is_right_at(replies, batch, k) }
  }
}

spec fn Quiz.is_right_at(self, replies: Replies, batch: Int, k: Int) -> Bool {
  require 0 <= batch < batches_in_year, 0 <= k < batch_size

  replies.counts[batch][k] == @counts[batch][k] and replies.dates[batch][k] == @dates[batch][k]
}

spec fn is_day_of_year(month_and_day: Int, day_of_year: Int, leap_days: Int) -> Bool {
  (month, day) = (month_and_day / month_unit, month_and_day % month_unit)
  1 <= month <= 12
    and day >= 1
    and day_of_year == days_before_month(leap_days == 1, month) + day - 1
    and day_of_year < days_before_month(leap_days == 1, month + 1)
}

proof fn layouts_are_right(leap_days: Int, batch: Int, k: Int) {
  require 0 <= leap_days <= 1, 0 <= batch < batches_in_year, 0 <= k < batch_size

  spec layout = layouts[leap_days]
  claim layout.days[batch][k] == min(batch * batch_size + k, 364 + leap_days)
  claim is_day_of_year(layout.dates[batch][k], layout.days[batch][k], leap_days)
}

proof fn date_in_year(date: i32, year: Int, month_and_day: MonthAndDay, day_of_year: Int) {
  require date == year_unit * year + month_and_day
  require is_day_of_year(month_and_day, day_of_year, days_in_year(year) - 365)
  claim stands_for(date, new_year_count(year) + day_of_year)
}

// Sets the quiz to a year whose first day has this count.
pub simd fn Quiz.set_year(edit self, year: PackedYear, first_count: Int) {
  require packed.min_count <= first_count <= packed.max_count - 365
  claim if first_count == new_year_count(year) { @is_for(year) }

  layout = layouts[days_in_year(year) - 365]
  (date, count) = (i32(year_unit * year), i32(first_count))
  for batch in 0..batches_in_year {
    invariant every b in 0..batch {
      every k in 0..batch_size {
        @dates[b][k] == date + layout.dates[b][k] and @counts[b][k] == count + layout.days[b][k]
      }
    }

    for k in 0..batch_size { @dates[batch][k] = date + layout.dates[batch][k] }
    for k in 0..batch_size { @counts[batch][k] = count + layout.days[batch][k] }
  }

  prove every batch in 0..batches_in_year {
    every k in 0..batch_size {
      layout.days[batch][k] == min(batch * batch_size + k, days_in_year(year) - 1)
        and stands_for(@dates[batch][k], new_year_count(year) + layout.days[batch][k])
    }
  } by {
    layouts_are_right(days_in_year(year) - 365, batch, k)
    date_in_year(@dates[batch][k], year, layout.dates[batch][k], layout.days[batch][k])
  }
}

pub fn Quiz.last_count(self) -> Int { @counts[batches_in_year - 1][batch_size - 1] }

pub simd fn Quiz.is_passed(self, replies: Replies) -> Bool {
  claim result == @is_answered_by(replies)

  var differences = [i32(0); batch_size]
  for batch in 0..batches_in_year {
    invariant every k in 0..batch_size {
      (differences[k] == 0) == every b in 0..batch { @is_right_at(replies, b, k) }
    }

    for k in 0..batch_size {
      invariant every j in 0..batch_size {
        (differences[j] == 0) == every b in 0..batch + Int(j < k) { @is_right_at(replies, b, j) }
      }

      differences[k] |= replies.counts[batch][k] ^ @counts[batch][k]
      differences[k] |= replies.dates[batch][k] ^ @dates[batch][k]
    }
  }

  var wrong_bits: i32 = 0
  for k in 0..batch_size {
    invariant (wrong_bits == 0) == every j in 0..k { differences[j] == 0 }

    wrong_bits |= differences[k]
  }

  wrong_bits == 0
}
