// One year's dates and their day counts, in batches, for the check to put to each method. They're
// counted off from the calendar, with no help from any method.
import ./calendar { Year, days_in_month, days_in_year }
import ./lanes { batch_size }
import ./packed { Converted, Counts, Dates, PackedYear, month_unit, year_unit }

// December 31 is repeated to fill the last of them.
pub const batches_in_year = (366 + batch_size - 1) / batch_size

pub data Quiz {
  dates: [Dates; batches_in_year] = [[0; batch_size]; batches_in_year],
  counts: [Counts; batches_in_year] = [[0; batch_size]; batches_in_year],
}

// What a method made of a quiz's dates, and of its counts.
pub data Replies {
  counts: [Converted; batches_in_year] = [[0; batch_size]; batches_in_year],
  dates: [Converted; batches_in_year] = [[0; batch_size]; batches_in_year],
}

type DayOfYear = i32 where 0 <= it <= 365
type MonthAndDay = i32 where 0 <= it < year_unit

// A quiz with the year left out.
data Layout {
  days: [[DayOfYear; batch_size]; batches_in_year],
  dates: [[MonthAndDay; batch_size]; batches_in_year],
}

// A common year's, and then a leap year's.
const layouts: [Layout; 2] = [lay_out(2023), lay_out(2024)]

fn lay_out(year: Year) -> Layout {
  var layout = Layout {
    days: [[DayOfYear(days_in_year(year) - 1); batch_size]; batches_in_year],
    dates: [[MonthAndDay(month_unit * 12 + 31); batch_size]; batches_in_year],
  }

  var at = 0
  for month in 1..=12 {
    for day in 1..=days_in_month(year, month) {
      layout.days[at / batch_size][at % batch_size] = DayOfYear(at)
      layout.dates[at / batch_size][at % batch_size] = MonthAndDay(month_unit * month + day)
      at += 1
    }
  }

  layout
}

// Sets the quiz to a year whose first day has this count.
pub simd fn Quiz.set_year(edit self, year: PackedYear, first_count: Int) {
  require packed.min_count <= first_count <= packed.max_count - 365

  layout = layouts[days_in_year(year) - 365]
  (date, count) = (i32(year_unit * year), i32(first_count))
  for batch in 0..batches_in_year {
    for k in 0..batch_size { @dates[batch][k] = date + layout.dates[batch][k] }
    for k in 0..batch_size { @counts[batch][k] = count + layout.days[batch][k] }
  }
}

pub fn Quiz.last_count(self) -> Int { @counts[batches_in_year - 1][batch_size - 1] }

pub simd fn Quiz.is_passed(self, replies: Replies) -> Bool {
  var differences = [i32(0); batch_size]
  for batch in 0..batches_in_year {
    for k in 0..batch_size {
      differences[k] |= replies.counts[batch][k] ^ @counts[batch][k]
      differences[k] |= replies.dates[batch][k] ^ @dates[batch][k]
    }
  }

  var wrong_bits: i32 = 0
  for k in 0..batch_size { wrong_bits |= differences[k] }
  wrong_bits == 0
}
