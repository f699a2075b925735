// One year's dates and their day counts, in batches, for the check to put to each method. They're
// counted off from the calendar, with no help from any method.
import ./calendar { Year, days_in_month, days_in_year }
import ./counting { days_before_month, new_year_count, year_length }
import ./lanes { batch_size }
import ./packed { Converted, Counts, Dates, PackedYear, month_unit, stands_for, year_unit }

// December 31 is repeated to fill the last of them.
pub const batches_in_year = (366 + batch_size - 1) / batch_size

pub data Quiz {
  dates: [Dates; batches_in_year] = [[0; batch_size]; batches_in_year],
  counts: [Counts; batches_in_year] = [[0; batch_size]; batches_in_year],
}

// What a method made of a quiz's dates, and of its counts. Until then, they're wrong for any quiz.
pub data Replies {
  counts: [Converted; batches_in_year] = [[i32.min_value(); batch_size]; batches_in_year],
  dates: [Converted; batches_in_year] = [[i32.min_value(); batch_size]; batches_in_year],
}

// In the order of Method.all. Each method writes over its own replies from the year before. If they
// shared them, one that wrote nothing would pass with another's answers.
pub type AllReplies = [Replies; 3]

// Whether every reply is earlier than this year, so that none is right for its quiz.
pub spec fn Replies.are_before(self, year: Int) -> Bool {
  every batch in 0..batches_in_year {
    every k in 0..batch_size {
      @counts[batch][k] < new_year_count(year) and @dates[batch][k] < year_unit * year
    }
  }
}

type DayOfYear = i32 where 0 <= it <= 365
type MonthAndDay = i32 where 0 <= it < year_unit

// A quiz with the year left out.
data Layout {
  days: [[DayOfYear; batch_size]; batches_in_year],
  dates: [[MonthAndDay; batch_size]; batches_in_year],
}

// A common year's, and then a leap year's.
const layouts: [Layout; 2] = [lay_out(2023), lay_out(2024)]

fn lay_out(year: Year) -> Layout {
  var layout = Layout {
    days: [[DayOfYear(days_in_year(year) - 1); batch_size]; batches_in_year],
    dates: [[MonthAndDay(month_unit * 12 + 31); batch_size]; batches_in_year],
  }

  var at = 0
  for month in 1..=12 {
    for day in 1..=days_in_month(year, month) {
      layout.days[at / batch_size][at % batch_size] = DayOfYear(at)
      layout.dates[at / batch_size][at % batch_size] = MonthAndDay(month_unit * month + day)
      at += 1
    }
  }

  layout
}

// Whether the quiz has each day of this year in order, as a date and as a count, and then the last
// one again.
pub spec fn Quiz.is_for(self, year: Int) -> Bool {
  every batch in 0..batches_in_year {
    every k in 0..batch_size {
      @counts[batch][k]
          == new_year_count(year) + min(batch * batch_size + k, days_in_year(year) - 1)
        and stands_for(@dates[batch][k], @counts[batch][k])
    }
  }
}

// Whether each date was turned into its count, and each count into its date.
pub spec fn Quiz.is_answered_by(self, replies: Replies) -> Bool {
  every batch in 0..batches_in_year {
    every k in 0..batch_size { @is_right_at(replies, batch, k) }
  }
}

spec fn Quiz.is_right_at(self, replies: Replies, batch: Int, k: Int) -> Bool {
  require 0 <= batch < batches_in_year, 0 <= k < batch_size

  replies.counts[batch][k] == @counts[batch][k] and replies.dates[batch][k] == @dates[batch][k]
}

pub proof fn right_replies_go_stale(questions: Quiz, replies: Replies, year: Int) {
  require questions.is_for(year), questions.is_answered_by(replies)
  claim replies.are_before(year + 1)

  year_length(year)
}

spec fn is_day_of_year(month_and_day: Int, day_of_year: Int, leap_days: Int) -> Bool {
  (month, day) = (month_and_day / month_unit, month_and_day % month_unit)
  1 <= month <= 12
    and day >= 1
    and day_of_year == days_before_month(leap_days == 1, month) + day - 1
    and day_of_year < days_before_month(leap_days == 1, month + 1)
}

proof fn layouts_are_right(leap_days: Int, batch: Int, k: Int) {
  require 0 <= leap_days <= 1, 0 <= batch < batches_in_year, 0 <= k < batch_size

  spec layout = layouts[leap_days]
  claim layout.days[batch][k] == min(batch * batch_size + k, 364 + leap_days)
  claim is_day_of_year(layout.dates[batch][k], layout.days[batch][k], leap_days)
}

proof fn date_in_year(date: i32, year: Int, month_and_day: MonthAndDay, day_of_year: Int) {
  require date == year_unit * year + month_and_day
  require is_day_of_year(month_and_day, day_of_year, days_in_year(year) - 365)
  claim stands_for(date, new_year_count(year) + day_of_year)
}

// Sets the quiz to a year whose first day has this count.
pub simd fn Quiz.set_year(edit self, year: PackedYear, first_count: Int) {
  require packed.min_count <= first_count <= packed.max_count - 365
  claim if first_count == new_year_count(year) { @is_for(year) }

  layout = layouts[days_in_year(year) - 365]
  (date, count) = (i32(year_unit * year), i32(first_count))
  for batch in 0..batches_in_year {
    invariant every b in 0..batch {
      every k in 0..batch_size {
        @dates[b][k] == date + layout.dates[b][k] and @counts[b][k] == count + layout.days[b][k]
      }
    }

    for k in 0..batch_size { @dates[batch][k] = date + layout.dates[batch][k] }
    for k in 0..batch_size { @counts[batch][k] = count + layout.days[batch][k] }
  }

  prove every batch in 0..batches_in_year {
    every k in 0..batch_size {
      layout.days[batch][k] == min(batch * batch_size + k, days_in_year(year) - 1)
        and stands_for(@dates[batch][k], new_year_count(year) + layout.days[batch][k])
    }
  } by {
    layouts_are_right(days_in_year(year) - 365, batch, k)
    date_in_year(@dates[batch][k], year, layout.dates[batch][k], layout.days[batch][k])
  }
}

pub fn Quiz.last_count(self) -> Int { @counts[batches_in_year - 1][batch_size - 1] }

// Whether a lane is right in the first n rows of replies, taking each batch's three together.
spec fn Quiz.is_lane_right(self, all_replies: AllReplies, k: Int, n: Int) -> Bool {
  opaque

  require 0 <= k < batch_size

  every batch in 0..batches_in_year {
    every i in 0..3 {
      if 3 * batch + i < n { @is_right_at(all_replies[i], batch, k) }
    }
  }
}

proof fn one_more_row(questions: Quiz, all_replies: AllReplies, batch: Int, i: Int, k: Int) {
  require 0 <= batch < batches_in_year, 0 <= i < 3, 0 <= k < batch_size
  claim questions.is_lane_right(all_replies, k, 3 * batch + i + 1)
    == (questions.is_lane_right(all_replies, k, 3 * batch + i)
      and questions.is_right_at(all_replies[i], batch, k))
}

pub simd fn Quiz.is_passed(self, all_replies: AllReplies) -> Bool {
  claim result == every i in 0..3 { @is_answered_by(all_replies[i]) }

  var differences = [i32(0); batch_size]
  for batch in 0..batches_in_year {
    for i in 0..3 {
      for k in 0..batch_size {
        // A lane is 0 for as long as every reply in it has been right.
        invariant every j in 0..batch_size {
          (differences[j] == 0) == @is_lane_right(all_replies, j, 3 * batch + i + Int(j < k))
        }

        proof one_more_row(self, all_replies, batch, i, k)
        differences[k] |= all_replies[i].counts[batch][k] ^ @counts[batch][k]
        differences[k] |= all_replies[i].dates[batch][k] ^ @dates[batch][k]
      }
    }
  }

  var wrong_bits: i32 = 0
  for k in 0..batch_size {
    invariant (wrong_bits == 0) == every j in 0..k { differences[j] == 0 }

    wrong_bits |= differences[k]
  }

  wrong_bits == 0
}
