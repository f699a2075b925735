// Converts every date in a range of years with every method, in both directions.
//
// The dates are counted off one by one, and each method has to turn a date into its count and that
// count into the date. So the methods agree with each other, they round-trip, and no day is
// skipped. A year goes in batches, as the timed dates do, unless it's too far off to pack.
import parallel
import ./asking { Answers, Ask }
import ./calendar { Date, Year, days_in_month }
import ./lanes { batch_size }
import ./methods { Method }
import ./packed { PackedYear }
import ./quiz { Quiz, Replies, batches_in_year }
import ./walk { NewYear }

// Enough parts to keep every core busy until the end.
const max_parts = 256

pub data Years { first: Year, last: Year } where first <= last

pub data Mismatch { method: Method, date: Date, day_count: Int, actual: Answers }

pub Mismatch is Shown {
  fn text(self) -> Text {
    actual_date = if @actual.date is some(date) { "{date}" } else { "a date that doesn't exist" }
    "{@date} is day {@day_count}, but the {@method.name} method turned that date "
      + "into day {@actual.day_count}, and that day into {actual_date}"
  }
}

// A run of years that one core checks.
data Part { start: NewYear, last: Year }

// Returns how many dates were checked, or fails with the earliest one that was converted wrongly.
pub fn check(years: Years) -> Int fails Mismatch { parallel.map(split(years), check_part).sum() }

fn split(years: Years) -> List<Part> {
  part_size = (years.last - years.first + 1).ceil_div(max_parts)
  var parts = List<Part>(), start = walk.epoch
  for first in years.first..=years.last by part_size {
    start = start.walk_to(first)
    parts.push(Part { start, last: min(first + part_size - 1, years.last) })
  }

  parts
}

// The walk moves along with the year. Setting out from 1970 for each date would make the time grow
// with the square of the range.
fn check_part(part: Part) -> Int {
  var start = part.start, day_count = part.start.day_count
  var questions = Quiz {}, replies = Replies {}
  for year in part.start.year..=part.last {
    start = start.walk_to(year)
    if PackedYear.of(year) is some(packed_year) {
      questions.set_year(packed_year, day_count)
      replies = check_batches(questions, start, replies)
      day_count = questions.last_count() + 1
    } else {
      day_count = check_singly(start, day_count)
    }
  }

  day_count - part.start.day_count
}

// Puts one year's quiz to each method. Returns the room for the replies, to be used again.
inline fn check_batches(questions: Quiz, start: NewYear, take room: Replies) -> Replies {
  var mismatches = List<Mismatch>()
  for method in Method.all {
    room = Ask.whole_year(method, questions, start, room)
    if not questions.is_passed(room) { mismatches.push(first_mismatch(method, questions, room)) }
  }

  if mismatches.min_by(mismatch => mismatch.day_count) is some(earliest) { fail earliest }
  room
}

// Checks one year, whose first day should have this count. Returns the next year's first count.
fn check_singly(start: NewYear, first_count: Int) -> Int {
  var day_count = first_count
  for month in 1..=12 {
    for day in 1..=days_in_month(start.year, month) {
      date = Date(start.year, month, day)
      for method in Method.all {
        actual = Ask.one_date(method, date, day_count, start)
        if actual != (Answers { day_count, date }) {
          fail Mismatch { method, date, day_count, actual }
        }
      }

      day_count += 1
    }
  }

  day_count
}

fn first_mismatch(method: Method, questions: Quiz, replies: Replies) -> Mismatch {
  for batch in 0..batches_in_year {
    for k in 0..batch_size {
      date = packed.unpack(questions.dates[batch][k]) else panic("a quiz holds only real dates")
      day_count = questions.counts[batch][k]
      actual = Answers {
        day_count: replies.counts[batch][k],
        date: packed.unpack(replies.dates[batch][k]),
      }

      if actual != (Answers { day_count, date }) {
        return Mismatch { method, date, day_count, actual }
      }
    }
  }

  panic("some answer is wrong")
}
