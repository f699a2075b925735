// Converts every date in a range of years with every method, in both directions.
//
// The dates are counted off one by one, and each method has to turn a date into its count and that
// count into the date. So the methods agree with each other, they round-trip, and no day is
// skipped.
import parallel
import ./calendar { Date, DayCount, Year, days_in_month }
import ./methods { Method }
import ./walk { NewYear }

// Enough parts to keep every core busy until the end.
const max_parts = 256

pub data Years { first: Year, last: Year } where first <= last

// What a method gave for a date, and for that date's day count.
pub data Answers { day_count: Int, date: Date }

pub data Mismatch { method: Method, expected: Answers, actual: Answers }

pub Mismatch is Shown {
  fn text(self) -> Text {
    "{@expected.date} is day {@expected.day_count}, but the {@method.name} method turned that date "
      + "into day {@actual.day_count}, and that day into {@actual.date}"
  }
}

// A run of years that one core checks.
data Part { start: NewYear, last: Year }

// Returns how many dates were checked, or fails with the earliest one that was converted wrongly.
pub fn check(years: Years) -> Int fails Mismatch { check_with(years, convert) }

inline fn convert(method: Method, date: Date, day_count: DayCount, start: NewYear) -> Answers {
  Answers { day_count: method.to_days(date, start), date: method.to_date(day_count, start) }
}

// The real methods are never wrong, so tests pass their own `answer`.
fn check_with(years: Years, answer: pure fn(Method, Date, DayCount, NewYear) -> Answers) -> Int {
  parallel.map(split(years), part => check_part(part, answer)).sum()
}

fn split(years: Years) -> List<Part> {
  part_size = (years.last - years.first + 1).ceil_div(max_parts)
  var parts = List<Part>(), start = walk.epoch
  for first in years.first..=years.last by part_size {
    start = start.walk_to(first)
    parts.push(Part { start, last: min(first + part_size - 1, years.last) })
  }

  parts
}

// The walk moves along with the year. Setting out from 1970 for each date would make the time grow
// with the square of the range.
fn check_part(part: Part, answer: pure fn(Method, Date, DayCount, NewYear) -> Answers) -> Int {
  var start = part.start, day_count = part.start.day_count
  for year in part.start.year..=part.last {
    start = start.walk_to(year)
    for month in 1..=12 {
      for day in 1..=days_in_month(year, month) {
        expected = Answers { day_count, date: Date(year, month, day) }
        for method in Method.all {
          actual = answer(method, expected.date, day_count, start)
          if actual != expected { fail Mismatch { method, expected, actual } }
        }

        day_count += 1
      }
    }
  }

  day_count - part.start.day_count
}
