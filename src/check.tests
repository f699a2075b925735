import ./calendar { DayCount }
import ./eras
import ./faults { Fault, FaultyMethods, wrong_count, wrong_date }

fn mismatch_in(years: Years, faults: [Fault]) -> Mismatch {
  with Ask = FaultyMethods { faults } {
    _ = check(years) catch mismatch { return mismatch }
  }

  panic("the wrong answer was accepted")
}

test "it counts the dates" {
  expect check(Years { first: 2027, last: 2027 }) == 365
  expect check(Years { first: 0, last: 0 }) == 366
  expect check(Years { first: -100, last: -100 }) == 365
  expect check(Years { first: -400, last: 399 }) == 2 * 146_097
}

test "the parts hold each year once, in order" (first: i16, extra_years: u16) {
  years = Years { first, last: Int(first) + extra_years }
  var next = years.first
  for part in split(years) {
    expect part.start == walk.epoch.walk_to(next)
    expect part.last >= next
    next = part.last + 1
  }

  expect next == years.last + 1
}

test "it counts the dates where batches give way to single dates" {
  expect check(Years { first: packed.max_year - 3, last: packed.max_year + 4 }) == 2 * 1461
  expect check(Years { first: packed.min_year - 4, last: packed.min_year + 3 }) == 2 * 1461
}

// The years around the second of these are too far off to pack.
const middle_years: List<Year> = [0, packed.max_year + 400]

test "a wrong count or date is caught, from any method, on any day" (
  method: Method,
  position: u16,
  is_count_wrong: Bool,
) {
  middle = each(middle_years)
  day = eras.to_days(Date(middle - 1, 1, 1)) + each(0, 1095, Int(position) % 1096)
  fault = if is_count_wrong { wrong_count(method, day) } else { wrong_date(method, day, day + 1) }
  expect mismatch_in(Years { first: middle - 1, last: middle + 1 }, [fault]) == fault.mismatch()
}

test "an answer that's no date is caught" {
  fault = Fault { method: each(Method.all), day: 59, count_error: 0, month: 2, day_of_month: 29 }
  expect mismatch_in(Years { first: 1970, last: 1970 }, [fault]).actual.date is none
}

test "the earliest wrong answer is the one that's reported" {
  middle = each(middle_years)
  day = eras.to_days(Date(middle, 1, 2))
  earliest = wrong_date(:eras, day, day + 1)
  later = wrong_count(:walk, day + each(1, 100, 400))
  expect mismatch_in(Years { first: middle, last: middle + 1 }, [later, earliest])
    == earliest.mismatch()
}

test "a wrong answer is caught in each year of a part, and where batches give way to single dates" {
  // A range of 600 years has three in each part.
  middle = each(0, packed.min_year, packed.max_year)
  year = middle + each(-2..3)
  fault = wrong_count(each(Method.all), eras.to_days(Date(year, 12, 31)))
  expect mismatch_in(Years { first: middle - 300, last: middle + 299 }, [fault]) == fault.mismatch()
}

test "a mismatch says what was expected and what came" {
  mismatch = Mismatch {
    method: :tables,
    date: Date(1970, 1, 1),
    day_count: 0,
    actual: Answers { day_count: 1, date: Date(1969, 12, 31) },
  }

  start =
    "1970-01-01 is day 0, but the tables method turned that date into day 1, and that day into "
  expect "{mismatch}" == start + "1969-12-31"
  no_date = Mismatch { ..mismatch, actual: Answers { day_count: 1, date: none } }
  expect "{no_date}" == start + "a date that doesn't exist"
}

// One method leaves the place for this day's count, or its date, as it found it.
data Skipping { method: Method, day: DayCount, is_count_skipped: Bool }

Skipping is Ask {
  forward one_date, whole_sample

  fn whole_year(
    self,
    method: Method,
    questions: Quiz,
    start: NewYear,
    take room: Replies,
  ) -> Replies {
    var replies = Ask.whole_year(method, questions, start, room)
    if method == @method and questions.counts[0].find(i32(@day)) is some(k) {
      if @is_count_skipped {
        replies.counts[0][k] = room.counts[0][k]
      } else {
        replies.dates[0][k] = room.dates[0][k]
      }
    }

    replies
  }
}

test "an answer that was never written is caught, even if it should have been 0" {
  method = each(Method.all)
  with Ask = Skipping { method, day: each(0, 365), is_count_skipped: each(true, false) } {
    expect check(Years { first: 1970, last: 2569 }) fails Mismatch { .. }
  }
}
