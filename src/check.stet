// Converts every date in a range of years with every method, in both directions.
//
// The dates are counted off one by one, and each method has to turn a date into its count and that
// count into the date. So the methods agree with each other, they round-trip, and no day is
// skipped. A year goes in batches, as the timed dates do, unless it's too far off to pack.
import parallel
import ./asking { Answers, Ask }
import ./calendar { Date, Year, days_in_month, is_leap, Years }
import ./counting { count_of, days_before_month, new_year_count, year_length }
import ./lanes { batch_size }
import ./methods { Method }
import ./packed { PackedYear }
import ./quiz { AllReplies, Quiz, Replies, batches_in_year }
import ./walk { NewYear }

// Enough parts to keep every core busy until the end.
const max_parts = 256

pub data Mismatch { method: Method, date: Date, day_count: Int, actual: Answers }

pub Mismatch is Shown {
  fn text(self) -> Text {
    actual_date = if @actual.date is some(date) { "{date}" } else { "a date that doesn't exist" }
    "{@date} is day {@day_count}, but the {@method.name} method turned that date "
      + "into day {@actual.day_count}, and that day into {actual_date}"
  }
}

// A run of years that one core checks.
data Part { start: NewYear, last: Year } where start.year <= last

// Nothing is known of what `Ask` answers, so code can only prove these two by asking and looking.
// No right answer is in the room beforehand, so the method has to write each one.
spec fn passes_quiz(method: Method, year: Int) -> Bool {
  any questions: Quiz {
    any start: NewYear {
      any room: Replies {
        questions.is_for(year)
          and room.are_before(year)
          and questions.is_answered_by(Ask.whole_year(method, questions, start, room))
      }
    }
  }
}

spec fn converts_singly(method: Method, date: Date) -> Bool {
  any start: NewYear {
    Ask.one_date(method, date, count_of(date), start) is Answers { day_count, date: some(answer) }
      and day_count == count_of(date)
      and answer == date
  }
}

// Whether every method gave the right answer for every date in this year, in both directions.
spec fn is_checked(year: Int) -> Bool {
  opaque

  every method: Method {
    if packed.min_year <= year <= packed.max_year {
      passes_quiz(method, year)
    } else {
      every date: Date {
        if date.year == year { converts_singly(method, date) }
      }
    }
  }
}

// Returns how many dates were checked, or fails with the earliest one that was converted wrongly.
pub fn check(years: Years) -> Int fails Mismatch {
  claim if succeeds {
    every year in years.first..=years.last { is_checked(year) }
  }

  claim if succeeds {
    result == new_year_count(years.last + 1) - new_year_count(years.first)
  }

  parts = split(years)
  counts = parallel.map(parts, check_part)

  // Each part is checked, so all the years up to its end are, and the counts so far add up.
  prove every i in 0..parts.size {
    counts[i] == new_year_count(parts[i].last + 1) - new_year_count(parts[i].start.year)
      and every year in parts[i].start.year..=parts[i].last { is_checked(year) }
  }

  prove every i in 0..parts.size {
    every year in years.first..=parts[i].last { is_checked(year) }
  }

  prove every i in 0..parts.size {
    counts[..i + 1].sum() == new_year_count(parts[i].last + 1) - new_year_count(years.first)
  }

  counts.sum()
}

// Whether the parts follow each other from the first year through the last, with none left out.
spec fn are_parts_of(parts: [Part], first: Int, last: Int) -> Bool {
  if parts.size == 0 { return last == first - 1 }
  parts[0].start.year == first
    and parts[parts.size - 1].last == last
    and every i in 1..parts.size { parts[i].start.year == parts[i - 1].last + 1 }
}

fn split(years: Years) -> List<Part> {
  claim are_parts_of(result, years.first, years.last)

  part_size = (years.last - years.first + 1).ceil_div(max_parts)
  var parts = List<Part>(), start = walk.epoch
  for first in years.first..=years.last by part_size {
    start = start.walk_to(first)
    parts.push(Part { start, last: min(first + part_size - 1, years.last) })
  }

  parts
}

// The walk moves along with the year. Setting out from 1970 for each date would make the time grow
// with the square of the range.
fn check_part(part: Part) -> Int {
  claim if succeeds {
    every year in part.start.year..=part.last { is_checked(year) }
  }

  claim if succeeds {
    result == new_year_count(part.last + 1) - new_year_count(part.start.year)
  }

  var start = part.start, day_count = part.start.day_count
  var questions = Quiz {}, all_replies: AllReplies = [Replies {}; 3]
  for year in part.start.year..part.last + 1 {
    // The count is kept by counting off days, and never taken from a method.
    invariant day_count == new_year_count(year)
    invariant every earlier in part.start.year..year { is_checked(earlier) }
    invariant every replies in all_replies { replies.are_before(max(year, packed.min_year)) }

    proof year_length(year)
    start = start.walk_to(year)
    if PackedYear.of(year) is some(packed_year) {
      questions.set_year(packed_year, day_count)
      check_batches(questions, start, edit all_replies)
      day_count = questions.last_count() + 1
    } else {
      day_count = check_singly(start, day_count)
    }
  }

  day_count - part.start.day_count
}

// Puts one year's quiz to each method.
inline fn check_batches(questions: Quiz, start: NewYear, edit all_replies: AllReplies) {
  proved require questions.is_for(start.year)
  proved require every replies in all_replies { replies.are_before(start.year) }
  claim if succeeds {
    every method: Method { passes_quiz(method, start.year) }
      and every replies in all_replies { replies.are_before(start.year + 1) }
  }

  spec stale = all_replies
  for i, method in Method.all {
    invariant every j in 0..3 {
      all_replies[j]
        == if j < i { Ask.whole_year(Method.all[j], questions, start, stale[j]) } else { stale[j] }
    }

    all_replies[i] = Ask.whole_year(method, questions, start, all_replies[i])
  }

  if not questions.is_passed(all_replies) { fail earliest_mismatch(questions, all_replies) }
  prove every i in 0..3 { all_replies[i].are_before(start.year + 1) } by {
    quiz.right_replies_go_stale(questions, all_replies[i], start.year)
  }
}

// Whether every method was right about the year's dates before this count.
spec fn converts_up_to(year: Int, end_count: Int) -> Bool {
  every method: Method {
    every date: Date {
      if date.year == year and count_of(date) < end_count { converts_singly(method, date) }
    }
  }
}

// Checks one year, whose first day should have this count. Returns the next year's first count.
fn check_singly(start: NewYear, first_count: Int) -> Int {
  proved require first_count == new_year_count(start.year)
  claim if succeeds {
    converts_up_to(start.year, result) and result == new_year_count(start.year + 1)
  }

  var day_count = first_count
  for month in 1..13 {
    invariant day_count == first_count + days_before_month(is_leap(start.year), month)
    invariant converts_up_to(start.year, day_count)

    for day in 1..days_in_month(start.year, month) + 1 {
      invariant day_count == first_count + days_before_month(is_leap(start.year), month) + day - 1
      invariant converts_up_to(start.year, day_count)

      date = Date(start.year, month, day)
      for i, method in Method.all {
        invariant every j in 0..i { converts_singly(Method.all[j], date) }

        actual = Ask.one_date(method, date, day_count, start)
        if actual != (Answers { day_count, date }) {
          fail Mismatch { method, date, day_count, actual }
        }
      }

      day_count += 1
    }
  }

  day_count
}

fn earliest_mismatch(questions: Quiz, all_replies: AllReplies) -> Mismatch {
  for batch in 0..batches_in_year {
    for k in 0..batch_size {
      date = packed.unpack(questions.dates[batch][k]) else panic("a quiz holds only real dates")
      day_count = questions.counts[batch][k]
      for i, method in Method.all {
        replies = all_replies[i]
        actual = Answers {
          day_count: replies.counts[batch][k],
          date: packed.unpack(replies.dates[batch][k]),
        }

        if actual != (Answers { day_count, date }) {
          return Mismatch { method, date, day_count, actual }
        }
      }
    }
  }

  panic("some answer is wrong")
}
