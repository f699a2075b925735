// How the check and the timer put their questions to a method.
//
// The real methods are never wrong, so a check that missed wrong answers would pass with them. This
// port lets a test spoil an answer on its way back, and makes a proof allow for any answer at all.
import ./calendar { Date, DayCount }
import ./methods { Method }
import ./quiz { Quiz, Replies }
import ./samples { Direction, Mode, Output, Sample }
import ./walk { NewYear }

// What a method gave for a date, and for that date's day count, which may not be a date at all.
pub data Answers { day_count: Int, date: Date? }

pub port Ask {
  one_date(method: Method, date: Date, day_count: DayCount, start: NewYear) pure -> Answers

  // The replies are written over `room`, since clearing new ones slows the check by a seventh.
  whole_year(method: Method, questions: Quiz, start: NewYear, take room: Replies) pure -> Replies

  // This is the call that's timed.
  whole_sample(
    method: Method,
    sample: Sample,
    direction: Direction,
    mode: Mode,
    take room: Output,
  ) pure -> Output
}

default Ask = RealMethods {}

type RealMethods {}

// Each answer is the one that the method in question gave.
RealMethods is Ask {
  inline fn one_date(
    self,
    method: Method,
    date: Date,
    day_count: DayCount,
    start: NewYear,
  ) -> Answers {
    claim Method.to_days(method, date) returned (result.day_count)
    claim any Method.to_date(asked, count) returned answer {
      asked == method and count == day_count and result.date == answer
    }

    Answers { day_count: method.to_days(date, start), date: method.to_date(day_count, start) }
  }

  inline fn whole_year(
    self,
    method: Method,
    questions: Quiz,
    start: NewYear,
    take room: Replies,
  ) -> Replies {
    claim any Method.all_to_days(asked, dates, _, counts) returned _ {
      asked == method and dates == questions.dates and counts == result.counts
    }

    claim any Method.all_to_dates(asked, counts, _, dates) returned _ {
      asked == method and counts == questions.counts and dates == result.dates
    }

    method.all_to_days(questions.dates, start, edit room.counts)
    method.all_to_dates(questions.counts, start, edit room.dates)
    room
  }

  fn whole_sample(
    self,
    method: Method,
    sample: Sample,
    direction: Direction,
    mode: Mode,
    take room: Output,
  ) -> Output {
    claim Sample.convert.calls.size == 1
    claim Sample.convert(sample, method, direction, mode) returned (result)

    sample.convert(method, direction, mode, room)
  }
}
