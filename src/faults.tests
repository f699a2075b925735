// Wrong answers, for tests of the check. The real methods are asked, and one reply is then spoiled.
import ./asking { Answers, Ask }
import ./calendar { Date, DayCount, days_in_month }
import ./check { Mismatch }
import ./eras
import ./lanes { batch_size }
import ./methods { Method }
import ./packed { month_unit, year_unit }
import ./quiz { Quiz, Replies, batches_in_year }
import ./samples { Direction, Mode, Output, Sample }
import ./walk { NewYear }

// For one day, one method's count is off by count_error, and its date has this month and day.
pub data Fault { method: Method, day: DayCount, count_error: Int, month: Int, day_of_month: Int }

pub fn wrong_count(method: Method, day: DayCount) -> Fault {
  date = eras.to_date(day)
  Fault { method, day, count_error: 1, month: date.month, day_of_month: date.day }
}

pub fn wrong_date(method: Method, day: DayCount, shown_day: DayCount) -> Fault {
  date = eras.to_date(shown_day)
  Fault { method, day, count_error: 0, month: date.month, day_of_month: date.day }
}

fn Fault.answers(self) -> Answers {
  year = eras.to_date(@day).year
  is_real = 1 <= @month <= 12 and 1 <= @day_of_month <= days_in_month(year, @month)
  date: Date? = if is_real { Date(year, @month, @day_of_month) } else { none }
  Answers { day_count: @day + @count_error, date }
}

fn Fault.packed_date(self) -> i32 {
  i32(year_unit * eras.to_date(@day).year + month_unit * @month + @day_of_month)
}

// What the check should report.
pub fn Fault.mismatch(self) -> Mismatch {
  Mismatch { method: @method, date: eras.to_date(@day), day_count: @day, actual: @answers() }
}

// A timed sample's answers are only spoiled in these modes.
pub data FaultyMethods { faults: List<Fault>, modes: List<Mode> = Mode.all }

pub FaultyMethods is Ask {
  fn one_date(self, method: Method, date: Date, day_count: DayCount, start: NewYear) -> Answers {
    fault = @faults.first_where(one => one.method == method and one.day == day_count)
      else return Ask.one_date(method, date, day_count, start)

    fault.answers()
  }

  fn whole_year(
    self,
    method: Method,
    questions: Quiz,
    start: NewYear,
    take room: Replies,
  ) -> Replies {
    var replies = Ask.whole_year(method, questions, start, room)
    for fault in @faults {
      for at in 0..batches_in_year * batch_size {
        (batch, k) = (at / batch_size, at % batch_size)
        if fault.method != method or questions.counts[batch][k] != fault.day { continue }
        replies.counts[batch][k] += i32(fault.count_error)
        replies.dates[batch][k] = fault.packed_date()
      }
    }

    replies
  }

  fn whole_sample(
    self,
    method: Method,
    sample: Sample,
    direction: Direction,
    mode: Mode,
    take room: Output,
  ) -> Output {
    var output = Ask.whole_sample(method, sample, direction, mode, room)
    for fault in @faults {
      if fault.method != method or not @modes.has(mode) { continue }
      at = sample.counts.find(fault.day) else continue
      (batch, k) = (at / batch_size, at % batch_size)
      match (mode, direction) {
        (:in_batches, :to_days) => output.batches[batch][k] += i32(fault.count_error)
        (:in_batches, :to_date) => output.batches[batch][k] = fault.packed_date()
        (:singly, :to_days) => output.counts[at] += fault.count_error
        (:singly, :to_date) =>
          output.dates[at] = fault.answers().date else panic("it's a real date")
      }
    }

    output
  }
}
