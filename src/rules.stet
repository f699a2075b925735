// The rules in SPEC.md, proved for every method and every date. They hold wherever the walk starts.
import ./calendar { Date, DayCount, Year, days_in_month }
import ./counting { count_of, counts_differ, new_year_count, year_length }
import ./lanes { batch_size }
import ./methods { Method }
import ./packed { Converted, Counts, Dates, are_counts_of, are_dates_of, pack, unpack }
import ./quiz { Quiz, Replies }
import ./walk { NewYear }

pub proof fn dates_round_trip(method: Method, start: NewYear, date: Date) {
  claim method.to_date(method.to_days(date, start), start) == date

  counts_differ(date, method.to_date(method.to_days(date, start), start))
}

pub proof fn counts_round_trip(method: Method, start: NewYear, day_count: DayCount) {
  claim method.to_days(method.to_date(day_count, start), start) == day_count
}

// This repeats the leap rule on purpose, so that a slip in the calendar's own can't hide.
pub proof fn february_follows_the_leap_rule(method: Method, start: NewYear, year: Year) {
  spec has_leap_day =
    (year.floor_mod(4) == 0 and year.floor_mod(100) != 0) or year.floor_mod(400) == 0
  spec length = if has_leap_day { 29 } else { 28 }
  claim days_in_month(year, 2) == length
  claim method.to_days(Date(year, 3, 1), start) - method.to_days(Date(year, 2, 1), start) == length
}

pub proof fn other_months_never_change(year: Year) {
  claim every month in [4, 6, 9, 11] { days_in_month(year, month) == 30 }
  claim every month in [1, 3, 5, 7, 8, 10, 12] { days_in_month(year, month) == 31 }
}

pub proof fn methods_agree(method: Method, start: NewYear, date: Date, day_count: DayCount) {
  claim method.to_days(date, start) == walk.to_days(date)
  claim method.to_date(day_count, start) == walk.to_date(day_count)

  counts_differ(method.to_date(day_count, start), walk.to_date(day_count))
}

spec fn is_day_after(today: Date, next: Date) -> Bool {
  if today.day < days_in_month(today.year, today.month) {
    (next.year, next.month, next.day) == (today.year, today.month, today.day + 1)
  } else if today.month < 12 {
    (next.year, next.month, next.day) == (today.year, today.month + 1, 1)
  } else {
    (next.year, next.month, next.day) == (today.year + 1, 1, 1)
  }
}

pub proof fn counts_are_consecutive(method: Method, start: NewYear, today: Date, next: Date) {
  require is_day_after(today, next)
  claim method.to_days(next, start) == method.to_days(today, start) + 1

  year_length(today.year)
}

pub proof fn counts_start_in_1970(method: Method, start: NewYear) {
  claim method.to_days(Date(1970, 1, 1), start) == 0
}

// The methods claim `are_counts_of` and `are_dates_of` for their batches. These two show that such
// answers are the walk's, so the rules above hold for batches too.
pub proof fn batch_counts_agree(dates: Dates, counts: Converted, k: Int, date: Date) {
  require are_counts_of(dates, counts), 0 <= k < batch_size
  require packed.min_year <= date.year <= packed.max_year, dates[k] == pack(date)
  claim counts[k] == walk.to_days(date)
}

pub proof fn batch_dates_agree(counts: Counts, dates: Converted, k: Int) {
  require are_dates_of(counts, dates), 0 <= k < batch_size
  claim unpack(dates[k]) == walk.to_date(counts[k])

  if unpack(dates[k]) is some(date) { counts_differ(date, walk.to_date(counts[k])) }
}

pub proof fn packing_loses_nothing(date: Date) {
  require packed.min_year <= date.year <= packed.max_year
  claim unpack(pack(date)) == date
}

// `check` claims that each method passed a quiz for each year that can be packed. This shows that
// it was then asked about every date in that year, and gave the walk's answers.
pub proof fn quizzes_leave_no_date_out(questions: Quiz, replies: Replies, date: Date) {
  require questions.is_for(date.year), questions.is_answered_by(replies)

  spec day_of_year = count_of(date) - new_year_count(date.year)
  spec batch = day_of_year / batch_size
  spec k = day_of_year % batch_size
  claim unpack(questions.dates[batch][k]) == date and replies.counts[batch][k] == walk.to_days(date)
  claim questions.counts[batch][k] == walk.to_days(date) and unpack(replies.dates[batch][k]) == date

  if unpack(questions.dates[batch][k]) is some(asked) { counts_differ(asked, date) }
}
