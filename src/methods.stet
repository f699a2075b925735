// The three methods, for code that treats them alike. They all give the same answers, so only the
// claims about calls can tell that a name runs its own method, and no other.
import ./calendar { Date, DayCount }
import ./counting { count_of }
import ./eras
import ./eras_batch
import ./packed { Converted, Counts, Dates, are_counts_of, are_dates_of }
import ./tables
import ./tables_batch
import ./walk { NewYear }
import ./walk_batch

pub type Method = walk | tables | eras

// Only the walk uses `start`, which is where it sets out from.
pub inline fn Method.to_days(self, date: Date, start: NewYear) -> Int {
  claim result == count_of(date)
  claim NewYear.to_days.calls.size == Int(self is :walk)
  claim tables.to_days.calls.size == Int(self is :tables)
  claim eras.to_days.calls.size == Int(self is :eras)
  claim never panics
  claim terminates

  match self {
    :walk => start.to_days(date)
    :tables => tables.to_days(date)
    :eras => eras.to_days(date)
  }
}

pub inline fn Method.to_date(self, day_count: DayCount, start: NewYear) -> Date {
  claim count_of(result) == day_count
  claim NewYear.to_date.calls.size == Int(self is :walk)
  claim tables.to_date.calls.size == Int(self is :tables)
  claim eras.to_date.calls.size == Int(self is :eras)
  claim never panics
  claim terminates

  match self {
    :walk => start.to_date(day_count)
    :tables => tables.to_date(day_count)
    :eras => eras.to_date(day_count)
  }
}

// Counts up by a step that the compiler doesn't see is 1. It would vectorize a plain loop, and so
// convert several dates side by side. slow/one_at_a_time.sh checks that it hasn't.
inline fn one_by_one(size: Size, convert: fn(Int)) {
  step = min(size, 1)
  var i = 0
  while i < size {
    convert(i)
    i += step
  }
}

// These convert one date at a time. Each method has a loop of its own, so that choosing the method
// isn't part of the time.
pub fn Method.each_to_days(self, dates: [Date], start: NewYear, edit counts: [Int]) {
  require counts.size == dates.size
  claim every i in 0..dates.size { counts[i] == count_of(dates[i]) }
  claim NewYear.to_days.calls.size == if self is :walk { dates.size } else { 0 }
  claim tables.to_days.calls.size == if self is :tables { dates.size } else { 0 }
  claim eras.to_days.calls.size == if self is :eras { dates.size } else { 0 }
  claim before NewYear.to_days(from, _) { from == start }
  claim never panics
  claim terminates

  match self {
    :walk => one_by_one(dates.size, i => { counts[i] = start.to_days(dates[i]) })
    :tables => one_by_one(dates.size, i => { counts[i] = tables.to_days(dates[i]) })
    :eras => one_by_one(dates.size, i => { counts[i] = eras.to_days(dates[i]) })
  }
}

pub fn Method.each_to_date(self, counts: [DayCount], start: NewYear, edit dates: [Date]) {
  require dates.size == counts.size
  claim every i in 0..counts.size { count_of(dates[i]) == counts[i] }
  claim NewYear.to_date.calls.size == if self is :walk { counts.size } else { 0 }
  claim tables.to_date.calls.size == if self is :tables { counts.size } else { 0 }
  claim eras.to_date.calls.size == if self is :eras { counts.size } else { 0 }
  claim before NewYear.to_date(from, _) { from == start }
  claim never panics
  claim terminates

  match self {
    :walk => one_by_one(counts.size, i => { dates[i] = start.to_date(counts[i]) })
    :tables => one_by_one(counts.size, i => { dates[i] = tables.to_date(counts[i]) })
    :eras => one_by_one(counts.size, i => { dates[i] = eras.to_date(counts[i]) })
  }
}

// These convert batches of packed dates.
pub fn Method.all_to_days(self, dates: [Dates], start: NewYear, edit counts: [Converted]) {
  require counts.size == dates.size, packed.min_year <= start.year <= packed.max_year
  claim every i in 0..dates.size { are_counts_of(dates[i], counts[i]) }
  claim walk_batch.all_to_days.calls.size == Int(self is :walk)
  claim tables_batch.all_to_days.calls.size == Int(self is :tables)
  claim eras_batch.all_to_days.calls.size == Int(self is :eras)
  claim before walk_batch.all_to_days(_, from) { from == start }
  claim never panics
  claim terminates

  match self {
    :walk => walk_batch.all_to_days(dates, start, edit counts)
    :tables => tables_batch.all_to_days(dates, edit counts)
    :eras => eras_batch.all_to_days(dates, edit counts)
  }
}

pub fn Method.all_to_dates(self, counts: [Counts], start: NewYear, edit dates: [Converted]) {
  require dates.size == counts.size, packed.min_year <= start.year <= packed.max_year
  claim every i in 0..counts.size { are_dates_of(counts[i], dates[i]) }
  claim walk_batch.all_to_dates.calls.size == Int(self is :walk)
  claim tables_batch.all_to_dates.calls.size == Int(self is :tables)
  claim eras_batch.all_to_dates.calls.size == Int(self is :eras)
  claim before walk_batch.all_to_dates(_, from) { from == start }
  claim never panics
  claim terminates

  match self {
    :walk => walk_batch.all_to_dates(counts, start, edit dates)
    :tables => tables_batch.all_to_dates(counts, edit dates)
    :eras => eras_batch.all_to_dates(counts, edit dates)
  }
}
