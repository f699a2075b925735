// The three methods, for code that treats them alike. They all give the same answers, so only the
// claims about calls can tell that a name runs its own method, and no other.
import ./calendar { Date, DayCount }
import ./counting { count_of }
import ./eras
import ./eras_batch
import ./packed { Converted, Counts, Dates, are_counts_of, are_dates_of }
import ./tables
import ./tables_batch
import ./walk { NewYear }
import ./walk_batch

pub type Method = walk | tables | eras

// Only the walk uses `start`, which is where it sets out from.
pub inline fn Method.to_days(self, date: Date, start: NewYear) -> Int {
  claim result == count_of(date)
  claim NewYear.to_days.calls.size == Int(self is :walk)
  claim tables.to_days.calls.size == Int(self is :tables)
  claim eras.to_days.calls.size == Int(self is :eras)
  claim never panics
  claim terminates

  match self {
    :walk => start.to_days(date)
    :tables => tables.to_days(date)
    :eras => eras.to_days(date)
  }
}

pub inline fn Method.to_date(self, day_count: DayCount, start: NewYear) -> Date {
  claim count_of(result) == day_count
  claim NewYear.to_date.calls.size == Int(self is :walk)
  claim tables.to_date.calls.size == Int(self is :tables)
  claim eras.to_date.calls.size == Int(self is :eras)
  claim never panics
  claim terminates

  match self {
    :walk => start.to_date(day_count)
    :tables => tables.to_date(day_count)
    :eras => eras.to_date(day_count)
  }
}

// These convert one date at a time. Each method has a loop of its own, so that choosing the method
// isn't part of the time.
pub fn Method.each_to_days(self, dates: [Date], start: NewYear, edit counts: [Int]) {
  require counts.size == dates.size
  claim every i in 0..dates.size { counts[i] == count_of(dates[i]) }
  claim NewYear.to_days.calls.size == if self is :walk { dates.size } else { 0 }
  claim tables.to_days.calls.size == if self is :tables { dates.size } else { 0 }
  claim eras.to_days.calls.size == if self is :eras { dates.size } else { 0 }
  claim before NewYear.to_days(from, _) { from == start }
  claim never panics
  claim terminates

  match self {
    :walk => for i, date in dates { counts[i] = start.to_days(date) }
    :tables => for i, date in dates { counts[i] = tables.to_days(date) }
    :eras => for i, date in dates { counts[i] = eras.to_days(date) }
  }
}

pub fn Method.each_to_date(self, counts: [DayCount], start: NewYear, edit dates: [Date]) {
  require dates.size == counts.size
  claim every i in 0..counts.size { count_of(dates[i]) == counts[i] }
  claim NewYear.to_date.calls.size == if self is :walk { counts.size } else { 0 }
  claim tables.to_date.calls.size == if self is :tables { counts.size } else { 0 }
  claim eras.to_date.calls.size == if self is :eras { counts.size } else { 0 }
  claim before NewYear.to_date(from, _) { from == start }
  claim never panics
  claim terminates

  match self {
    :walk => for i, count in counts { dates[i] = start.to_date(count) }
    :tables => for i, count in counts { dates[i] = tables.to_date(count) }
    :eras => for i, count in counts { dates[i] = eras.to_date(count) }
  }
}

// These convert batches of packed dates.
pub fn Method.all_to_days(self, dates: [Dates], start: NewYear, edit counts: [Converted]) {
  require counts.size == dates.size, packed.min_year <= start.year <= packed.max_year
  claim every i in 0..dates.size { are_counts_of(dates[i], counts[i]) }
  claim walk_batch.all_to_days.calls.size == Int(self is :walk)
  claim tables_batch.all_to_days.calls.size == Int(self is :tables)
  claim eras_batch.all_to_days.calls.size == Int(self is :eras)
  claim never panics
  claim terminates

  match self {
    :walk => walk_batch.all_to_days(dates, start, edit counts)
    :tables => tables_batch.all_to_days(dates, edit counts)
    :eras => eras_batch.all_to_days(dates, edit counts)
  }
}

pub fn Method.all_to_dates(self, counts: [Counts], start: NewYear, edit dates: [Converted]) {
  require dates.size == counts.size, packed.min_year <= start.year <= packed.max_year
  claim every i in 0..counts.size { are_dates_of(counts[i], dates[i]) }
  claim walk_batch.all_to_dates.calls.size == Int(self is :walk)
  claim tables_batch.all_to_dates.calls.size == Int(self is :tables)
  claim eras_batch.all_to_dates.calls.size == Int(self is :eras)
  claim never panics
  claim terminates

  match self {
    :walk => walk_batch.all_to_dates(counts, start, edit dates)
    :tables => tables_batch.all_to_dates(counts, edit dates)
    :eras => eras_batch.all_to_dates(counts, edit dates)
  }
}
