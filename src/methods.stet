// The three methods, for code that treats them alike.
import ./calendar { Date, DayCount }
import ./counting { count_of }
import ./eras
import ./eras_batch
import ./lanes { batch_size }
import ./packed { Converted, Counts, Dates }
import ./tables
import ./tables_batch
import ./walk { NewYear }

pub type Method = walk | tables | eras

// Only the walk uses `start`, which is where it sets out from.
pub inline fn Method.to_days(self, date: Date, start: NewYear) -> Int {
  claim result == count_of(date)
  claim never panics
  claim terminates

  match self {
    :walk => start.to_days(date)
    :tables => tables.to_days(date)
    :eras => eras.to_days(date)
  }
}

pub inline fn Method.to_date(self, day_count: DayCount, start: NewYear) -> Date {
  claim count_of(result) == day_count
  claim never panics
  claim terminates

  match self {
    :walk => start.to_date(day_count)
    :tables => tables.to_date(day_count)
    :eras => eras.to_date(day_count)
  }
}

pub inline fn Method.batch_to_days(self, dates: Dates, start: NewYear) -> Converted {
  if self is :eras { return eras_batch.to_days(dates) }
  if self is :tables { return tables_batch.to_days(dates) }
  var counts = [i32(0); batch_size]
  for k in 0..batch_size {
    if packed.unpack(dates[k]) is some(date) { counts[k] = i32(@to_days(date, start)) }
  }

  counts
}

pub inline fn Method.batch_to_dates(self, counts: Counts, start: NewYear) -> Converted {
  if self is :eras { return eras_batch.to_dates(counts) }
  if self is :tables { return tables_batch.to_dates(counts) }
  var dates = [i32(0); batch_size]
  for k in 0..batch_size { dates[k] = packed.pack(@to_date(counts[k], start)) }
  dates
}
