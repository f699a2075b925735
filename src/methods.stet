// The three methods, for code that treats them alike.
import ./calendar { Date, DayCount }
import ./counting { count_of }
import ./eras
import ./tables
import ./walk { NewYear }

pub type Method = walk | tables | eras

// Only the walk uses `start`, which is where it sets out from.
pub inline fn Method.to_days(self, date: Date, start: NewYear) -> Int {
  claim result == count_of(date)
  claim never panics
  claim terminates

  match self {
    :walk => start.to_days(date)
    :tables => tables.to_days(date)
    :eras => eras.to_days(date)
  }
}

pub inline fn Method.to_date(self, day_count: DayCount, start: NewYear) -> Date {
  claim count_of(result) == day_count
  claim never panics
  claim terminates

  match self {
    :walk => start.to_date(day_count)
    :tables => tables.to_date(day_count)
    :eras => eras.to_date(day_count)
  }
}
