// Converts by walking, year by year and then month by month. This is the plain method, which says
// what a day count means. Its time grows with the distance from 1970.
import ./calendar { Date, DayCount, Month, Year, days_in_month, days_in_year, epoch_year }

// A January 1 that a walk has reached. Converting from a nearby one saves walking there again.
pub type NewYear { pub readonly year: Year, pub readonly day_count: Int }

pub const epoch = NewYear { year: epoch_year, day_count: 0 }

pub fn to_days(date: Date) -> Int { epoch.to_days(date) }

pub fn to_date(day_count: DayCount) -> Date { epoch.to_date(day_count) }

pub fn NewYear.walk_to(self, year: Year) -> NewYear {
  var day_count = @day_count
  for passed in @year..year { day_count += days_in_year(passed) }
  for passed in reverse year..@year { day_count -= days_in_year(passed) }
  NewYear { year, day_count }
}

pub fn NewYear.to_days(self, date: Date) -> Int {
  var day_count = @walk_to(date.year).day_count
  for month in 1..date.month { day_count += days_in_month(date.year, month) }
  day_count + date.day - 1
}

pub fn NewYear.to_date(self, day_count: DayCount) -> Date {
  var year: Year = @year, days_left = day_count - @day_count
  while days_left < 0 {
    year -= 1
    days_left += days_in_year(year)
  }

  while days_left >= days_in_year(year) {
    days_left -= days_in_year(year)
    year += 1
  }

  var month: Month = 1
  while days_left >= days_in_month(year, month) {
    days_left -= days_in_month(year, month)
    month += 1
  }

  Date(year, month, days_left + 1)
}
