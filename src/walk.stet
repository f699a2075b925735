// Converts by walking, year by year and then month by month. This is the plain method, which says
// what a day count means. Its time grows with the distance from 1970. A long walk goes through the
// same years, but in strides.
must not panic

import ./calendar {
  Date, DayCount, Month, Year, days_in_era, days_in_month, days_in_year, epoch_year, is_leap,
  max_year, min_year,
}
import ./counting { count_of, days_before_month, new_year_count, year_length }
import ./strides

// For fewer years than this, single steps are quicker than a stride.
const short_walk = 8

// A January 1 that a walk has reached. Converting from a nearby one saves walking there again.
pub type NewYear { pub readonly year: Year, pub readonly day_count: Int }
  claim @day_count == new_year_count(@year)

pub const epoch = NewYear { year: epoch_year, day_count: 0 }

pub fn to_days(date: Date) -> Int { epoch.to_days(date) }

pub fn to_date(day_count: DayCount) -> Date { epoch.to_date(day_count) }

// The days from one January 1 to another, which are negative if it's earlier.
fn days_between(from: Year, to: Year) -> Int {
  var days = 0
  for year in from..to { days += days_in_year(year) }
  for year in reverse to..from { days -= days_in_year(year) }
  days
}

// Follows the walk's run, and shows that it agrees with the formula after every year.
proof fn walk_follows_formula(from: Year, to: Year) {
  claim days_between(from, to) == new_year_count(to) - new_year_count(from)

  prove every i in 0..to - from + 1 {
    days_between.given(from, to).loop(1).after(i).days
      == new_year_count(from + i) - new_year_count(from)
  } by {
    year_length(from + i - 1)
  }

  prove every i in 0..from - to + 1 {
    days_between.given(from, to).loop(2).after(i).days
      == new_year_count(from - i) - new_year_count(from)
  } by {
    year_length(from - i)
  }
}

pub fn NewYear.walk_to(self, year: Year) -> NewYear {
  claim result.year == year

  proof walk_follows_formula(@year, year)
  days = if (year - @year).abs() < short_walk {
    days_between(@year, year)
  } else if year > @year {
    strides.days_between(@year, year)
  } else {
    -strides.days_between(year, @year)
  }

  NewYear { year, day_count: @day_count + days }
}

// Walks to the start of the year that this day is in.
pub fn NewYear.walk_to_day(self, day_count: DayCount) -> NewYear {
  claim result.day_count <= day_count < result.day_count + days_in_year(result.year)
  claim terminates

  // The mean length of a year says roughly how far to go. Single steps then find the year.
  guess = @year + (400 * (day_count - @day_count)).floor_div(days_in_era)
  near = @walk_to(guess.clamp(min_year, max_year))
  var year: Year = near.year, days_left = day_count - near.day_count
  while days_left < 0 {
    // days_left is always measured from where the walk stands.
    invariant days_left == day_count - new_year_count(year)

    year -= 1
    days_left += days_in_year(year)
  }

  while days_left >= days_in_year(year) {
    invariant 0 <= days_left == day_count - new_year_count(year)

    proof year_length(year)
    days_left -= days_in_year(year)
    year += 1
  }

  NewYear { year, day_count: day_count - days_left }
}

pub fn NewYear.to_days(self, date: Date) -> Int {
  claim result == count_of(date)
  claim terminates

  var day_count = @walk_to(date.year).day_count
  for month in 1..date.month {
    // The walk stands at the first of this month.
    invariant day_count == new_year_count(date.year) + days_before_month(is_leap(date.year), month)

    day_count += days_in_month(date.year, month)
  }

  day_count + date.day - 1
}

pub fn NewYear.to_date(self, day_count: DayCount) -> Date {
  claim count_of(result) == day_count
  claim terminates

  new_year = @walk_to_day(day_count)
  year = new_year.year
  var month: Month = 1, days_left = day_count - new_year.day_count
  while days_left >= days_in_month(year, month) {
    invariant days_left + days_before_month(is_leap(year), month)
      == day_count - new_year_count(year)

    days_left -= days_in_month(year, month)
    month += 1
  }

  Date(year, month, days_left + 1)
}
