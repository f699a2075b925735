import ./known_dates { known }

test "known dates" {
  for (date, day_count) in known {
    expect to_days(date) == day_count
    expect to_date(day_count) == date
  }
}

test "any 400 years have 146,097 days" (year: i16) {
  start = epoch.walk_to(year)
  expect start.walk_to(Int(year) + 400).day_count == start.day_count + 146_097
  expect start.walk_to(Int(year) - 400).day_count == start.day_count - 146_097
}

test "it doesn't matter where a walk starts" (year: i16, near: i16) {
  start = epoch.walk_to(year)
  day_count = Int(near) * 101
  date = start.to_date(day_count)
  expect date == to_date(day_count)
  expect start.to_days(date) == day_count
}

// The walk with no strides: one year at a time, and then one month at a time.
fn plain_to_date(day_count: DayCount) -> Date {
  var year: Year = epoch_year, month: Month = 1, days_left: Int = day_count
  while days_left < 0 {
    year -= 1
    days_left += days_in_year(year)
  }

  while days_left >= days_in_month(year, month) {
    days_left -= days_in_month(year, month)
    (year, month) = if month == 12 { (year + 1, 1) } else { (year, month + 1) }
  }

  Date(year, month, days_left + 1)
}

// The plain walk is quick enough within some 11,000 years of 1970.
type NearCount = Int where -4_000_000 <= it <= 4_000_000

test "matches the plain walk" (day_count: NearCount) {
  date = plain_to_date(day_count)
  expect to_date(day_count) == date
  expect to_days(date) == day_count
}

test "it finds the year from its first day and its last, wherever the guess lands" {
  for year in -200..200 {
    new_year = epoch.walk_to(year)
    expect epoch.walk_to_day(new_year.day_count) == new_year
    expect epoch.walk_to_day(new_year.day_count + days_in_year(year) - 1) == new_year
  }
}
