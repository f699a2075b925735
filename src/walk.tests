import ./known_dates { known }

test "known dates" {
  for (date, day_count) in known {
    expect to_days(date) == day_count
    expect to_date(day_count) == date
  }
}

test "any 400 years have 146,097 days" (year: i16) {
  start = epoch.walk_to(year)
  expect start.walk_to(Int(year) + 400).day_count == start.day_count + 146_097
  expect start.walk_to(Int(year) - 400).day_count == start.day_count - 146_097
}

test "it doesn't matter where a walk starts" (year: i16, near: i16) {
  start = epoch.walk_to(year)
  day_count = Int(near) * 101
  date = start.to_date(day_count)
  expect date == to_date(day_count)
  expect start.to_days(date) == day_count
}
