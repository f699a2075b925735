import ./calendar { max_day_count, max_year, min_day_count, min_year }
import ./known_dates { known }
import ./walk

test "known dates" {
  for (date, day_count) in known {
    expect to_days(date) == day_count
    expect to_date(day_count) == date
  }
}

test "the first and last dates" {
  expect to_days(Date(min_year, 1, 1)) == min_day_count
  expect to_days(Date(max_year, 12, 31)) == max_day_count
  expect to_date(min_day_count) == Date(min_year, 1, 1)
  expect to_date(max_day_count) == Date(max_year, 12, 31)
}

test "a day count comes back from its date" (day_count: DayCount) {
  expect to_days(to_date(day_count)) == day_count
}

// The walk is quick enough within some 55,000 years of 1970.
type NearCount = Int where -20_000_000 <= it <= 20_000_000

test "matches the walk" (day_count: NearCount) {
  date = walk.to_date(day_count)
  expect to_date(day_count) == date
  expect to_days(date) == day_count
}
