import ./known_dates { known }

test "known dates" {
  for (date, count) in known {
    expect date_of(ShortCount(count)) == date
    expect first_count(date.year) <= count < first_count(date.year + 1)
  }
}

test "a year's first count is its January 1, and follows December 31" (year: i16) {
  expect date_of(ShortCount(first_count(year))) == Date(year, 1, 1)
  expect date_of(ShortCount(first_count(year) - 1)) == Date(Int(year) - 1, 12, 31)
}
