test "leap years, on both sides of year zero" {
  expect is_leap(each(2024, 2000, 1600, 4, 0, -4, -96, -400, -2000, min_year))
  expect not is_leap(each(2023, 1900, 2100, 100, 1, -1, -100, -200, -1900, max_year))
}

test "the lengths of the months" {
  lengths = List.filled_by(12, i => days_in_month(2023, i + 1))
  expect lengths == [31, 28, 31, 30, 31, 30, 31, 31, 30, 31, 30, 31]
  expect days_in_month(-400, 2) == 29
}

test "a year is as long as its months" (year: Year) {
  expect List.filled_by(12, i => Int(days_in_month(year, i + 1))).sum() == days_in_year(year)
}

test "a date is written with at least four digits of year" {
  expect "{Date(2027, 1, 7)}" == "2027-01-07"
  expect "{Date(0, 2, 29)}" == "0000-02-29"
  expect "{Date(-44, 3, 15)}" == "-0044-03-15"
  expect "{Date(min_year, 1, 1)}" == "-2147483648-01-01"
}
