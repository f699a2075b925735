import ./eras

test "a date comes back from its packed form" (count: ShortCount) {
  date = eras.to_date(count)
  expect unpack(pack(date)) == date
}

test "the short counts are those of the packed years" {
  first = eras.to_days(Date(min_year, 1, 1))
  last = eras.to_days(Date(max_year, 12, 31))
  expect ShortCount.of(first) is not none and ShortCount.of(first - 1) is none
  expect ShortCount.of(last) is not none and ShortCount.of(last + 1) is none
}

test "a number that's no date isn't unpacked" {
  (month, day) = each((0, 1), (13, 1), (1, 0), (2, 29), (4, 31))
  expect unpack(i32(year_unit * -1 + month_unit * month + day)) is none
}
