import ./eras

// Checks the years with one method giving `wrong` as its answers for one day.
fn check_with_fault(years: Years, faulty: Method, day: DayCount, wrong: Answers) -> Int {
  check_with(years, (method, date, day_count, start) => {
    if method == faulty and day_count == day { return wrong }
    convert(method, date, day_count, start)
  })
}

test "it counts the dates" {
  expect check(Years { first: 2027, last: 2027 }) == 365
  expect check(Years { first: 0, last: 0 }) == 366
  expect check(Years { first: -100, last: -100 }) == 365
  expect check(Years { first: -400, last: 399 }) == 2 * 146_097
}

test "the parts hold each year once, in order" (first: i16, extra_years: u16) {
  years = Years { first, last: Int(first) + extra_years }
  var next = years.first
  for part in split(years) {
    expect part.start == walk.epoch.walk_to(next)
    expect part.last >= next
    next = part.last + 1
  }

  expect next == years.last + 1
}

test "a wrong count or date is caught, from any method, on any day" (
  method: Method,
  position: u16,
  is_count_wrong: Bool,
) {
  years = Years { first: -1, last: 1 }
  day = eras.to_days(Date(-1, 1, 1)) + each(0, 1095, Int(position) % 1096)
  expected = Answers { day_count: day, date: eras.to_date(day) }
  actual = if is_count_wrong {
    Answers { ..expected, day_count: day + 1 }
  } else {
    Answers { ..expected, date: eras.to_date(day + 1) }
  }

  _ = check_with_fault(years, method, day, actual) catch mismatch {
    expect mismatch == Mismatch { method, expected, actual }
    return
  }

  panic("the wrong answer was accepted")
}

test "a mismatch says what was expected and what came" {
  mismatch = Mismatch {
    method: :tables,
    expected: Answers { day_count: 0, date: Date(1970, 1, 1) },
    actual: Answers { day_count: 1, date: Date(1969, 12, 31) },
  }

  expect "{mismatch}"
    == "1970-01-01 is day 0, but the tables method turned that date into day 1, and that day into "
      + "1969-12-31"
}
