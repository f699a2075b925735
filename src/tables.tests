import ./calendar { max_day_count, min_day_count }
import ./eras
import ./known_dates { known }

fn expect_match(day_count: DayCount) {
  date = eras.to_date(day_count)
  expect to_date(day_count) == date
  expect to_days(date) == day_count
}

test "known dates" {
  for (date, day_count) in known {
    expect to_days(date) == day_count
    expect to_date(day_count) == date
  }
}

// An era's worth of days reads every entry of every table.
test "matches the eras method on the first and last eras" {
  for offset in 0..days_in_era {
    expect_match(min_day_count + offset)
    expect_match(max_day_count - offset)
  }
}

test "matches the eras method anywhere" (day_count: DayCount) { expect_match(day_count) }
