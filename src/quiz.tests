import ./calendar { Date }
import ./eras

test "a year's batches hold each of its dates in order, and then only the last again" {
  year = each(-400, -100, -1, 0, 2027, packed.min_year, packed.max_year)
  first = eras.to_days(Date(year, 1, 1))
  var asked = Quiz {}
  asked.set_year(year, first)
  expect asked.last_count() == eras.to_days(Date(year, 12, 31))
  for at in 0..batches_in_year * batch_size {
    day = first + min(at, days_in_year(year) - 1)
    expect asked.counts[at / batch_size][at % batch_size] == day
    expect asked.dates[at / batch_size][at % batch_size] == packed.pack(eras.to_date(day))
  }
}
