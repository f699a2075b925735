import ./calendar { days_in_year, max_year, min_year }

fn plain_days_between(from: Year, to: Year) -> Int {
  var days = 0
  for year in from..to { days += days_in_year(year) }
  days
}

test "matches a plain walk from every year of an era, for lengths around a stride" {
  for from in -200..200 {
    for years in [0, 1, 63, 64, stride - 1, stride, stride + 1, 3 * stride + 100] {
      expect days_between(from, from + years) == plain_days_between(from, from + years)
    }
  }
}

test "no lane overflows, in the longest leg or after it" {
  years = each(longest_leg - 1, longest_leg, longest_leg + 1, 2 * longest_leg + 300)
  from = each(min_year, -3, 2000, max_year - years)
  expect days_between(from, from + years) == plain_days_between(from, from + years)
}

test "matches a plain walk anywhere" (from: Year, years: u16) {
  to = min(from + years, max_year)
  expect days_between(from, to) == plain_days_between(from, to)
}
