// Compares each method's batches with the conversion of one date at a time.
import sim
import ./calendar { days_in_era }
import ./known_dates { known }
import ./lanes { batch_size }
import ./packed { ShortCount, batch_of }
import ./walk

const first_count = eras.to_days(Date(packed.min_year, 1, 1))
const last_count = eras.to_days(Date(packed.max_year, 12, 31))

fn expect_match(method: Method, counts: Counts, start: NewYear) {
  dates = batch_of(k => packed.pack(eras.to_date(counts[k])))
  expect method.batch_to_days(dates, start) == batch_of(k => i32(counts[k]))
  expect method.batch_to_dates(counts, start) == batch_of(k => i32(dates[k]))
}

test "known dates, in one batch" {
  method = each(Method.all)
  dates = batch_of(k => packed.pack(known[k % known.size].0))
  counts = batch_of(k => ShortCount(known[k % known.size].1))
  expect method.batch_to_days(dates, walk.epoch) == batch_of(k => i32(counts[k]))
  expect method.batch_to_dates(counts, walk.epoch) == batch_of(k => i32(dates[k]))
}

test "every day of the first and last packed eras, and of one around year zero" {
  method = each(Method.all)
  days = days_in_era.round_up(batch_size)
  first = each(first_count, -800_000, last_count + 1 - days)
  var start = walk.epoch
  for day in first..first + days by batch_size {
    start = start.walk_to_day(day)
    expect_match(method, batch_of(k => ShortCount(day + k)), start)
  }
}

test "any day counts" (counts: Counts) {
  expect_match(each(Method.tables, Method.eras), counts, walk.epoch)
}

test "days that are a few or many years from where the walk starts" (
  method: Method,
  year: i16,
  is_both_ways: Bool,
) {
  start = walk.epoch.walk_to(year)
  reach = sim.one_of([1, 366, 367, 1500, 36_525, 65_000, 65_536, 65_537, 66_000, 3_000_000])
  lowest = if is_both_ways { -reach } else { 0 }
  counts = batch_of(_ => {
    ShortCount(
      start.day_count + sim.one_of([lowest, reach - 1, lowest + Sim.below(reach - lowest)])
    )
  })

  expect_match(method, counts, start)
}
