// Compares each method's batches with the conversion of one date at a time.
import sim
import ./calendar { days_in_era }
import ./known_dates { known }
import ./lanes { batch_of, batch_size }
import ./packed { ShortCount }
import ./walk

fn expect_answers(method: Method, dates: Dates, counts: Counts, start: NewYear) {
  var answers = [[i32(0); batch_size]]
  method.all_to_days([dates], start, edit answers)
  expect answers[0] == batch_of(k => i32(counts[k]))
  method.all_to_dates([counts], start, edit answers)
  expect answers[0] == batch_of(k => i32(dates[k]))
}

fn expect_match(method: Method, counts: Counts, start: NewYear) {
  expect_answers(method, batch_of(k => packed.pack(eras.to_date(counts[k]))), counts, start)
}

test "known dates, in one batch" {
  dates = batch_of(k => packed.pack(known[k % known.size].0))
  counts = batch_of(k => ShortCount(known[k % known.size].1))
  expect_answers(each(Method.all), dates, counts, walk.epoch)
}

test "known dates, one at a time" {
  method = each(Method.all)
  (dates, counts) = (known.map(pair => pair.0), known.map(pair => pair.1))
  var found_counts = List.filled(known.size, 7)
  var found_dates = List.filled(known.size, Date(7, 7, 7))
  method.each_to_days(dates, walk.epoch, edit found_counts)
  method.each_to_date(counts, walk.epoch, edit found_dates)
  expect found_counts == known.map(pair => Int(pair.1)) and found_dates == dates
}

test "every day of the first and last packed eras, and of one around year zero" {
  method = each(Method.all)
  days = days_in_era.round_up(batch_size)
  first = each(packed.min_count, -800_000, packed.max_count + 1 - days)
  var start = walk.epoch
  for day in first..first + days by batch_size {
    start = start.walk_to_day(day)
    expect_match(method, batch_of(k => ShortCount(day + k)), start)
  }
}

test "any day counts" (counts: Counts) {
  expect_match(each(Method.tables, Method.eras), counts, walk.epoch)
}

test "days that are a few or many years from where the walk starts" (
  method: Method,
  year: i16,
  is_both_ways: Bool,
) {
  start = walk.epoch.walk_to(year)
  reach = sim.one_of([1, 366, 367, 1500, 36_525, 65_000, 65_536, 65_537, 66_000, 3_000_000])
  lowest = if is_both_ways { -reach } else { 0 }
  counts = batch_of(_ => {
    ShortCount(
      start.day_count + sim.one_of([lowest, reach - 1, lowest + Sim.below(reach - lowest)])
    )
  })

  expect_match(method, counts, start)
}

// From 1970, the walk's dates stop going side by side in 2096.
test "every batch on both sides of the furthest that the walk takes side by side" {
  first = eras.to_days(Date(each(1968, 2094), 1, 1))
  for day in first..first + 4 * 365 {
    expect_match(:walk, batch_of(k => ShortCount(if k == 63 { day } else { 700 * k })), walk.epoch)
  }
}

test "no batches" {
  var answers = List<Converted>()
  method = each(Method.all)
  method.all_to_days([], walk.epoch, edit answers)
  method.all_to_dates([], walk.epoch, edit answers)
  expect answers.is_empty()
}
