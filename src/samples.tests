import ./eras

test "a sample covers its range evenly, out of order" {
  range = each(Range.all)
  days = sample_days(range, range.walk_sample_size)
  expect days.size == range.walk_sample_size and not days.is_sorted()
  expect days.size % batch_size == 0
  expect days == sample_days(range, range.walk_sample_size)

  years = days.map(day => eras.to_date(day).year)
  expect years.all(year => range.first <= year <= range.last)
  middle = (range.first + range.last + 1) / 2
  expect (years.count(year => year < middle) - days.size / 2).abs() <= 1
}

fn batches_of(size: Size, item: fn(Int) -> Int) -> List<Converted> {
  List.filled_by(size / batch_size, i => batch_of(k => i32(item(i * batch_size + k))))
}

test "the timed loops convert every date, and the same ones in both modes" {
  (range, direction, mode) = (each(Range.all), each(Direction.all), each(Mode.all))
  samples = samples_of(range)
  expect samples.flat_map(sample => sample.methods) == Method.all
  for sample in samples {
    size = sample.counts.size
    dates = sample.counts.map(count => eras.to_date(count))
    expected = match (mode, direction) {
      (:in_batches, :to_days) => Output { batches: batches_of(size, i => sample.counts[i]) }
      (:in_batches, :to_date) => Output { batches: batches_of(size, i => packed.pack(dates[i])) }
      (:singly, :to_days) => Output { counts: sample.counts.map(count => Int(count)) }
      (:singly, :to_date) => Output { dates }
    }

    for method in sample.methods {
      expect size == range.sample_size_for(method)
      expect sample.convert(method, direction, mode, room_for(size, direction, mode)) == expected
    }
  }
}

test "each sample has 16,384 dates from all over its range, but the walk's wide one has 64" {
  (range, first, last, walk_size) = each(
    (Range.small, 1970, 2069, 16_384),
    (Range.medium, -9999, 9999, 16_384),
    (Range.wide, -1_000_000, 1_000_000, 64),
  )

  for sample in samples_of(range) {
    expect sample.range == range
    days = sample.counts.sorted()
    for method in sample.methods {
      expect days.size == if method is :walk { walk_size } else { 16_384 }
    }

    // There's one day in each equal slice.
    start = eras.to_days(Date(first, 1, 1))
    length = eras.to_days(Date(last, 12, 31)) + 1 - start
    for i, day in days {
      expect i * length / days.size <= day - start < (i + 1) * length / days.size
    }
  }
}

fn days_given(range: Range, method: Method) -> List<DayCount> {
  samples_of(range).filter(sample => sample.methods.has(method)).flat_map(sample => sample.counts)
}

test "the times in a row are for the same days in the same order, except the walk's wide ones" {
  (range, method) = (each(Range.all), each(Method.all))
  if range is :wide and method is :walk { return }
  expect days_given(range, method) == days_given(range, :eras)
}

test "the days are the ones that saved reports were timed on, in the same order" {
  fingerprints = Range.all.flat_map(samples_of).map(sample => {
    var hash = 0
    for day in sample.counts { hash = (31 * hash + day).floor_mod(1_000_000_007) }
    hash
  })

  expect fingerprints == [526_902_404, 841_400_998, 671_344_617, 61_697_598]
}
