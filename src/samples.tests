test "a sample covers its range evenly, out of order" {
  range = each(Range.all)
  days = sample_days(range, range.walk_sample_size)
  expect days.size == range.walk_sample_size and not days.is_sorted()
  expect days.size % batch_size == 0
  expect days == sample_days(range, range.walk_sample_size)

  years = days.map(day => eras.to_date(day).year)
  expect years.all(year => range.first <= year <= range.last)
  middle = (range.first + range.last + 1) / 2
  expect (years.count(year => year < middle) - days.size / 2).abs() <= 1
}

test "the timed loops convert every date" {
  range = each(Range.all)
  samples = samples_of(range)
  expect samples.flat_map(sample => sample.methods) == Method.all
  for sample in samples {
    counts = sample.counts.map(batch => batch_of(k => i32(batch[k])))
    dates = sample.counts.map(batch => batch_of(k => i32(packed.pack(eras.to_date(batch[k])))))
    for method in sample.methods {
      expect counts.size * batch_size == range.sample_size_for(method)
      expect sample.convert(method, :to_days, room_for(counts.size)) == counts
      expect sample.convert(method, :to_date, room_for(dates.size)) == dates
    }
  }
}

test "each method is timed on as many dates as the notes say, from all over its range" {
  (range, first, last, walk_size) = each(
    (Range.small, 1970, 2069, 16_384),
    (Range.medium, -9999, 9999, 1024),
    (Range.wide, -1_000_000, 1_000_000, 64),
  )

  for sample in samples_of(range) {
    expect sample.range == range
    days = sample.counts.flat_map(batch => batch.map(day => Int(day))).sorted()
    for method in sample.methods {
      expect days.size == if method is :walk { walk_size } else { 16_384 }
    }

    // There's one day in each equal slice.
    start = eras.to_days(Date(first, 1, 1))
    length = eras.to_days(Date(last, 12, 31)) + 1 - start
    for i, day in days {
      expect i * length / days.size <= day - start < (i + 1) * length / days.size
    }
  }
}

test "the days are the ones that saved reports were timed on, in the same order" {
  fingerprints = Range.all.flat_map(samples_of).map(sample => {
    var hash = 0
    for batch in sample.counts {
      for day in batch { hash = (31 * hash + day).floor_mod(1_000_000_007) }
    }

    hash
  })

  expect fingerprints == [526_902_404, 64_294_905, 841_400_998, 671_344_617, 61_697_598]
}
