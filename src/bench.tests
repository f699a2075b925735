test "a sample covers its range evenly, out of order" {
  range = each(Range.all)
  days = sample_days(range, range.walk_sample_size)
  expect days.size == range.walk_sample_size and not days.is_sorted()
  expect days.size % batch_size == 0
  expect days == sample_days(range, range.walk_sample_size)

  years = days.map(day => eras.to_date(day).year)
  expect years.all(year => range.first <= year <= range.last)
  middle = (range.first + range.last + 1) / 2
  expect (years.count(year => year < middle) - days.size / 2).abs() <= 1
}

test "the timed loops convert every date" {
  range = each(Range.all)
  samples = samples_of(range)
  expect samples.flat_map(sample => sample.methods) == Method.all
  for sample in samples {
    counts = sample.counts.map(batch => batch_of(k => i32(batch[k])))
    dates = sample.counts.map(batch => batch_of(k => i32(packed.pack(eras.to_date(batch[k])))))
    for method in sample.methods {
      expect counts.size * batch_size == range.sample_size_for(method)
      expect sample.convert(method, :to_days, room_for(counts.size)) == counts
      expect sample.convert(method, :to_date, room_for(dates.size)) == dates
    }
  }
}

test "each method is timed on as many dates as the notes say, from all over its range" {
  (range, first, last, walk_size) = each(
    (Range.small, 1970, 2069, 16_384),
    (Range.medium, -9999, 9999, 1024),
    (Range.wide, -1_000_000, 1_000_000, 64),
  )

  for sample in samples_of(range) {
    expect sample.range == range
    days = sample.counts.flat_map(batch => batch.map(day => Int(day))).sorted()
    for method in sample.methods {
      expect days.size == if method is :walk { walk_size } else { 16_384 }
    }

    // There's one day in each equal slice.
    start = eras.to_days(Date(first, 1, 1))
    length = eras.to_days(Date(last, 12, 31)) + 1 - start
    for i, day in days {
      expect i * length / days.size <= day - start < (i + 1) * length / days.size
    }
  }
}

// Every reading is a millisecond after the one before, so every timed call takes a millisecond.
shared type TickingClock { readings: Int = 0 }

TickingClock is FineClock {
  fn nanos(edit self) -> Int {
    @readings += 1
    1_000_000 * @readings
  }
}

test "a case's time is for one date" with FineClock = TickingClock {} {
  (walk_ns, other_ns) = (1e6 / 64.0, 1e6 / 16_384.0)
  expected: List<(Text, F64)> = [
    ("-1000000 to 1000000, date to days, walk", walk_ns),
    ("-1000000 to 1000000, days to date, walk", walk_ns),
    ("-1000000 to 1000000, date to days, tables", other_ns),
    ("-1000000 to 1000000, days to date, tables", other_ns),
    ("-1000000 to 1000000, date to days, eras", other_ns),
    ("-1000000 to 1000000, days to date, eras", other_ns),
  ]

  expect measure([:wide], 1ms).cases.map(case => (case.name, case.median())) == expected
}

test "times are divided by the size of the sample" {
  whole = timing.Case {
    name: "a",
    samples_ns: [640.0, 96.0],
    overhead_ns: 16.0,
    mean_input_size: 64.0,
  }

  expect per_date(whole) == timing.Case { name: "a", samples_ns: [10.0, 1.5], overhead_ns: 0.25 }
}
