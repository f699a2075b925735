test "a sample covers its range evenly, out of order" {
  range = each(Range.all)
  days = sample_days(range, range.walk_sample_size)
  expect days.size == range.walk_sample_size and not days.is_sorted()
  expect days.size % batch_size == 0
  expect days == sample_days(range, range.walk_sample_size)

  years = days.map(day => eras.to_date(day).year)
  expect years.all(year => range.first <= year <= range.last)
  middle = (range.first + range.last + 1) / 2
  expect (years.count(year => year < middle) - days.size / 2).abs() <= 1
}

test "the timed loops convert every date" {
  range = each(Range.all)
  samples = samples_of(range)
  expect samples.flat_map(sample => sample.methods) == Method.all
  for sample in samples {
    counts = sample.counts.map(batch => batch_of(k => i32(batch[k])))
    dates = sample.counts.map(batch => batch_of(k => i32(packed.pack(eras.to_date(batch[k])))))
    for method in sample.methods {
      expect counts.size * batch_size == range.sample_size_for(method)
      expect sample.convert(method, :to_days, room_for(counts.size)) == counts
      expect sample.convert(method, :to_date, room_for(dates.size)) == dates
    }
  }
}

test "times are divided by the size of the sample" {
  whole = timing.Case {
    name: "a",
    samples_ns: [640.0, 96.0],
    overhead_ns: 16.0,
    mean_input_size: 64.0,
  }

  expect per_date(whole) == timing.Case { name: "a", samples_ns: [10.0, 1.5], overhead_ns: 0.25 }
}
