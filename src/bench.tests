import ./samples { Output, samples_of }

// Every reading is a millisecond after the one before, so every timed call takes a millisecond.
shared type TickingClock { readings: Int = 0 }

TickingClock is FineClock {
  fn nanos(edit self) -> Int {
    @readings += 1
    1_000_000 * @readings
  }
}

test "a case's time is for one date" with FineClock = TickingClock {} {
  (walk_ns, other_ns) = (1e6 / 64.0, 1e6 / 16_384.0)
  expected: List<(Text, F64)> = [
    ("-1000000 to 1000000, date to days, walk", walk_ns),
    ("-1000000 to 1000000, days to date, walk", walk_ns),
    ("-1000000 to 1000000, date to days, tables", other_ns),
    ("-1000000 to 1000000, days to date, tables", other_ns),
    ("-1000000 to 1000000, date to days, eras", other_ns),
    ("-1000000 to 1000000, days to date, eras", other_ns),
  ]

  singly = expected.map(((name, ns)) => ("{name}, one at a time", ns))
  expect measure(samples_of(:wide), 1ms).cases.map(case => (case.name, case.median()))
    == expected + singly
}

test "times are divided by the size of the sample" {
  whole = timing.Case {
    name: "a",
    samples_ns: [640.0, 96.0],
    overhead_ns: 16.0,
    mean_input_size: 64.0,
  }

  expect per_date(whole) == timing.Case { name: "a", samples_ns: [10.0, 1.5], overhead_ns: 0.25 }
}

// These convert no samples, which keeps a test of many calls quick.
type IdleMethods {}

IdleMethods is Ask {
  forward one_date, whole_year

  fn whole_sample(self, _: Method, _: Sample, _: Direction, _: Mode, take room: Output) -> Output {
    room
  }
}

test "twelve cases take about twelve times as long as was asked for each"
    with Ask = IdleMethods {}, FineClock = TickingClock {} {
  time_per_case = 4s  // Beside this, the clock's own readings between rounds count for little.
  expect measure(samples_of(:small), time_per_case).cases.size == 12
  expect time_per_case * 12 <= Duration.from_ms(FineClock.readings) < time_per_case * 13
}
