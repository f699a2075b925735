// Times each method, in each direction and mode, over three fixed ranges of years.
import extra/timing
import ./asking { Ask }
import ./methods { Method }
import ./samples { Direction, Mode, Range, Sample, room_for }

// Saved reports are compared by these names. If a range's years change, so do its cases' names.
pub fn case_name(range: Range, direction: Direction, method: Method, mode: Mode) -> Text {
  "{range.first} to {range.last}, {direction.title}, {method.name}{mode.name_suffix}"
}

// The time that's filed under a case's name is that of its own range, direction, method and mode.
fn time_case(
  sample: Sample,
  size: timing.Inputs<Size>,
  method: Method,
  direction: Direction,
  mode: Mode,
  edit bench: timing.Bench,
) {
  claim before timing.Bench.time_with_setup(_, name) {
    name == case_name(sample.range, direction, method, mode)
  }

  claim before Ask.whole_sample(timed_method, timed_sample, timed_direction, timed_mode) {
    timed_sample == sample
      and timed_method == method
      and timed_direction == direction
      and timed_mode == mode
  }

  bench.time_with_setup(
    case_name(sample.range, direction, method, mode),
    size,
    dates => room_for(dates, direction, mode),
    (take room) => Ask.whole_sample(method, sample, direction, mode, room),
  )
}

fn time_sample(sample: Sample, size: timing.Inputs<Size>, mode: Mode, edit bench: timing.Bench) {
  claim before Ask.whole_sample(method, timed) { timed == sample and sample.methods.has(method) }

  for method in sample.methods {
    for direction in Direction.all { time_case(sample, size, method, direction, mode, edit bench) }
  }
}

// Turns the times for a whole sample into times for one date.
fn per_date(case: timing.Case) -> timing.Case {
  timing.Case {
    name: case.name,
    samples_ns: case.samples_ns.map(ns => ns / case.mean_input_size),
    overhead_ns: case.overhead_ns / case.mean_input_size,
  }
}

// Returns a case for each mode, sample, method and direction, in nanoseconds per date.
pub fn measure(samples: [Sample], time_per_case: Duration) -> timing.Report {
  // A shorter time names winners that a full run doesn't.
  proved require time_per_case >= 1ms

  // It only times what sample_check checks, which is these samples by their own methods.
  claim before Ask.whole_sample(method, sample) {
    samples.has(sample) and sample.methods.has(method)
  }

  claim before timing.run(options) { options.time_per_case == time_per_case }

  sizes =
    samples.map(sample => timing.inputs_with_size([Size(sample.dates.size)], "date", size => size))
  report = timing.run(timing.Options { time_per_case }, (edit bench) => {
    for mode in Mode.all {
      for i, sample in samples { time_sample(sample, sizes[i], mode, edit bench) }
    }
  })

  timing.Report { cases: report.cases.map(per_date) }
}
