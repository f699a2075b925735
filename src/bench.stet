// Times each method, in each direction, over three fixed ranges of years.
import extra/timing
import ./lanes { batch_size }
import ./methods { Method }
import ./samples { Direction, Range, Sample, room_for, samples_of }

// Saved reports are compared by these names. If a range's years change, so do its cases' names.
pub fn case_name(range: Range, direction: Direction, method: Method) -> Text {
  "{range.first} to {range.last}, {direction.title}, {method.name}"
}

// A sample, and its size in the form that the timer takes.
data Workload { sample: Sample, batches: timing.Inputs<Size> }

fn Workload.new(take sample: Sample) -> Workload {
  batches = timing.inputs_with_size([Size(sample.counts.size)], "date", count => count * batch_size)
  Workload { sample, batches }
}

// The time that's filed under a case's name is that of its own method, direction and range.
fn Workload.time_case(self, method: Method, direction: Direction, edit bench: timing.Bench) {
  claim before timing.Bench.time_with_setup(_, name) {
    name == case_name(@sample.range, direction, method)
  }

  claim before Sample.convert(sample, timed_method, timed_direction) {
    sample == @sample and timed_method == method and timed_direction == direction
  }

  bench.time_with_setup(
    case_name(@sample.range, direction, method),
    @batches,
    room_for,
    (take room) => @sample.convert(method, direction, room),
  )
}

fn Workload.time(self, edit bench: timing.Bench) {
  for method in @sample.methods {
    for direction in Direction.all { @time_case(method, direction, edit bench) }
  }
}

// Turns the times for a whole sample into times for one date.
fn per_date(case: timing.Case) -> timing.Case {
  timing.Case {
    name: case.name,
    samples_ns: case.samples_ns.map(ns => ns / case.mean_input_size),
    overhead_ns: case.overhead_ns / case.mean_input_size,
  }
}

// Returns a case for each range, direction and method, in nanoseconds per date.
pub fn measure(ranges: [Range], time_per_case: Duration) -> timing.Report {
  workloads = ranges.flat_map(samples_of).map(sample => Workload(sample))
  report = timing.run(timing.Options { time_per_case }, (edit bench) => {
    for workload in workloads { workload.time(edit bench) }
  })

  timing.Report { cases: report.cases.map(per_date) }
}
