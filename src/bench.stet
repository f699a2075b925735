// Times each method, in each direction, over three fixed ranges of years.
import random
import extra/timing
import ./calendar { Date }
import ./eras
import ./lanes { batch_size }
import ./methods { Method }
import ./packed { Converted, Counts, Dates, PackedYear, ShortCount, batch_of }
import ./walk

// This is too many for the processor to learn the branches by heart.
const sample_size = 16_384

// Far from 1970 the walk is slow, so it gets a thinner sample there. Each size is whole batches.
pub table Range | first: PackedYear | last: PackedYear | walk_sample_size: Size {
  small         | 1970              | 2069             | sample_size
  medium        | -9999             | 9999             | 1024
  wide          | -1_000_000        | 1_000_000        | 64
}

pub table Direction | title: Str {
  to_days           | "date to days"
  to_date           | "days to date"
}

// Saved reports are compared by these names. If a range's years change, so do its cases' names.
pub fn case_name(range: Range, direction: Direction, method: Method) -> Text {
  "{range.first} to {range.last}, {direction.title}, {method.name}"
}

// Returns the same days in every run, in a random order. There's one from each equal slice of the
// range, so that even a thin sample is as far from 1970, on average, as the whole range is.
fn sample_days(range: Range, size: Size) -> List<ShortCount> {
  first = eras.to_days(Date(range.first, 1, 1))
  length = eras.to_days(Date(range.last, 12, 31)) + 1 - first
  var rng = random.new(1)
  var days = List.filled_by(size, i => {
    ShortCount(first + rng.between(i * length / size, (i + 1) * length / size - 1))
  })

  rng.shuffle(edit days)
  days
}

// One batch is too quick to time, so each timed call converts a whole sample.
type Sample {
  range: Range,
  methods: List<Method>,
  dates: List<Dates>,
  counts: List<Counts>,
  batches: timing.Inputs<Size>,
}

fn Range.sample_size_for(self, method: Method) -> Size {
  if method is :walk { @walk_sample_size } else { sample_size }
}

// Methods that get the same days share one sample.
fn samples_of(range: Range) -> List<Sample> {
  Method.all.chunks_by(method => range.sample_size_for(method)).map(methods => {
    days = sample_days(range, range.sample_size_for(methods[0]))
    counts = List.filled_by(days.size / batch_size, i => batch_of(k => days[i * batch_size + k]))
    dates = counts.map(batch => batch_of(k => packed.pack(eras.to_date(batch[k]))))
    batches = timing.inputs_with_size([Size(counts.size)], "date", count => count * batch_size)
    Sample { range, methods, dates, counts, batches }
  })
}

// Room for the answers is made before the clock starts.
fn room_for(batches: Size) -> List<Converted> { List.filled(batches, [i32(0); batch_size]) }

fn Sample.convert(
  self,
  method: Method,
  direction: Direction,
  take room: List<Converted>,
) -> List<Converted> {
  // It runs this method once, in this direction, and the walk sets out from 1970.
  claim Method.all_to_days.calls.size == Int(direction is :to_days)
  claim Method.all_to_dates.calls.size == Int(direction is :to_date)
  claim before Method.all_to_days(used, _, start) { used == method and start.year == 1970 }
  claim before Method.all_to_dates(used, _, start) { used == method and start.year == 1970 }

  match direction {
    :to_days => method.all_to_days(@dates, walk.epoch, edit room)
    :to_date => method.all_to_dates(@counts, walk.epoch, edit room)
  }

  room
}

// The time that's filed under a case's name is that of its own method, direction and range.
fn Sample.time_case(self, method: Method, direction: Direction, edit bench: timing.Bench) {
  claim before timing.Bench.time_with_setup(_, name) {
    name == case_name(@range, direction, method)
  }

  claim before Sample.convert(sample, timed_method, timed_direction) {
    sample.dates == @dates
      and sample.counts == @counts
      and timed_method == method
      and timed_direction == direction
  }

  bench.time_with_setup(
    case_name(@range, direction, method),
    @batches,
    room_for,
    (take room) => @convert(method, direction, room),
  )
}

fn Sample.time(self, edit bench: timing.Bench) {
  for method in @methods {
    for direction in Direction.all { @time_case(method, direction, edit bench) }
  }
}

// Turns the times for a whole sample into times for one date.
fn per_date(case: timing.Case) -> timing.Case {
  timing.Case {
    name: case.name,
    samples_ns: case.samples_ns.map(ns => ns / case.mean_input_size),
    overhead_ns: case.overhead_ns / case.mean_input_size,
  }
}

// Returns a case for each range, direction and method, in nanoseconds per date.
pub fn measure(ranges: [Range], time_per_case: Duration) -> timing.Report {
  samples = ranges.flat_map(samples_of)
  report = timing.run(timing.Options { time_per_case }, (edit bench) => {
    for sample in samples { sample.time(edit bench) }
  })

  timing.Report { cases: report.cases.map(per_date) }
}
