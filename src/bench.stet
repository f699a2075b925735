// Times each method, in each direction, over three fixed ranges of years.
import random
import extra/timing
import ./calendar { Date, DayCount, Year }
import ./eras
import ./methods { Method }
import ./tables
import ./walk

// This is too many for the processor to learn the branches by heart.
const sample_size = 16_384

// Far from 1970 the walk takes milliseconds for a date, so it gets a thinner sample there.
pub table Range | first: Year | last: Year | walk_sample_size: Size {
  small         | 1970        | 2069       | sample_size
  medium        | -9999       | 9999       | 1024
  wide          | -1_000_000  | 1_000_000  | 64
}

pub table Direction | title: Str {
  to_days           | "date to days"
  to_date           | "days to date"
}

// Saved reports are compared by these names. If a range's years change, so do its cases' names.
pub fn case_name(range: Range, direction: Direction, method: Method) -> Text {
  "{range.first} to {range.last}, {direction.title}, {method.name}"
}

// Returns the same days in every run, in a random order. There's one from each equal slice of the
// range, so that even a thin sample is as far from 1970, on average, as the whole range is.
fn sample_days(range: Range, size: Size) -> List<DayCount> {
  first = eras.to_days(Date(range.first, 1, 1))
  length = eras.to_days(Date(range.last, 12, 31)) + 1 - first
  var rng = random.new(1)
  var days = List.filled_by(size, i => {
    DayCount(first + rng.between(i * length / size, (i + 1) * length / size - 1))
  })

  rng.shuffle(edit days)
  days
}

// One conversion is too quick to time, so each timed call converts a whole sample.
type Sample {
  range: Range,
  method: Method,
  dates: timing.Inputs<List<Date>>,
  days: timing.Inputs<List<DayCount>>,
}

fn Sample.new(range: Range, method: Method) -> Sample {
  days = sample_days(range, if method is :walk { range.walk_sample_size } else { sample_size })
  Sample {
    range,
    method,
    dates: timing.inputs_with_size([days.map(eras.to_date)], "date", dates => dates.size),
    days: timing.inputs_with_size([days], "date", counts => counts.size),
  }
}

// Each method has a loop of its own, so that choosing the method isn't part of the time.
fn all_to_days(method: Method, dates: [Date]) -> List<Int> {
  match method {
    :walk => dates.map(walk.to_days)
    :tables => dates.map(tables.to_days)
    :eras => dates.map(eras.to_days)
  }
}

fn all_to_dates(method: Method, days: [DayCount]) -> List<Date> {
  match method {
    :walk => days.map(walk.to_date)
    :tables => days.map(tables.to_date)
    :eras => days.map(eras.to_date)
  }
}

// Turns the times for a whole sample into times for one date.
fn per_date(case: timing.Case) -> timing.Case {
  timing.Case {
    name: case.name,
    samples_ns: case.samples_ns.map(ns => ns / case.mean_input_size),
    overhead_ns: case.overhead_ns / case.mean_input_size,
  }
}

// Returns a case for each range, direction and method, in nanoseconds per date.
pub fn measure(ranges: [Range], time_per_case: Duration) -> timing.Report {
  samples = ranges.flat_map(range => Method.all.map(method => Sample(range, method)))
  report = timing.run(timing.Options { time_per_case }, (edit bench) => {
    for Sample { range, method, dates, days } in samples {
      bench.time(case_name(range, :to_days, method), dates, all => all_to_days(method, all))
      bench.time(case_name(range, :to_date, method), days, all => all_to_dates(method, all))
    }
  })

  timing.Report { cases: report.cases.map(per_date) }
}
