import ./faults { Fault, FaultyMethods, wrong_count, wrong_date }
import ./samples { Direction, Output, Range, samples_of }

fn mismatch_in(samples: [Sample], faults: [Fault], mode: Mode) -> Mismatch {
  with Ask = FaultyMethods { faults, modes: [mode] } {
    check(samples) catch mismatch { return mismatch }
  }

  panic("the wrong answer was accepted")
}

test "right answers pass" { expect check(Range.all.flat_map(samples_of)) succeeds }

test "a wrong count or date is caught, in every range, from every method and in both modes" {
  (samples, method) = (samples_of(each(Range.all)), each(Method.all))
  sample = samples.first_where(one => one.methods.has(method)) else panic("it's timed")
  day = sample.counts[sample.counts.size / 3]
  fault = each(wrong_count(method, day), wrong_date(method, day, day + 1))
  expect mismatch_in(samples, [fault], each(Mode.all)) == fault.mismatch()
}

test "a wrong answer is caught at either end of a sample, and a date that doesn't exist is too" {
  samples = samples_of(:small)
  day = samples[0].counts[each(0, samples[0].counts.size - 1)]
  fault = wrong_date(:tables, day, day + 1)
  expect mismatch_in(samples, [fault], each(Mode.all)) == fault.mismatch()

  no_date = Fault { ..fault, month: 2, day_of_month: 30 }
  expect mismatch_in(samples, [no_date], :in_batches) == no_date.mismatch()
}

test "the earliest wrong answer is the one that's reported, whichever is found first" {
  samples = samples_of(:wide)
  (walk_days, other_days) = (samples[0].counts.sorted(), samples[1].counts.sorted())
  earliest = wrong_count(:eras, other_days[100])
  later = [
    wrong_count(:walk, walk_days[10]),
    wrong_count(:tables, other_days[101]),
    wrong_count(:eras, other_days[102]),
  ]

  expect mismatch_in(samples, later + [earliest], each(Mode.all)) == earliest.mismatch()
}

test "the room that's handed to a method holds no right answer" {
  mode = each(Mode.all)
  with Ask = Silent { direction: each(Direction.all) } {
    for sample in Range.all.flat_map(samples_of) {
      expect mismatches(sample, :eras, mode).size == sample.dates.size
    }
  }
}

// In one direction, the methods write nothing.
data Silent { direction: Direction }

Silent is Ask {
  forward one_date, whole_year

  fn whole_sample(
    self,
    method: Method,
    sample: Sample,
    direction: Direction,
    mode: Mode,
    take room: Output,
  ) -> Output {
    if direction == @direction { return room }
    Ask.whole_sample(method, sample, direction, mode, room)
  }
}
