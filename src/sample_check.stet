// Checks each method on the very dates that it will be timed on, by the call that will be timed.
//
// Checking the given years isn't enough. They needn't include the timed ones, and there the walk
// sets out from each date's own year, and most dates only go in batches.
import ./asking { Answers, Ask }
import ./check { Mismatch }
import ./counting { count_of }
import ./lanes { batch_size }
import ./methods { Method }
import ./packed { count_of_packed, stands_for }
import ./samples { Mode, Output, Sample, room_for }

// Whether these hold the right answers for the sample's date and count at this position.
spec fn is_right_at(sample: Sample, mode: Mode, to_days: Output, to_date: Output, at: Int) -> Bool {
  require 0 <= at < sample.dates.size

  (batch, k) = (at / batch_size, at % batch_size)
  match mode {
    :in_batches => batch < to_days.batches.size
      and batch < to_date.batches.size
      and to_days.batches[batch][k] == count_of_packed(sample.date_batches[batch][k])
      and stands_for(to_date.batches[batch][k], sample.count_batches[batch][k])
    :singly => at < to_days.counts.size
      and at < to_date.dates.size
      and to_days.counts[at] == count_of(sample.dates[at])
      and count_of(to_date.dates[at]) == sample.counts[at]
  }
}

// Nothing is known of what `Ask` answers, so code can only prove this by asking and looking.
spec fn is_right_on(sample: Sample, method: Method, mode: Mode) -> Bool {
  size = sample.dates.size
  to_days = Ask.whole_sample(method, sample, :to_days, mode, room_for(size, :to_days, mode))
  to_date = Ask.whole_sample(method, sample, :to_date, mode, room_for(size, :to_date, mode))
  every at in 0..size { is_right_at(sample, mode, to_days, to_date, at) }
}

// Whether every method that's timed on this sample is right on it, in both modes.
spec fn is_fit_to_time(sample: Sample) -> Bool {
  every method in sample.methods {
    every mode: Mode { is_right_on(sample, method, mode) }
  }
}

// Fails with the earliest date that was converted wrongly.
pub fn check(samples: [Sample]) fails Mismatch {
  claim if succeeds {
    every sample in samples { is_fit_to_time(sample) }
  }

  var found = List<Mismatch>()
  for sample in samples {
    for method in sample.methods {
      for mode in Mode.all { found.append(mismatches(sample, method, mode)) }
    }
  }

  if found.min_by(mismatch => mismatch.day_count) is some(earliest) { fail earliest }
}

fn mismatches(sample: Sample, method: Method, mode: Mode) -> List<Mismatch> {
  claim if result.is_empty() { is_right_on(sample, method, mode) }

  size = sample.dates.size
  to_days = Ask.whole_sample(method, sample, :to_days, mode, room_for(size, :to_days, mode))
  to_date = Ask.whole_sample(method, sample, :to_date, mode, room_for(size, :to_date, mode))
  var found = List<Mismatch>()
  for at, date in sample.dates {
    invariant if found.is_empty() {
      every done in 0..at { is_right_at(sample, mode, to_days, to_date, done) }
    }

    (day_count, batch, k) = (sample.counts[at], at / batch_size, at % batch_size)
    actual = match mode {
      :in_batches => Answers {
        day_count: to_days.batches[batch][k],
        date: packed.unpack(to_date.batches[batch][k]),
      }
      :singly => Answers { day_count: to_days.counts[at], date: to_date.dates[at] }
    }

    if actual != (Answers { day_count, date }) {
      found.push(Mismatch { method, date, day_count, actual })
    }
  }

  found
}
