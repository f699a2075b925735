// Checks each method on the very dates that it will be timed on, by the call that will be timed.
//
// Checking the given years isn't enough. They needn't include the timed ones, and there the walk
// sets out from each date's own year, and most dates only go in batches.
import ./asking { Answers, Ask }
import ./check { Mismatch }
import ./lanes { batch_size }
import ./methods { Method }
import ./packed
import ./samples { Mode, Sample, room_for }

// Fails with the earliest date that was converted wrongly.
pub fn check(samples: [Sample]) fails Mismatch {
  var found = List<Mismatch>()
  for sample in samples {
    for method in sample.methods {
      for mode in Mode.all { found.append(mismatches(sample, method, mode)) }
    }
  }

  if found.min_by(mismatch => mismatch.day_count) is some(earliest) { fail earliest }
}

fn mismatches(sample: Sample, method: Method, mode: Mode) -> List<Mismatch> {
  size = sample.dates.size
  to_days = Ask.whole_sample(method, sample, :to_days, mode, room_for(size, :to_days, mode))
  to_date = Ask.whole_sample(method, sample, :to_date, mode, room_for(size, :to_date, mode))
  var found = List<Mismatch>()
  for at, date in sample.dates {
    (day_count, batch, k) = (sample.counts[at], at / batch_size, at % batch_size)
    actual = match mode {
      :in_batches => Answers {
        day_count: to_days.batches[batch][k],
        date: packed.unpack(to_date.batches[batch][k]),
      }
      :singly => Answers { day_count: to_days.counts[at], date: to_date.dates[at] }
    }

    if actual != (Answers { day_count, date }) {
      found.push(Mismatch { method, date, day_count, actual })
    }
  }

  found
}
