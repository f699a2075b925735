// The dates that are timed, in three fixed ranges of years, and the calls that convert them.
import random
import ./calendar { Date }
import ./eras
import ./lanes { batch_size }
import ./methods { Method }
import ./packed { Converted, Counts, Dates, PackedYear, ShortCount, batch_of }
import ./walk

// This is too many for the processor to learn the branches by heart.
const sample_size = 16_384

// Far from 1970 the walk is slow, so it gets a thinner sample there. Each size is whole batches.
pub table Range | first: PackedYear | last: PackedYear | walk_sample_size: Size {
  small         | 1970              | 2069             | sample_size
  medium        | -9999             | 9999             | 1024
  wide          | -1_000_000        | 1_000_000        | 64
}

pub table Direction | title: Str {
  to_days           | "date to days"
  to_date           | "days to date"
}

// Returns the same days in every run, in a random order. There's one from each equal slice of the
// range, so that even a thin sample is as far from 1970, on average, as the whole range is.
fn sample_days(range: Range, size: Size) -> List<ShortCount> {
  first = eras.to_days(Date(range.first, 1, 1))
  length = eras.to_days(Date(range.last, 12, 31)) + 1 - first
  var rng = random.new(1)
  var days = List.filled_by(size, i => {
    ShortCount(first + rng.between(i * length / size, (i + 1) * length / size - 1))
  })

  rng.shuffle(edit days)
  days
}

// One batch is too quick to time, so each timed call converts a whole sample.
pub type Sample {
  pub readonly range: Range,
  pub readonly methods: List<Method>,
  pub readonly dates: List<Dates>,
  pub readonly counts: List<Counts>,
}

fn Range.sample_size_for(self, method: Method) -> Size {
  if method is :walk { @walk_sample_size } else { sample_size }
}

// Methods that get the same days share one sample.
pub fn samples_of(range: Range) -> List<Sample> {
  Method.all.chunks_by(method => range.sample_size_for(method)).map(methods => {
    days = sample_days(range, range.sample_size_for(methods[0]))
    counts = List.filled_by(days.size / batch_size, i => batch_of(k => days[i * batch_size + k]))
    dates = counts.map(batch => batch_of(k => packed.pack(eras.to_date(batch[k]))))
    Sample { range, methods, dates, counts }
  })
}

// Room for the answers is made before the clock starts.
pub fn room_for(batches: Size) -> List<Converted> { List.filled(batches, [i32(0); batch_size]) }

pub fn Sample.convert(
  self,
  method: Method,
  direction: Direction,
  take room: List<Converted>,
) -> List<Converted> {
  // It runs this method once, in this direction, and the walk sets out from 1970.
  claim Method.all_to_days.calls.size == Int(direction is :to_days)
  claim Method.all_to_dates.calls.size == Int(direction is :to_date)
  claim before Method.all_to_days(used, _, start) { used == method and start.year == 1970 }
  claim before Method.all_to_dates(used, _, start) { used == method and start.year == 1970 }

  match direction {
    :to_days => method.all_to_days(@dates, walk.epoch, edit room)
    :to_date => method.all_to_dates(@counts, walk.epoch, edit room)
  }

  room
}
