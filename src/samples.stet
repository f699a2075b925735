// The dates that are timed, in three fixed ranges of years, and the calls that convert them.
import random
import ./calendar { Date, DayCount }
import ./counting { count_of }
import ./lanes { batch_of, batch_size }
import ./methods { Method }
import ./packed { Converted, Counts, Dates, PackedYear, ShortCount, stands_for }
import ./tally
import ./walk

// This is too many for the processor to learn the branches by heart.
const sample_size = 16_384

// A thinner sample can flatter a method, so the walk only gets one in the wide range, where it's
// far too slow for the whole. Each size is whole batches.
pub table Range | first: PackedYear | last: PackedYear | walk_sample_size: Size {
  small         | 1970              | 2069             | sample_size
  medium        | -9999             | 9999             | sample_size
  wide          | -1_000_000        | 1_000_000        | 64
}

pub table Direction | title: Str {
  to_days           | "date to days"
  to_date           | "days to date"
}

// How a method is given its dates. Reports from before there were two modes have no suffix.
pub table Mode | title: Str      | name_suffix: Str {
  in_batches   | "in batches"    | ""
  singly       | "one at a time" | ", one at a time"
}

// Returns the same days in every run, in a random order. There's one from each equal slice of the
// range, so that even a thin sample is as far from 1970, on average, as the whole range is.
fn sample_days(range: Range, size: Size) -> List<ShortCount> {
  first = tally.first_count(range.first)
  length = tally.first_count(range.last + 1) - first
  var rng = random.new(1)
  var days = List.filled_by(size, i => {
    ShortCount(first + rng.between(i * length / size, (i + 1) * length / size - 1))
  })

  rng.shuffle(edit days)
  days
}

// One batch is too quick to time, so each timed call converts a whole sample. Its batches hold the
// same dates and counts again, packed.
pub type Sample {
  pub readonly range: Range,
  pub readonly methods: List<Method>,
  pub readonly dates: List<Date>,
  pub readonly counts: List<DayCount>,
  pub readonly date_batches: List<Dates>,
  pub readonly count_batches: List<Counts>,
}
  claim @dates.size == @counts.size == batch_size * @date_batches.size
    and @count_batches.size == @date_batches.size
  claim every at in 0..@dates.size { count_of(@dates[at]) == @counts[at] }
  claim every batch in 0..@date_batches.size {
    every k in 0..batch_size {
      @count_batches[batch][k] == @counts[batch * batch_size + k]
        and stands_for(@date_batches[batch][k], @counts[batch * batch_size + k])
    }
  }

fn in_batches<T: Plain + Equal>(items: [T]) -> List<[T; batch_size]> {
  claim result.size == items.size / batch_size
  claim every i in 0..result.size {
    every k in 0..batch_size { result[i][k] == items[i * batch_size + k] }
  }

  List.filled_by(items.size / batch_size, i => batch_of(k => items[i * batch_size + k]))
}

fn Sample.new(range: Range, methods: [Method], days: [ShortCount]) -> Sample {
  require days.size % batch_size == 0

  dates = days.map(tally.date_of)
  packed_dates = dates.map(date => packed.pack(date))
  prove every at in 0..days.size { stands_for(packed_dates[at], days[at]) }
  Sample {
    range,
    methods,
    dates,
    counts: days.map(day => DayCount(day)),
    date_batches: in_batches(packed_dates),
    count_batches: in_batches(days),
  }
}

fn Range.sample_size_for(self, method: Method) -> Size {
  if method is :walk { @walk_sample_size } else { sample_size }
}

// Methods that get the same days share one sample.
pub fn samples_of(range: Range) -> List<Sample> {
  Method.all.chunks_by(method => range.sample_size_for(method)).map(methods => {
    Sample(range, methods, sample_days(range, range.sample_size_for(methods[0])))
  })
}

// A sample's answers in one direction and mode, which use just one of these lists.
pub data Output { batches: List<Converted> = [], counts: List<Int> = [], dates: List<Date> = [] }

// Room for the answers is made before the clock starts. Until they're written, they're all wrong.
pub fn room_for(size: Size, direction: Direction, mode: Mode) -> Output {
  match (mode, direction) {
    (:in_batches, _) => Output {
      batches: List.filled(size / batch_size, [i32.min_value(); batch_size]),
    }
    (:singly, :to_days) => Output { counts: List.filled(size, Int.min_value()) }
    (:singly, :to_date) => Output { dates: List.filled(size, Date(calendar.min_year, 1, 1)) }
  }
}

pub fn Sample.convert(
  self,
  method: Method,
  direction: Direction,
  mode: Mode,
  take room: Output,
) -> Output {
  // It runs this method once, in this direction and mode, and gives it 1970 as its start. Method
  // passes that on to the walk. No claim says that the walk then takes no short cut.
  claim Method.all_to_days.calls.size == Int(mode is :in_batches and direction is :to_days)
  claim Method.all_to_dates.calls.size == Int(mode is :in_batches and direction is :to_date)
  claim Method.each_to_days.calls.size == Int(mode is :singly and direction is :to_days)
  claim Method.each_to_date.calls.size == Int(mode is :singly and direction is :to_date)
  claim before Method.all_to_days(used, _, start) { used == method and start.year == 1970 }
  claim before Method.all_to_dates(used, _, start) { used == method and start.year == 1970 }
  claim before Method.each_to_days(used, _, start) { used == method and start.year == 1970 }
  claim before Method.each_to_date(used, _, start) { used == method and start.year == 1970 }

  match (mode, direction) {
    (:in_batches, :to_days) => method.all_to_days(@date_batches, walk.epoch, edit room.batches)
    (:in_batches, :to_date) => method.all_to_dates(@count_batches, walk.epoch, edit room.batches)
    (:singly, :to_days) => method.each_to_days(@dates, walk.epoch, edit room.counts)
    (:singly, :to_date) => method.each_to_date(@counts, walk.epoch, edit room.dates)
  }

  room
}
