// Keeps track of which days in the given years have had an answer.
import ./calendar { Date, DayCount, Years }
import ./counting { count_of }
import ./eras
import ./findings { Findings }
import ./spans { Span }

// Answers in date order only lengthen the last span, unless they leave a gap.
pub type Coverage { pub readonly required: Span, answered: List<Span> = [] }
  claim every span in @answered { span.last <= @required.last }

pub spec fn Coverage.has(self, day: Int) -> Bool {
  any span in @answered { span.has(day) }
}

pub spec fn Coverage.is_complete(self) -> Bool {
  every day in @required.first..=@required.last { @has(day) }
}

pub fn Coverage.new(years: Years) -> Coverage {
  claim every date: Date {
    result.required.has(count_of(date)) == (years.first <= date.year <= years.last)
  }

  claim every day: Int { not result.has(day) }

  first = eras.to_days(Date(years.first, 1, 1))
  last = eras.to_days(Date(years.last, 12, 31))
  Coverage { required: Span { first, last } }
}

pub fn Coverage.add(edit self, day: DayCount) {
  claim @required == old @required
  claim every other: Int {
    @has(other) == ((old self).has(other) or (other == day and @required.has(day)))
  }

  if day < @required.first or day > @required.last { return }
  if edit @answered.last() is some(latest) and latest.absorb(Span.of(day)) { return }
  @answered.push(Span.of(day))
}

// Adds a finding if there are any days from `first` through `last`, and returns how many there are.
fn report_gap(first: Int, last: Int, edit findings: Findings) -> Int {
  if first > last { return 0 }
  findings.add(:missing(Span { first, last }))
  last - first + 1
}

// Returns how many days had no answer.
pub fn Coverage.report(take self, edit findings: Findings) -> Int {
  claim findings.count >= old findings.count
  claim (findings.count == old findings.count) == (old self).is_complete()

  @answered.sort_by_int(span => span.first)
  var next_day: Int = @required.first, missing = 0
  for i, span in @answered {
    // A gap has been reported just if some day so far has had no answer.
    invariant next_day >= @required.first and every j in 0..i { @answered[j].last < next_day }
    invariant findings.count >= old findings.count
    invariant if findings.count == old findings.count {
      every day in @required.first..next_day { @has(day) }
    } else {
      not @is_complete()
    }

    prove if next_day < span.first { not @has(next_day) }
    missing += report_gap(next_day, span.first - 1, edit findings)
    next_day = max(next_day, span.last + 1)
  }

  missing + report_gap(next_day, @required.last, edit findings)
}
