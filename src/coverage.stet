// Keeps track of which days in the given years have had an answer.
import ./calendar { Date, DayCount }
import ./check { Years }
import ./eras
import ./findings { Findings }
import ./spans { Span }

// Answers in date order only lengthen the last span, unless they leave a gap.
pub type Coverage { required: Span, answered: List<Span> = [] }

pub fn Coverage.new(years: Years) -> Coverage {
  first = eras.to_days(Date(years.first, 1, 1))
  last = eras.to_days(Date(years.last, 12, 31))
  Coverage { required: Span { first, last } }
}

pub fn Coverage.add(edit self, day: DayCount) {
  if day < @required.first or day > @required.last { return }
  if edit @answered.last() is some(latest) and latest.absorb(Span.of(day)) { return }
  @answered.push(Span.of(day))
}

// Adds a finding if there are any days from `first` through `last`, and returns how many there are.
fn report_gap(first: Int, last: Int, edit findings: Findings) -> Int {
  if first > last { return 0 }
  findings.add(:missing(Span { first, last }))
  last - first + 1
}

// Returns how many days had no answer.
pub fn Coverage.report(take self, edit findings: Findings) -> Int {
  @answered.sort_by_int(span => span.first)
  var next_day: Int = @required.first, missing = 0
  for span in @answered {
    missing += report_gap(next_day, span.first - 1, edit findings)
    next_day = max(next_day, span.last + 1)
  }

  missing + report_gap(next_day, @required.last, edit findings)
}
