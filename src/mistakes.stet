// Gathers wrong answers, which may come in any order, into findings.
import ./calendar { DayCount }
import ./findings { Findings }
import ./notation { WrittenDate }
import ./spans { Span }

// Days that all have an answer that's off by this error.
data Stretch { error: i128, span: Span }

fn Stretch.absorb(edit self, other: Stretch) -> Bool {
  @error == other.error and @span.absorb(other.span)
}

pub type Mistakes { stretches: List<Stretch> = [], unreal_dates: Set<WrittenDate> = Set() }

pub fn Mistakes.new() -> Mistakes { Mistakes {} }

pub spec fn Mistakes.is_empty(self) -> Bool { @stretches.size == 0 and @unreal_dates.size == 0 }

pub fn Mistakes.add_wrong_count(edit self, day: DayCount, error: i128) {
  claim not @is_empty()

  stretch = Stretch { error, span: Span.of(day) }
  if edit @stretches.last() is some(latest) and latest.absorb(stretch) { return }
  @stretches.push(stretch)
}

pub fn Mistakes.add_unreal_date(edit self, date: WrittenDate) {
  claim not @is_empty()

  _ = @unreal_dates.add(date)
}

pub fn Mistakes.report(take self, edit findings: Findings) {
  claim findings.count >= old findings.count
  claim (findings.count == old findings.count) == (old self).is_empty()

  for date in @unreal_dates { findings.add(:no_such_date(date)) }

  @stretches.sort_by(stretch => (stretch.error, stretch.span.first))
  var longest = copy @stretches.first() else return
  for next in @stretches[1..] {
    if longest.absorb(next) { continue }
    findings.add(:wrong(longest.span, longest.error))
    longest = copy next
  }

  findings.add(:wrong(longest.span, longest.error))
}
