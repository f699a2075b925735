// Stretches of consecutive days, by their counts from 1970.
import ./calendar { DayCount }

pub data Span { first: DayCount, last: DayCount } where first <= last

pub fn Span.of(day: DayCount) -> Span { Span { first: day, last: day } }

pub spec fn Span.has(self, day: Int) -> Bool { @first <= day <= @last }

// Takes in a span that starts inside this one or just after it. Returns false for any other.
pub fn Span.absorb(edit self, other: Span) -> Bool {
  if other.first < @first or other.first > @last + 1 { return false }
  @last = max(@last, other.last)
  true
}
