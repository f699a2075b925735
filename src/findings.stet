// What `verify` finds, in the order and the words that it's printed in.
import ./eras
import ./notation { WrittenDate }
import ./spans { Span }

const max_shown = 20

pub type Finding =
  | wrong(Span, error: i128)  // The error is the answer less the right count.
  | no_such_date(WrittenDate)
  | missing(Span)

fn span_text(span: Span) -> Text {
  (first, last) = (eras.to_date(span.first), eras.to_date(span.last))
  if span.first == span.last { "{first}" } else { "{first} to {last}" }
}

fn Finding.text(self) -> Text {
  match self {
    :wrong(span, error) => {
      "{span_text(span)}: {error.abs().text().with_commas()} too {if error > 0 { "high" } else { "low" }}"
    }
    :no_such_date(date) => "{date}: no such date"
    :missing(span) => "{span_text(span)}: missing"
  }
}

// Only wrong answers can share a first date, and then the lower count has the lower error.
fn Finding.order(self) -> (Int, Int, Int, i128) {
  (date, tie_breaker): (WrittenDate, i128) = match self {
    :wrong(span, error) => (WrittenDate.of(eras.to_date(span.first)), error)
    :no_such_date(date) => (date, 0)
    :missing(span) => (WrittenDate.of(eras.to_date(span.first)), 0)
  }

  (date.year, date.month, date.day, tie_breaker)
}

// Counts them all, but only keeps those that come first.
pub type Findings { shown: List<Finding> = [], pub readonly count: Int = 0 }

pub fn Findings.new() -> Findings { Findings {} }

pub fn Findings.add(edit self, finding: Finding) {
  claim @count == old @count + 1

  @count += 1
  order = finding.order()
  if @shown.size == max_shown and order > @shown[max_shown - 1].order() { return }
  @shown.insert(@shown.partition_point(other => other.order() < order), finding)
  @shown.truncate(max_shown)
}

pub fn Findings.lines(self) -> List<Text> {
  var lines = @shown.map(finding => finding.text())
  if @count > @shown.size {
    lines.push("And {(@count - @shown.size).with_commas()} more.")
  }

  lines
}
