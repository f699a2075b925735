// Picks the winners of a run, and lays out its tables.
import unicode
import extra/timing { Case, Report }
import ./bench { case_name }
import ./figures { spread_text, time_text }
import ./methods { Method }
import ./samples { Direction, Mode, Range }

// One method's times, for one range and direction.
data Entry { method: Method, case: Case }

// Times are compared round by round. If the machine's speed changes, a method can win most rounds
// and still have the higher median, which is the time that's shown.
fn beats(entry: Entry, other: Entry) -> Bool {
  entry.case.compare(other.case) is :faster(_) and entry.case.median() < other.case.median()
}

// extra/timing calls a case faster if it's over 5% so, in too many rounds for it to be chance.
spec fn clearly_beat(case: Case, other: Case) -> Bool {
  case.compare(other) is :faster(_) and case.median() < other.median()
}

spec fn beat_the_rest(entries: [Entry], entry: Entry) -> Bool {
  every other in entries {
    other.method == entry.method or clearly_beat(entry.case, other.case)
  }
}

// Returns the method that clearly beat each of the others, if there is one.
fn winner(entries: [Entry]) -> Method? {
  claim (result is none) == every entry in entries { not beat_the_rest(entries, entry) }
  claim if result is some(method) {
    any entry in entries { entry.method == method and beat_the_rest(entries, entry) }
  }

  entries.first_where(entry => {
    entries.all(other => other.method == entry.method or beats(entry, other))
  })?.method
}

fn case_of(report: Report, range: Range, direction: Direction, method: Method, mode: Mode) -> Case {
  claim result.name == case_name(range, direction, method, mode)

  report.get(case_name(range, direction, method, mode)) else panic("every case is timed")
}

fn row(report: Report, range: Range, direction: Direction, mode: Mode) -> List<Text> {
  // The last cell names a method just when it clearly beat both of the others.
  claim every method: Method {
    (result.last() == method.name) == every other: Method {
      other == method
        or clearly_beat(
          case_of(report, range, direction, method, mode),
          case_of(report, range, direction, other, mode),
        )
    }
  }

  entries = Method.all.map(method => Entry {
    method,
    case: case_of(report, range, direction, method, mode),
  })

  var cells: List<Text> = [range.name, "{range.first} to {range.last}", direction.title]
  for entry in entries {
    cells.extend([time_text(entry.case.median()), spread_text(entry.case)])
  }

  cells.push(winner(entries)?.name else "unclear")
  cells
}

// The report has to have the cases of these ranges.
pub fn table_text(report: Report, ranges: [Range], mode: Mode) -> Text {
  var heading: List<Text> = ["range", "years", "conversion"]
  var alignments: List<unicode.Align> = [:left, :left, :left]
  for method in Method.all {
    heading.extend(["{method.name}", "spread"])
    alignments.extend([:right, :right])
  }

  heading.push("winner")
  rows =
    ranges.flat_map(range => Direction.all.map(direction => row(report, range, direction, mode)))
  "Time per date, {mode.title}:\n" + unicode.format_table([heading] + rows, alignments)
}
