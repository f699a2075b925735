// Picks the winners of a run, and writes its table.
import unicode
import extra/timing { Case, Report }
import ./bench { Direction, Range, case_name }
import ./methods { Method }

// One method's times, for one range and direction.
data Entry { method: Method, case: Case }

fn beats(entry: Entry, other: Entry) -> Bool { entry.case.compare(other.case) is :faster(_) }

// Returns the method that clearly beat each of the others, if there is one.
fn winner(entries: [Entry]) -> Method? {
  entries.first_where(entry => {
    entries.all(other => other.method == entry.method or beats(entry, other))
  })?.method
}

fn time_text(ns: F64) -> Text { "{ns.to_fixed(2).with_commas()} ns" }

fn spread_text(case: Case) -> Text { "{(100.0 * case.relative_spread()).to_fixed(1)}%" }

fn row(report: Report, range: Range, direction: Direction) -> List<Text> {
  entries = Method.all.map(method => {
    case = report.get(case_name(range, direction, method)) else panic("every case is timed")
    Entry { method, case }
  })

  var cells: List<Text> = [range.name, "{range.first} to {range.last}", direction.title]
  for entry in entries {
    cells.extend([time_text(entry.case.median()), spread_text(entry.case)])
  }

  cells.push(winner(entries)?.name else "unclear")
  cells
}

// The report has to have the cases of these ranges.
pub fn table_text(report: Report, ranges: [Range]) -> Text {
  var heading: List<Text> = ["range", "years", "conversion"]
  var alignments: List<unicode.Align> = [:left, :left, :left]
  for method in Method.all {
    heading.extend(["{method.name}", "spread"])
    alignments.extend([:right, :right])
  }

  heading.push("winner")
  rows = ranges.flat_map(range => Direction.all.map(direction => row(report, range, direction)))
  unicode.format_table([heading] + rows, alignments)
}
