// Picks the winners of a run, and words the results of a run or of a comparison.
import unicode
import extra/timing { Case, Comparison, Report }
import ./bench { case_name }
import ./methods { Method }
import ./reports { Run }
import ./samples { Direction, Mode, Range }

// With fewer runs than this of either build, timing calls no change clear.
const runs_needed = 6

// One method's times, for one range and direction.
data Entry { method: Method, case: Case }

// Times are compared round by round. If the machine's speed changes, a method can win most rounds
// and still have the higher median, which is the time that's shown.
fn beats(entry: Entry, other: Entry) -> Bool {
  entry.case.compare(other.case) is :faster(_) and entry.case.median() < other.case.median()
}

// extra/timing calls a case faster if it's over 5% so, in too many rounds for it to be chance.
spec fn clearly_beat(case: Case, other: Case) -> Bool {
  case.compare(other) is :faster(_) and case.median() < other.median()
}

spec fn beat_the_rest(entries: [Entry], entry: Entry) -> Bool {
  every other in entries {
    other.method == entry.method or clearly_beat(entry.case, other.case)
  }
}

// Returns the method that clearly beat each of the others, if there is one.
fn winner(entries: [Entry]) -> Method? {
  claim (result is none) == every entry in entries { not beat_the_rest(entries, entry) }
  claim if result is some(method) {
    any entry in entries { entry.method == method and beat_the_rest(entries, entry) }
  }

  entries.first_where(entry => {
    entries.all(other => other.method == entry.method or beats(entry, other))
  })?.method
}

// Under 1 ns, two decimals could hide the 5% that decides a winner.
fn time_text(ns: F64) -> Text {
  decimals = if ns < 1.0 { 3 } else { 2 }
  "{ns.to_fixed(decimals).with_commas()} ns"
}

fn spread_text(case: Case) -> Text { "{(100.0 * case.relative_spread()).to_fixed(1)}%" }

fn case_of(report: Report, range: Range, direction: Direction, method: Method, mode: Mode) -> Case {
  claim result.name == case_name(range, direction, method, mode)

  report.get(case_name(range, direction, method, mode)) else panic("every case is timed")
}

fn row(report: Report, range: Range, direction: Direction, mode: Mode) -> List<Text> {
  // The last cell names a method just when it clearly beat both of the others.
  claim every method: Method {
    (result.last() == method.name) == every other: Method {
      other == method
        or clearly_beat(
          case_of(report, range, direction, method, mode),
          case_of(report, range, direction, other, mode),
        )
    }
  }

  entries = Method.all.map(method => Entry {
    method,
    case: case_of(report, range, direction, method, mode),
  })

  var cells: List<Text> = [range.name, "{range.first} to {range.last}", direction.title]
  for entry in entries {
    cells.extend([time_text(entry.case.median()), spread_text(entry.case)])
  }

  cells.push(winner(entries)?.name else "unclear")
  cells
}

// The report has to have the cases of these ranges.
pub fn table_text(report: Report, ranges: [Range], mode: Mode) -> Text {
  var heading: List<Text> = ["range", "years", "conversion"]
  var alignments: List<unicode.Align> = [:left, :left, :left]
  for method in Method.all {
    heading.extend(["{method.name}", "spread"])
    alignments.extend([:right, :right])
  }

  heading.push("winner")
  rows =
    ranges.flat_map(range => Direction.all.map(direction => row(report, range, direction, mode)))
  "Time per date, {mode.title}:\n" + unicode.format_table([heading] + rows, alignments)
}

// Each run's median counts as a round.
fn merged(runs: [Run]) -> Report {
  timing.merge_runs(runs.map(run => Report { cases: run.cases }))
}

// The runs that have this case, with just that case in each.
fn runs_with(name: Str, runs: [Run]) -> List<Run> {
  runs.flat_map(run => {
    run.cases
      .filter(case => case.name == name)
      .map(case => Run { cases: [case], time_ns: run.time_ns })
  })
}

// One case's times in two builds, and the `--time` of each run that they come from.
data Change { earlier: Case, later: Case, times_ns: List<Int?> }

// Runs are compared in pairs, which is only fair if they were made in turn. One report may also
// hold older runs, so the pairs are counted from the end. Returns none if there are no pairs.
fn Change.of(name: Str, earlier_runs: [Run], later_runs: [Run]) -> Change? {
  (all_earlier, all_later) = (runs_with(name, earlier_runs), runs_with(name, later_runs))
  pairs = min(all_earlier.size, all_later.size)
  (earlier, later) = (all_earlier.last_items(pairs), all_later.last_items(pairs))
  Change {
    earlier: try merged(earlier).get(name),
    later: try merged(later).get(name),
    times_ns: (earlier + later).map(run => run.time_ns),
  }
}

type Judgment =
  | judged(Comparison)
  | timed_differently
  | against_the_times  // The pairs of runs point one way, and the two times the other.

Judgment is Shown {
  fn text(self) -> Text {
    match self {
      :judged(comparison) => "{comparison}"
      :timed_differently => "not clear (timed differently)"
      :against_the_times => "not clear"
    }
  }
}

spec fn Change.is_timed_alike(self) -> Bool {
  every one in @times_ns {
    every other in @times_ns { one == other }
  }
}

// As with a winner, a build can win most rounds and still show the slower time.
fn Change.judgment(self) -> Judgment {
  claim (result is :timed_differently) == not @is_timed_alike()
  claim (result is :judged(:faster(_))) == (@is_timed_alike() and clearly_beat(@later, @earlier))
  claim (result is :judged(:slower(_)))
    == (@is_timed_alike()
      and @later.compare(@earlier) is :slower(_)
      and @later.median() > @earlier.median())

  // A ratio that isn't clear mustn't go against the times either. From 1 up, it's worded as faster.
  claim if result is :judged(:inconclusive(ratio)) {
    if ratio >= 1.0 {
      not (@later.median() > @earlier.median())
    } else {
      not (@later.median() < @earlier.median())
    }
  }

  if @times_ns.any(time_ns => time_ns != @times_ns[0]) { return :timed_differently }

  (is_lower, is_higher) = (@later.median() < @earlier.median(), @later.median() > @earlier.median())
  comparison: Comparison = match @later.compare(@earlier) {
    :faster(ratio) if not is_lower => :inconclusive(ratio)
    :slower(ratio) if not is_higher => :inconclusive(ratio)
    other => other
  }

  :inconclusive(ratio) = comparison else return :judged(comparison)
  goes_against = if ratio >= 1.0 { is_higher } else { is_lower }
  if goes_against { :against_the_times } else { :judged(comparison) }
}

fn case_row(case: Case, change_text: Str) -> List<Text> {
  runs = case.samples_ns.size
  spread = if runs > 1 { spread_text(case) } else { "-" }
  [case.name, time_text(case.median()), time_text(case.best()), spread, "{runs}", change_text]
}

fn Change.row(self) -> List<Text> {
  case_row(@later, "{@judgment()}, was {time_text(@earlier.median())}")
}

// The cases' names come from files, which may be someone else's. A table makes them safe to print.
fn changes_text(earlier_runs: [Run], later_runs: [Run]) -> Text {
  (earlier, later) = (merged(earlier_runs), merged(later_runs))
  heading: List<Text> = ["", "time", "best", "spread", "runs", "since the earlier build"]
  rows = later.cases.map(case => {
    change = Change.of(case.name, earlier_runs, later_runs) else return case_row(case, "new")
    change.row()
  })

  missing = earlier.cases.filter(case => later.get(case.name) is none)
  unicode.format_table([heading] + rows, [:left, :right, :right, :right, :right])
    + unicode.format_table(missing.map(case => ["Missing from the current runs: {case.name}"]), [])
}

// With `--only`, a case may be in just some of a report's runs.
fn needs_more_runs(earlier: Report, later: Report) -> Bool {
  later.cases.any(case => {
    earlier_case = earlier.get(case.name) else return false
    min(earlier_case.samples_ns.size, case.samples_ns.size) < runs_needed
  })
}

// Only a run's medians are compared, and they're far quicker to copy than all of its rounds.
fn just_medians(run: Run) -> Run {
  cases = run.cases.map(case => Case { ..case, samples_ns: [case.median()] })
  Run { cases, time_ns: run.time_ns }
}

pub fn comparison_text(earlier_saved: [Run], later_saved: [Run]) -> Text {
  (earlier_runs, later_runs) = (earlier_saved.map(just_medians), later_saved.map(just_medians))
  var text = "Time per date, from the latest runs of each build "
    + "({later_runs.size} saved of the later one, {earlier_runs.size} of the earlier):\n"
    + changes_text(earlier_runs, later_runs)

  if needs_more_runs(merged(earlier_runs), merged(later_runs)) {
    text.add("\nFor a clear answer, time each range with the two builds in turn, ")
    text.add("at least {runs_needed} times each.\n")
  }

  text
}
