// The compare command, which sets each case's time in a later build against an earlier build's.
import unicode
import extra/timing { Case, Comparison, Report }
import ./figures { spread_text, time_text }
import ./reports { Run }

// With fewer runs than this of either build, timing calls no change clear.
const runs_needed = 6

// What one run measured for one case.
data Measurement { case: Case, time_ns: Int? }

// Only the median is compared, and it's far quicker to copy than all of the rounds.
fn Measurement.of(case: Case, time_ns: Int?) -> Measurement {
  Measurement { case: Case { ..case, samples_ns: [case.median()] }, time_ns }
}

// Each case's measurements, oldest first. With `--only`, a case may be in just some of the runs.
fn by_case(runs: [Run]) -> Map<Str, List<Measurement>> {
  var found = Map<Str, List<Measurement>>()
  for run in runs {
    for case in run.cases {
      found.get_or_insert(case.name, []).push(Measurement.of(case, run.time_ns))
    }
  }

  found
}

// One case over several runs, in which each run's median counts as a round.
fn across_runs(measurements: [Measurement]) -> Case {
  require not measurements.is_empty()

  timing.merge_runs(measurements.map(one => Report { cases: [one.case] })).cases[0]
}

// One case's times in two builds, and the `--time` of each run that they come from.
data Change { earlier: Case, later: Case, times_ns: List<Int?> }

// Chooses the runs that are compared. They go in pairs, which is only fair if they were made in
// turn. One report may also hold older runs, so the pairs are counted from the end.
fn Change.of(all_earlier: [Measurement], all_later: [Measurement]) -> Change {
  pairs = min(all_earlier.size, all_later.size)
  (earlier, later) = (all_earlier.last_items(pairs), all_later.last_items(pairs))
  Change {
    earlier: across_runs(earlier),
    later: across_runs(later),
    times_ns: earlier.map(one => one.time_ns) + later.map(one => one.time_ns),
  }
}

fn Change.needs_more_runs(self) -> Bool { @later.samples_ns.size < runs_needed }

type Judgment =
  | judged(Comparison)
  | timed_differently
  | against_the_times  // The pairs of runs point one way, and the two times the other.

Judgment is Shown {
  fn text(self) -> Text {
    match self {
      :judged(comparison) => "{comparison}"
      :timed_differently => "not clear (timed differently)"
      :against_the_times => "not clear"
    }
  }
}

spec fn Change.is_timed_alike(self) -> Bool {
  every one in @times_ns {
    every other in @times_ns { one == other }
  }
}

// Decides what a row says. A build can win most pairs of runs and still show the higher time. So a
// result only stands if the build that its ratio favors has the lower time. If the times are equal
// it isn't clear, and if they go the other way its ratio is left out too.
fn Change.judgment(self) -> Judgment {
  claim (result is :timed_differently) == not @is_timed_alike()
  claim (result is :judged(:faster(_)))
    == (@is_timed_alike()
      and @later.compare(@earlier) is :faster(_)
      and @later.median() < @earlier.median())
  claim (result is :judged(:slower(_)))
    == (@is_timed_alike()
      and @later.compare(@earlier) is :slower(_)
      and @later.median() > @earlier.median())

  // A ratio that isn't clear mustn't go against the times either. From 1 up, it's worded as faster.
  claim if result is :judged(:inconclusive(ratio)) {
    if ratio >= 1.0 {
      not (@later.median() > @earlier.median())
    } else {
      not (@later.median() < @earlier.median())
    }
  }

  if @times_ns.any(time_ns => time_ns != @times_ns[0]) { return :timed_differently }

  by_pairs = @later.compare(@earlier)
  :faster(ratio) | :slower(ratio) | :inconclusive(ratio) = by_pairs else return :judged(by_pairs)
  (favored, other) = if ratio >= 1.0 { (@later, @earlier) } else { (@earlier, @later) }
  if favored.median() < other.median() {
    :judged(by_pairs)
  } else if favored.median() > other.median() {
    :against_the_times
  } else {
    :judged(:inconclusive(ratio))
  }
}

fn case_row(case: Case, change_text: Str) -> List<Text> {
  runs = case.samples_ns.size
  spread = if runs > 1 { spread_text(case) } else { "-" }
  [case.name, time_text(case.median()), time_text(case.best()), spread, "{runs}", change_text]
}

fn Change.row(self) -> List<Text> {
  case_row(@later, "{@judgment()}, was {time_text(@earlier.median())}")
}

// The cases' names come from files, which may be someone else's. A table makes them safe to print.
pub fn comparison_text(earlier_runs: [Run], later_runs: [Run]) -> Text {
  (earlier, later) = (by_case(earlier_runs), by_case(later_runs))
  var rows: List<List<Text>> = [["", "time", "best", "spread", "runs", "since the earlier build"]]
  var needs_more_runs = false
  for name, measurements in later {
    if earlier.get(name) is some(earlier_measurements) {
      change = Change.of(earlier_measurements, measurements)
      rows.push(change.row())
      if change.needs_more_runs() { needs_more_runs = true }
    } else {
      rows.push(case_row(across_runs(measurements), "new"))
    }
  }

  missing = earlier.keys().filter(name => not later.has(name))
  var text = "Time per date, from the latest runs of each build "
    + "({later_runs.size} saved of the later one, {earlier_runs.size} of the earlier):\n"
    + unicode.format_table(rows, [:left, :right, :right, :right, :right])
    + unicode.format_table(missing.map(name => ["Missing from the current runs: {name}"]), [])

  if needs_more_runs {
    text.add("\nFor a clear answer, time each range with the two builds in turn, ")
    text.add("at least {runs_needed} times each.\n")
  }

  text
}
