// The compare command, which sets each case's time in a later build against an earlier build's.
import unicode
import extra/timing { Case, Comparison, Report }
import ./figures { spread_text, time_text }
import ./reports { Run }

// With fewer runs than this of either build, timing calls no change clear.
const runs_needed = 6

// Each run's median counts as a round.
fn merged(runs: [Run]) -> Report {
  timing.merge_runs(runs.map(run => Report { cases: run.cases }))
}

// The runs that have this case, with just that case in each.
fn runs_with(name: Str, runs: [Run]) -> List<Run> {
  runs.flat_map(run => {
    run.cases
      .filter(case => case.name == name)
      .map(case => Run { cases: [case], time_ns: run.time_ns })
  })
}

// One case's times in two builds, and the `--time` of each run that they come from.
data Change { earlier: Case, later: Case, times_ns: List<Int?> }

// Runs are compared in pairs, which is only fair if they were made in turn. One report may also
// hold older runs, so the pairs are counted from the end. Returns none if there are no pairs.
fn Change.of(name: Str, earlier_runs: [Run], later_runs: [Run]) -> Change? {
  (all_earlier, all_later) = (runs_with(name, earlier_runs), runs_with(name, later_runs))
  pairs = min(all_earlier.size, all_later.size)
  (earlier, later) = (all_earlier.last_items(pairs), all_later.last_items(pairs))
  Change {
    earlier: try merged(earlier).get(name),
    later: try merged(later).get(name),
    times_ns: (earlier + later).map(run => run.time_ns),
  }
}

type Judgment =
  | judged(Comparison)
  | timed_differently
  | against_the_times  // The pairs of runs point one way, and the two times the other.

Judgment is Shown {
  fn text(self) -> Text {
    match self {
      :judged(comparison) => "{comparison}"
      :timed_differently => "not clear (timed differently)"
      :against_the_times => "not clear"
    }
  }
}

spec fn Change.is_timed_alike(self) -> Bool {
  every one in @times_ns {
    every other in @times_ns { one == other }
  }
}

// As with a winner, a build can win most rounds and still show the slower time.
fn Change.judgment(self) -> Judgment {
  claim (result is :timed_differently) == not @is_timed_alike()
  claim (result is :judged(:faster(_)))
    == (@is_timed_alike()
      and @later.compare(@earlier) is :faster(_)
      and @later.median() < @earlier.median())
  claim (result is :judged(:slower(_)))
    == (@is_timed_alike()
      and @later.compare(@earlier) is :slower(_)
      and @later.median() > @earlier.median())

  // A ratio that isn't clear mustn't go against the times either. From 1 up, it's worded as faster.
  claim if result is :judged(:inconclusive(ratio)) {
    if ratio >= 1.0 {
      not (@later.median() > @earlier.median())
    } else {
      not (@later.median() < @earlier.median())
    }
  }

  if @times_ns.any(time_ns => time_ns != @times_ns[0]) { return :timed_differently }

  (is_lower, is_higher) = (@later.median() < @earlier.median(), @later.median() > @earlier.median())
  comparison: Comparison = match @later.compare(@earlier) {
    :faster(ratio) if not is_lower => :inconclusive(ratio)
    :slower(ratio) if not is_higher => :inconclusive(ratio)
    other => other
  }

  :inconclusive(ratio) = comparison else return :judged(comparison)
  goes_against = if ratio >= 1.0 { is_higher } else { is_lower }
  if goes_against { :against_the_times } else { :judged(comparison) }
}

fn case_row(case: Case, change_text: Str) -> List<Text> {
  runs = case.samples_ns.size
  spread = if runs > 1 { spread_text(case) } else { "-" }
  [case.name, time_text(case.median()), time_text(case.best()), spread, "{runs}", change_text]
}

fn Change.row(self) -> List<Text> {
  case_row(@later, "{@judgment()}, was {time_text(@earlier.median())}")
}

// The cases' names come from files, which may be someone else's. A table makes them safe to print.
fn changes_text(earlier_runs: [Run], later_runs: [Run]) -> Text {
  (earlier, later) = (merged(earlier_runs), merged(later_runs))
  heading: List<Text> = ["", "time", "best", "spread", "runs", "since the earlier build"]
  rows = later.cases.map(case => {
    change = Change.of(case.name, earlier_runs, later_runs) else return case_row(case, "new")
    change.row()
  })

  missing = earlier.cases.filter(case => later.get(case.name) is none)
  unicode.format_table([heading] + rows, [:left, :right, :right, :right, :right])
    + unicode.format_table(missing.map(case => ["Missing from the current runs: {case.name}"]), [])
}

// With `--only`, a case may be in just some of a report's runs.
fn needs_more_runs(earlier: Report, later: Report) -> Bool {
  later.cases.any(case => {
    earlier_case = earlier.get(case.name) else return false
    min(earlier_case.samples_ns.size, case.samples_ns.size) < runs_needed
  })
}

// Only a run's medians are compared, and they're far quicker to copy than all of its rounds.
fn just_medians(run: Run) -> Run {
  cases = run.cases.map(case => Case { ..case, samples_ns: [case.median()] })
  Run { cases, time_ns: run.time_ns }
}

pub fn comparison_text(earlier_saved: [Run], later_saved: [Run]) -> Text {
  (earlier_runs, later_runs) = (earlier_saved.map(just_medians), later_saved.map(just_medians))
  var text = "Time per date, from the latest runs of each build "
    + "({later_runs.size} saved of the later one, {earlier_runs.size} of the earlier):\n"
    + changes_text(earlier_runs, later_runs)

  if needs_more_runs(merged(earlier_runs), merged(later_runs)) {
    text.add("\nFor a clear answer, time each range with the two builds in turn, ")
    text.add("at least {runs_needed} times each.\n")
  }

  text
}
