import sim
import ./figures { middle_of, steady, times_in }

pub fn runs_of(count: Size, name: Str, ns: F64) -> List<Run> {
  List.filled(count, Run { cases: [Case { name, samples_ns: steady(ns) }] })
}

// Takes the time of one case in each run.
fn runs_taking(times: [F64]) -> List<Run> { times.flat_map(ns => runs_of(1, "a", ns)) }

// The line for the case that's named "a".
fn line_of(earlier: [Run], later: [Run]) -> Text {
  text = comparison_text(earlier, later)
  copy (text.lines().first_where(line => line.starts_with("a ")) else panic("it has a line"))
}

test "six runs of each build show a change" {
  expect comparison_text(runs_of(6, "a", 5.0), runs_of(7, "a", 2.0)) == """
    Time per date, from the latest runs of each build (7 saved of the later one, 6 of the earlier):
          time     best  spread  runs  since the earlier build
    a  2.00 ns  2.00 ns    0.0%     6  2.50x faster, was 5.00 ns

    """
}

test "a case that only one build has is named" {
  expect comparison_text(runs_of(1, "a", 5.0), runs_of(1, "b", 1234.5)).contains("""
              time         best  spread  runs  since the earlier build
    b  1,234.50 ns  1,234.50 ns       -     1  new
    Missing from the current runs: a

    """)
}

test "with fewer runs, it asks for more" {
  (earlier, later) = each((5, 6), (6, 5), (1, 1))
  text = comparison_text(runs_of(earlier, "a", 5.0), runs_of(later, "a", 2.0))
  expect text.contains("not clear") and text.ends_with("at least 6 times each.\n")
}

test "no build is called faster beside a slower time, or slower beside a faster one" {
  // One build is 10% quicker, but the machine slows down just before its fifth run.
  plain = runs_taking(List.filled(5, 2.0) + List.filled(4, 4.0))
  quicker = runs_taking(List.filled(4, 1.8) + List.filled(5, 3.6))
  expect line_of(plain, quicker).ends_with("  not clear, was 2.00 ns")
  expect line_of(quicker, plain).ends_with("  not clear, was 3.60 ns")
}

test "a ratio goes by the unrounded times, and stays if they're equal" {
  earlier = runs_taking([1.0, 2.0, 8.0])
  expect line_of(earlier, runs_taking([0.5, 2.001, 4.0])).ends_with("  not clear, was 2.00 ns")
  expect line_of(earlier, runs_taking([0.5, 2.0, 4.0]))
    .ends_with("  not clear (2.00x faster), was 2.00 ns")
  expect line_of(earlier, runs_taking([2.0, 1.999, 16.0]))
    .ends_with("  not clear (2.00x slower), was 2.00 ns")
  expect line_of(earlier, runs_taking([1.999, 1.999, 16.0])).ends_with("  not clear, was 2.00 ns")
}

test "a ratio of exactly 1 says faster, so it's left out beside a higher time" {
  (lower, higher) = (runs_taking([1.0, 2.0, 3.0]), runs_taking([1.0, 4.0, 3.0]))
  expect line_of(lower, higher).ends_with("  not clear, was 2.00 ns")
  expect line_of(higher, lower).ends_with("  not clear (1.00x faster), was 3.00 ns")
}

// One build's times in this many runs. The machine slows down about halfway through them.
fn any_runs(count: Int) -> List<Run> {
  (usual, slow_from) = (sim.one_of([1.0, 1.04, 1.1, 1.5]), count / 2 + Sim.below(3) - 1)
  runs_taking(List.filled_by(count, i => if i < slow_from { usual } else { 2.0 * usual }))
}

fn first_number(text: Str) -> F64 {
  text.words().filter_map(word => word.to_float()).first() else panic("it has a number")
}

test "a clear change goes the way of the times that are shown" (runs: u8, is_in_turn: Bool) {
  count = 1 + runs % 30
  line = line_of(any_runs(count), any_runs(if is_in_turn { count } else { 1 + Sim.below(30) }))
  (now, before) = line.cut_text(", was ")
  (time, earlier_time) = (first_number(now), first_number(before else panic("it's in both")))
  if now.ends_with("faster") { expect time < earlier_time }
  if now.ends_with("slower") { expect time > earlier_time }
}

// There are few of these, so that times and ratios often tie.
type SmallTime = Int where 1 <= it <= 6

test "a row keeps its ratio just when that doesn't go against its times" (
  first: (SmallTime, SmallTime),
  others: List<(SmallTime, SmallTime)>,
) {
  pairs = [first] + others
  (earlier, later) = (pairs.map(pair => F64(pair.0)), pairs.map(pair => F64(pair.1)))
  line = line_of(runs_taking(earlier), runs_taking(later))
  (is_higher, is_lower) =
    (middle_of(later) > middle_of(earlier), middle_of(later) < middle_of(earlier))
  expect not (line.contains("faster") and is_higher) and not (line.contains("slower") and is_lower)

  by_pairs = Case { name: "a", samples_ns: later }.compare(Case { name: "a", samples_ns: earlier })
  is_left_out = if "{by_pairs}".contains("faster") { is_higher } else { is_lower }
  expect line.contains("  not clear, was ") == is_left_out
  expect line.contains("x faster") or line.contains("x slower") or is_left_out
}

test "a report that's used again is judged by its latest runs" {
  // The first six were on a busy day. The rest were in turn with the later build, which is slower.
  baseline = runs_taking(List.filled(6, 4.0) + List.filled(6, 2.0))
  later = runs_taking(List.filled(6, 2.5))
  expect line_of(baseline, later).ends_with("  6  1.25x slower, was 2.00 ns")
  expect line_of(later, baseline).ends_with("  6  1.25x faster, was 2.50 ns")
}

// Puts runs of another range in among these, as `--only` can.
fn among_others(runs: [Run]) -> List<Run> {
  runs.flat_map(run => [run] + runs_of(Sim.below(3), "b", 9.0))
}

test "runs in turn compare the same, whatever else one report holds" (turns: u8, extra_runs: u8) {
  (earlier, later) = (any_runs(1 + turns % 12), any_runs(1 + turns % 12))
  older = any_runs(extra_runs % 12)
  expected = line_of(earlier, later)
  expect line_of(among_others(older + earlier), among_others(later)) == expected
  expect line_of(among_others(earlier), among_others(older + later)) == expected
}

test "a run that isn't compared can't make a case too short to tell" {
  unpaired = Run { cases: [Case { name: "a", samples_ns: [1.0], overhead_ns: 9.0 }], time_ns: 1000 }
  expect line_of([unpaired] + runs_of(6, "a", 4.0), runs_of(6, "a", 2.0))
    .ends_with("  6  2.00x faster, was 4.00 ns")
}

test "it asks for more runs if a range has too few, even though the reports have six" {
  earlier = runs_of(3, "a", 1.0) + runs_of(3, "b", 1.0)
  later = runs_of(3, "a", 5.0) + runs_of(3, "b", 1.0)
  expect comparison_text(earlier, later).ends_with("at least 6 times each.\n")
}

test "a large, steady change is either clear, or it asks for more runs" {
  (earlier, later) = (each(1, 5, 6, 7), each(1, 5, 6, 7))
  others = runs_of(each(0, 6), "b", 9.0)
  text = comparison_text(runs_of(earlier, "a", 1.0) + others, others + runs_of(later, "a", 5.0))
  is_clear = text.contains("  5.00x slower")
  expect is_clear != text.contains("For a clear answer")
}

// With 4n + 1 runs, each quartile is one run's time, however it's defined.
test "the best and the spread are those of the compared runs' times" (quarter: u8, is_new: Bool) {
  n = 1 + quarter % 5
  times = List.filled_by(4 * n + 1, _ => F64(10 + Sim.below(90)))

  // A run's time is its median, so its quickest round doesn't count. Nor does an unpaired run.
  runs = times.map(ns => Run { cases: [Case { name: "a", samples_ns: [1.0, ns, 200.0] }] })
  line = if is_new {
    line_of([], runs)
  } else {
    line_of(runs_of(times.size, "a", 5.0), runs_of(1, "a", 2.0) + runs)
  }

  sorted = times.sorted_by(ns => ns)
  expect times_in(line).first_items(2) == [sorted[2 * n], sorted[0]]
  percent = line.words().filter_map(word => word.strip_suffix("%")?.to_float()).first()
    else panic("it has a spread")
  expect (percent - 100.0 * (sorted[3 * n] - sorted[n]) / sorted[2 * n]).abs() < 0.051
}

test "a time that overflows has no ratio that's a number" {
  overflowing = Run { cases: [Case { name: "a", samples_ns: [2.0, 2.2, 1.7e308, 1.7e308] }] }
  expect line_of(runs_of(1, "a", 1.05), [overflowing])
    .ends_with("  1  not clear (NaNx slower), was 1.05 ns")
}

test "a report can't send escape codes to the terminal" {
  expect not comparison_text(runs_of(1, "\u{1b}[2J", 1.0), runs_of(1, "\u{1b}[H", 1.0)).has(0x1b)
}

test "any reports can be compared" (earlier: List<Run>, later: List<Run>) {
  expect comparison_text(earlier, later).starts_with("Time per date")
}
