import sim

fn steady(ns: F64) -> List<F64> { List.filled(20, ns) }

// Takes each method's times, in the order walk, tables, eras.
fn winner_of(times: [List<F64>]) -> Method? {
  winner(Method.all.map(method => {
    Entry { method, case: Case { name: method.name, samples_ns: times[Int(method)] } }
  }))
}

test "the fastest method wins" {
  expect winner_of([steady(1.0), steady(2.0), steady(3.0)]) == :walk
  expect winner_of([steady(90.0), steady(2.0), steady(3.0)]) == :tables
  expect winner_of([steady(90.0), steady(3.0), steady(2.0)]) == :eras
}

test "nobody wins a tie, a close race or a noisy one" {
  noisy = List.filled_by(20, i => if i < 11 { 1.0 } else { 4.0 })
  rival = each(steady(2.0), steady(1.95), steady(2.05), noisy, [1.0])
  expect winner_of([steady(90.0), steady(2.0), rival]) is none
}

test "nobody wins most rounds and yet shows a slower time" {
  // Eras is 10% quicker, but the machine slows down three rounds sooner for it.
  tables = List.filled_by(21, i => if i < 12 { 2.0 } else { 4.0 })
  eras = List.filled_by(21, i => if i < 9 { 1.8 } else { 3.6 })
  expect winner_of([List.filled(21, 90.0), tables, eras]) is none
}

// Times for up to 40 rounds, in which the methods are often close, and the machine's speed jumps.
fn any_race(extra_rounds: Int) -> List<List<F64>> {
  rounds = 1 + extra_rounds % 40
  Method.all.map(_ => {
    usual = sim.one_of([1.0, 1.04, 1.06, 1.2, 50.0])
    (noise, slow_from) = (sim.one_of([0.0, 0.01, 0.3]), rounds / 2 + Sim.below(5) - 2)
    List.filled_by(rounds, i => {
      usual * (1.0 + noise * F64(Sim.below(100)) / 100.0) * if i < slow_from { 1.0 } else { 2.0 }
    })
  })
}

fn middle_of(values: [F64]) -> F64 {
  sorted = values.sorted_by(value => value)
  (sorted[(sorted.size - 1) / 2] + sorted[sorted.size / 2]) / 2.0
}

// The chance that either of two equal methods would win at least this many rounds.
fn chance_of(wins: Int, rounds: Int) -> F64 {
  var ways = 1, total = 0
  for losses in 0..=rounds - wins {
    total += ways
    ways = ways * (rounds - losses) / (losses + 1)
  }

  2.0 * F64(total) / 2.0.powi(rounds)
}

// How many times as fast these times are as the rival's, in each round.
fn speedups(times: [F64], rival: [F64]) -> List<F64> {
  List.filled_by(times.size, i => rival[i] / times[i])
}

test "a winner is over 5% faster than each rival, in too many rounds for chance" (
  extra_rounds: u8,
) {
  times = any_race(extra_rounds)
  method = winner_of(times) else return
  own = times[Int(method)]
  for other in Method.all.filter(other => other != method) {
    ratios = speedups(own, times[Int(other)])
    expect middle_of(ratios) > 1.05
    expect chance_of(ratios.count(ratio => ratio > 1.0), ratios.size) < 0.04
    expect middle_of(own) < middle_of(times[Int(other)])
  }
}

test "a method wins if it's over 5% faster in every one of six rounds or more" (extra_rounds: u8) {
  times = any_race(extra_rounds)
  for method in Method.all {
    is_well_ahead = Method.all.all(other => {
      other == method or speedups(times[Int(method)], times[Int(other)]).all(ratio => ratio > 1.051)
    })

    if is_well_ahead and times[0].size >= 6 { expect winner_of(times) == method }
  }
}

test "nobody wins who only just beat one of the others, whichever that is" {
  (first, second) = (each(Method.all), each(Method.all))
  if first == second { return }
  times = Method.all.map(
    method => steady(if method == first { 2.0 } else if method == second { 2.08 } else { 90.0 })
  )
  expect winner_of(times) is none
}

test "nobody wins if the clock stood still" {
  expect winner_of([steady(0.0), steady(0.0), steady(0.0)]) is none
}

fn small_case(
  direction: Direction,
  method: Method,
  take samples_ns: List<F64>,
  mode: Mode = :in_batches,
) -> Case {
  Case { name: case_name(:small, direction, method, mode), samples_ns }
}

test "each mode's table has its own medians, spreads and winners" {
  cases: List<Case> = [
    small_case(:to_days, :walk, steady(1234.5)),
    small_case(:to_days, :tables, steady(3.0)),
    small_case(:to_days, :eras, steady(2.25)),
    small_case(:to_date, :walk, [80.0, 90.0, 100.0, 110.0, 500.0]),
    small_case(:to_date, :tables, steady(4.0)),
    small_case(:to_date, :eras, steady(4.0)),
    small_case(:to_days, :walk, [45.0, 48.0, 50.0, 53.0, 70.0], :singly),
    small_case(:to_days, :tables, steady(5.0), :singly),
    small_case(:to_days, :eras, steady(5.1), :singly),
    small_case(:to_date, :walk, steady(60.0), :singly),
    small_case(:to_date, :tables, steady(0.5), :singly),
    small_case(:to_date, :eras, steady(7.0), :singly),
  ]

  expect table_text(Report { cases }, [:small], :in_batches) == """
    Time per date, in batches:
    range  years         conversion           walk  spread   tables  spread     eras  spread  winner
    small  1970 to 2069  date to days  1,234.50 ns    0.0%  3.00 ns    0.0%  2.25 ns    0.0%  eras
    small  1970 to 2069  days to date    100.00 ns   20.0%  4.00 ns    0.0%  4.00 ns    0.0%  unclear

    """
  expect table_text(Report { cases }, [:small], :singly) == """
    Time per date, one at a time:
    range  years         conversion        walk  spread    tables  spread     eras  spread  winner
    small  1970 to 2069  date to days  50.00 ns   10.0%   5.00 ns    0.0%  5.10 ns    0.0%  unclear
    small  1970 to 2069  days to date  60.00 ns    0.0%  0.500 ns    0.0%  7.00 ns    0.0%  tables

    """
}

fn runs_of(count: Size, name: Str, ns: F64) -> List<Run> {
  List.filled(count, Run { cases: [Case { name, samples_ns: steady(ns) }] })
}

test "six runs of each build show a change" {
  expect comparison_text(runs_of(6, "a", 5.0), runs_of(7, "a", 2.0)) == """
    Time per date, from the latest runs of each build (7 saved of the later one, 6 of the earlier):
          time     best  spread  runs  since the earlier build
    a  2.00 ns  2.00 ns    0.0%     6  2.50x faster, was 5.00 ns

    """
}

test "a case that only one build has is named" {
  expect comparison_text(runs_of(1, "a", 5.0), runs_of(1, "b", 1234.5)).contains("""
              time         best  spread  runs  since the earlier build
    b  1,234.50 ns  1,234.50 ns       -     1  new
    Missing from the current runs: a

    """)
}

test "with fewer runs, it asks for more" {
  (earlier, later) = each((5, 6), (6, 5), (1, 1))
  text = comparison_text(runs_of(earlier, "a", 5.0), runs_of(later, "a", 2.0))
  expect text.contains("not clear") and text.ends_with("at least 6 times each.\n")
}

// Takes the time of one case in each run.
fn runs_taking(times: [F64]) -> List<Run> { times.flat_map(ns => runs_of(1, "a", ns)) }

// The line for the case that's named "a".
fn line_of(earlier: [Run], later: [Run]) -> Text {
  text = comparison_text(earlier, later)
  copy (text.lines().first_where(line => line.starts_with("a ")) else panic("it has a line"))
}

test "no build is called faster beside a slower time, or slower beside a faster one" {
  // One build is 10% quicker, but the machine slows down just before its fifth run.
  plain = runs_taking(List.filled(5, 2.0) + List.filled(4, 4.0))
  quicker = runs_taking(List.filled(4, 1.8) + List.filled(5, 3.6))
  expect line_of(plain, quicker).ends_with("  not clear, was 2.00 ns")
  expect line_of(quicker, plain).ends_with("  not clear, was 3.60 ns")
}

test "a ratio goes by the unrounded times, and stays if they're equal" {
  earlier = runs_taking([1.0, 2.0, 8.0])
  expect line_of(earlier, runs_taking([0.5, 2.001, 4.0])).ends_with("  not clear, was 2.00 ns")
  expect line_of(earlier, runs_taking([0.5, 2.0, 4.0]))
    .ends_with("  not clear (2.00x faster), was 2.00 ns")
  expect line_of(earlier, runs_taking([2.0, 1.999, 16.0]))
    .ends_with("  not clear (2.00x slower), was 2.00 ns")
  expect line_of(earlier, runs_taking([1.999, 1.999, 16.0])).ends_with("  not clear, was 2.00 ns")
}

test "a ratio of exactly 1 says faster, so it's left out beside a higher time" {
  (lower, higher) = (runs_taking([1.0, 2.0, 3.0]), runs_taking([1.0, 4.0, 3.0]))
  expect line_of(lower, higher).ends_with("  not clear, was 2.00 ns")
  expect line_of(higher, lower).ends_with("  not clear (1.00x faster), was 3.00 ns")
}

// One build's times in this many runs. The machine slows down about halfway through them.
fn any_runs(count: Int) -> List<Run> {
  (usual, slow_from) = (sim.one_of([1.0, 1.04, 1.1, 1.5]), count / 2 + Sim.below(3) - 1)
  runs_taking(List.filled_by(count, i => if i < slow_from { usual } else { 2.0 * usual }))
}

fn first_number(text: Str) -> F64 {
  text.words().filter_map(word => word.to_float()).first() else panic("it has a number")
}

test "a clear change goes the way of the times that are shown" (runs: u8, is_in_turn: Bool) {
  count = 1 + runs % 30
  line = line_of(any_runs(count), any_runs(if is_in_turn { count } else { 1 + Sim.below(30) }))
  (now, before) = line.cut_text(", was ")
  (time, earlier_time) = (first_number(now), first_number(before else panic("it's in both")))
  if now.ends_with("faster") { expect time < earlier_time }
  if now.ends_with("slower") { expect time > earlier_time }
}

// There are few of these, so that times and ratios often tie.
type SmallTime = Int where 1 <= it <= 6

test "a row keeps its ratio just when that doesn't go against its times" (
  first: (SmallTime, SmallTime),
  others: List<(SmallTime, SmallTime)>,
) {
  pairs = [first] + others
  (earlier, later) = (pairs.map(pair => F64(pair.0)), pairs.map(pair => F64(pair.1)))
  line = line_of(runs_taking(earlier), runs_taking(later))
  (is_higher, is_lower) =
    (middle_of(later) > middle_of(earlier), middle_of(later) < middle_of(earlier))
  expect not (line.contains("faster") and is_higher) and not (line.contains("slower") and is_lower)

  by_pairs = Case { name: "a", samples_ns: later }.compare(Case { name: "a", samples_ns: earlier })
  is_left_out = if "{by_pairs}".contains("faster") { is_higher } else { is_lower }
  expect line.contains("  not clear, was ") == is_left_out
  expect line.contains("x faster") or line.contains("x slower") or is_left_out
}

test "a report that's used again is judged by its latest runs" {
  // The first six were on a busy day. The rest were in turn with the later build, which is slower.
  baseline = runs_taking(List.filled(6, 4.0) + List.filled(6, 2.0))
  later = runs_taking(List.filled(6, 2.5))
  expect line_of(baseline, later).ends_with("  6  1.25x slower, was 2.00 ns")
  expect line_of(later, baseline).ends_with("  6  1.25x faster, was 2.50 ns")
}

// Puts runs of another range in among these, as `--only` can.
fn among_others(runs: [Run]) -> List<Run> {
  runs.flat_map(run => [run] + runs_of(Sim.below(3), "b", 9.0))
}

test "runs in turn compare the same, whatever else one report holds" (turns: u8, extra_runs: u8) {
  (earlier, later) = (any_runs(1 + turns % 12), any_runs(1 + turns % 12))
  older = any_runs(extra_runs % 12)
  expected = line_of(earlier, later)
  expect line_of(among_others(older + earlier), among_others(later)) == expected
  expect line_of(among_others(earlier), among_others(older + later)) == expected
}

test "a run that isn't compared can't make a case too short to tell" {
  unpaired = Run { cases: [Case { name: "a", samples_ns: [1.0], overhead_ns: 9.0 }], time_ns: 1000 }
  expect line_of([unpaired] + runs_of(6, "a", 4.0), runs_of(6, "a", 2.0))
    .ends_with("  6  2.00x faster, was 4.00 ns")
}

test "it asks for more runs if a range has too few, even though the reports have six" {
  earlier = runs_of(3, "a", 1.0) + runs_of(3, "b", 1.0)
  later = runs_of(3, "a", 5.0) + runs_of(3, "b", 1.0)
  expect comparison_text(earlier, later).ends_with("at least 6 times each.\n")
}

test "a large, steady change is either clear, or it asks for more runs" {
  (earlier, later) = (each(1, 5, 6, 7), each(1, 5, 6, 7))
  others = runs_of(each(0, 6), "b", 9.0)
  text = comparison_text(runs_of(earlier, "a", 1.0) + others, others + runs_of(later, "a", 5.0))
  is_clear = text.contains("  5.00x slower")
  expect is_clear != text.contains("For a clear answer")
}

// Each number that's followed by "ns".
fn times_in(text: Str) -> List<F64> {
  words = text.replace(",", "").words().map(word => copy word)
  var times = List<F64>()
  for i in 1..words.size {
    if words[i] == "ns" {
      times.push(words[i - 1].to_float() else panic("a time is a number"))
    }
  }

  times
}

// With 4n + 1 runs, each quartile is one run's time, however it's defined.
test "the best and the spread are those of the compared runs' times" (quarter: u8, is_new: Bool) {
  n = 1 + quarter % 5
  times = List.filled_by(4 * n + 1, _ => F64(10 + Sim.below(90)))

  // A run's time is its median, so its quickest round doesn't count. Nor does an unpaired run.
  runs = times.map(ns => Run { cases: [Case { name: "a", samples_ns: [1.0, ns, 200.0] }] })
  line = if is_new {
    line_of([], runs)
  } else {
    line_of(runs_of(times.size, "a", 5.0), runs_of(1, "a", 2.0) + runs)
  }

  sorted = times.sorted_by(ns => ns)
  expect times_in(line).first_items(2) == [sorted[2 * n], sorted[0]]
  percent = line.words().filter_map(word => word.strip_suffix("%")?.to_float()).first()
    else panic("it has a spread")
  expect (percent - 100.0 * (sorted[3 * n] - sorted[n]) / sorted[2 * n]).abs() < 0.051
}

// So two times that are 5% apart never look the same.
test "every time that's shown is within 1% of the real one, from 0.05 ns up" (step: u16) {
  ns = each(0.05, 0.5, 5.0, 5000.0) * (1.0 + F64(step % 9000) / 1000.0)
  cases = Direction.all.flat_map(direction => {
    Method.all.map(method => small_case(direction, method, steady(ns)))
  })

  shown = times_in(table_text(Report { cases }, [:small], :in_batches))
    + times_in(comparison_text(runs_of(6, "a", ns), runs_of(6, "a", ns)))
  expect shown.size == 9 and shown.all(time => (time - ns).abs() <= ns / 100.0)
}

test "a report can't send escape codes to the terminal" {
  expect not comparison_text(runs_of(1, "\u{1b}[2J", 1.0), runs_of(1, "\u{1b}[H", 1.0)).has(0x1b)
}

test "any reports can be compared" (earlier: List<Run>, later: List<Run>) {
  expect comparison_text(earlier, later).starts_with("Time per date")
}
