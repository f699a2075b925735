fn steady(ns: F64) -> List<F64> { List.filled(20, ns) }

// Takes each method's times, in the order walk, tables, eras.
fn winner_of(times: [List<F64>]) -> Method? {
  winner(Method.all.map(method => {
    Entry { method, case: Case { name: method.name, samples_ns: times[Int(method)] } }
  }))
}

test "the fastest method wins" {
  expect winner_of([steady(1.0), steady(2.0), steady(3.0)]) == :walk
  expect winner_of([steady(90.0), steady(2.0), steady(3.0)]) == :tables
  expect winner_of([steady(90.0), steady(3.0), steady(2.0)]) == :eras
}

test "nobody wins a tie, a close race or a noisy one" {
  noisy = List.filled_by(20, i => if i < 11 { 1.0 } else { 4.0 })
  rival = each(steady(2.0), steady(1.95), steady(2.05), noisy, [1.0])
  expect winner_of([steady(90.0), steady(2.0), rival]) is none
}

test "nobody wins if the clock stood still" {
  expect winner_of([steady(0.0), steady(0.0), steady(0.0)]) is none
}

fn small_case(direction: Direction, method: Method, take samples_ns: List<F64>) -> Case {
  Case { name: case_name(:small, direction, method), samples_ns }
}

test "the table has each method's median and spread, and the winner" {
  cases: List<Case> = [
    small_case(:to_days, :walk, steady(1234.5)),
    small_case(:to_days, :tables, steady(3.0)),
    small_case(:to_days, :eras, steady(2.25)),
    small_case(:to_date, :walk, [80.0, 90.0, 100.0, 110.0, 500.0]),
    small_case(:to_date, :tables, steady(4.0)),
    small_case(:to_date, :eras, steady(4.0)),
  ]

  expect table_text(Report { cases }, [:small]) == """
    range  years         conversion           walk  spread   tables  spread     eras  spread  winner
    small  1970 to 2069  date to days  1,234.50 ns    0.0%  3.00 ns    0.0%  2.25 ns    0.0%  eras
    small  1970 to 2069  days to date    100.00 ns   20.0%  4.00 ns    0.0%  4.00 ns    0.0%  unclear

    """
}

fn runs_of(count: Size, name: Str, ns: F64) -> List<Report> {
  List.filled(count, Report { cases: [Case { name, samples_ns: steady(ns) }] })
}

test "six runs of each build show a change" {
  expect comparison_text(runs_of(6, "a", 5.0), runs_of(7, "a", 2.0)) == """
    Time per date in the later build, from 7 runs, against 6 runs of the earlier one:
        a call     best  spread  runs  since the earlier build
    a  2.00 ns  2.00 ns    0.0%     7  2.50x faster, was 5.00 ns

    """
}

test "with fewer runs, it asks for more" {
  (earlier, later) = each((5, 6), (6, 5), (1, 1))
  text = comparison_text(runs_of(earlier, "a", 5.0), runs_of(later, "a", 2.0))
  expect text.contains("not clear") and text.ends_with("at least 6 times each.\n")
}

test "a report can't send escape codes to the terminal" {
  expect not comparison_text(runs_of(1, "\u{1b}[2J", 1.0), runs_of(1, "\u{1b}[H", 1.0)).has(0x1b)
}

test "any reports can be compared" (earlier: List<Report>, later: List<Report>) {
  expect comparison_text(earlier, later).starts_with("Time per date")
}
