fn steady(ns: F64) -> List<F64> { List.filled(20, ns) }

// Takes each method's times, in the order walk, tables, eras.
fn winner_of(times: [List<F64>]) -> Method? {
  winner(Method.all.map(method => {
    Entry { method, case: Case { name: method.name, samples_ns: times[Int(method)] } }
  }))
}

test "the fastest method wins" {
  expect winner_of([steady(1.0), steady(2.0), steady(3.0)]) == :walk
  expect winner_of([steady(90.0), steady(2.0), steady(3.0)]) == :tables
  expect winner_of([steady(90.0), steady(3.0), steady(2.0)]) == :eras
}

test "nobody wins a tie, a close race or a noisy one" {
  noisy = List.filled_by(20, i => if i < 11 { 1.0 } else { 4.0 })
  rival = each(steady(2.0), steady(1.95), steady(2.05), noisy, [1.0])
  expect winner_of([steady(90.0), steady(2.0), rival]) is none
}

test "nobody wins if the clock stood still" {
  expect winner_of([steady(0.0), steady(0.0), steady(0.0)]) is none
}

fn small_case(direction: Direction, method: Method, take samples_ns: List<F64>) -> Case {
  Case { name: case_name(:small, direction, method), samples_ns }
}

test "the table has each method's median and spread, and the winner" {
  cases: List<Case> = [
    small_case(:to_days, :walk, steady(1234.5)),
    small_case(:to_days, :tables, steady(3.0)),
    small_case(:to_days, :eras, steady(2.25)),
    small_case(:to_date, :walk, [80.0, 90.0, 100.0, 110.0, 500.0]),
    small_case(:to_date, :tables, steady(4.0)),
    small_case(:to_date, :eras, steady(4.0)),
  ]

  expect table_text(Report { cases }, [:small]) == """
    range  years         conversion           walk  spread   tables  spread     eras  spread  winner
    small  1970 to 2069  date to days  1,234.50 ns    0.0%  3.00 ns    0.0%  2.25 ns    0.0%  eras
    small  1970 to 2069  days to date    100.00 ns   20.0%  4.00 ns    0.0%  4.00 ns    0.0%  unclear

    """
}
