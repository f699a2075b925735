import sim
import ./figures { middle_of, steady }

// Takes each method's times, in the order walk, tables, eras.
fn winner_of(times: [List<F64>]) -> Method? {
  winner(Method.all.map(method => {
    Entry { method, case: Case { name: method.name, samples_ns: times[Int(method)] } }
  }))
}

test "the fastest method wins" {
  expect winner_of([steady(1.0), steady(2.0), steady(3.0)]) == :walk
  expect winner_of([steady(90.0), steady(2.0), steady(3.0)]) == :tables
  expect winner_of([steady(90.0), steady(3.0), steady(2.0)]) == :eras
}

test "nobody wins a tie, a close race or a noisy one" {
  noisy = List.filled_by(20, i => if i < 11 { 1.0 } else { 4.0 })
  rival = each(steady(2.0), steady(1.95), steady(2.05), noisy, [1.0])
  expect winner_of([steady(90.0), steady(2.0), rival]) is none
}

test "nobody wins most rounds and yet shows a slower time" {
  // Eras is 10% quicker, but the machine slows down three rounds sooner for it.
  tables = List.filled_by(21, i => if i < 12 { 2.0 } else { 4.0 })
  eras = List.filled_by(21, i => if i < 9 { 1.8 } else { 3.6 })
  expect winner_of([List.filled(21, 90.0), tables, eras]) is none
}

// Times for up to 40 rounds, in which the methods are often close, and the machine's speed jumps.
fn any_race(extra_rounds: Int) -> List<List<F64>> {
  rounds = 1 + extra_rounds % 40
  Method.all.map(_ => {
    usual = sim.one_of([1.0, 1.04, 1.06, 1.2, 50.0])
    (noise, slow_from) = (sim.one_of([0.0, 0.01, 0.3]), rounds / 2 + Sim.below(5) - 2)
    List.filled_by(rounds, i => {
      usual * (1.0 + noise * F64(Sim.below(100)) / 100.0) * if i < slow_from { 1.0 } else { 2.0 }
    })
  })
}

// The chance that either of two equal methods would win at least this many rounds.
fn chance_of(wins: Int, rounds: Int) -> F64 {
  var ways = 1, total = 0
  for losses in 0..=rounds - wins {
    total += ways
    ways = ways * (rounds - losses) / (losses + 1)
  }

  2.0 * F64(total) / 2.0.powi(rounds)
}

// How many times as fast these times are as the rival's, in each round.
fn speedups(times: [F64], rival: [F64]) -> List<F64> {
  List.filled_by(times.size, i => rival[i] / times[i])
}

test "a winner is over 5% faster than each rival, in too many rounds for chance" (
  extra_rounds: u8,
) {
  times = any_race(extra_rounds)
  method = winner_of(times) else return
  own = times[Int(method)]
  for other in Method.all.filter(other => other != method) {
    ratios = speedups(own, times[Int(other)])
    expect middle_of(ratios) > 1.05
    expect chance_of(ratios.count(ratio => ratio > 1.0), ratios.size) < 0.04
    expect middle_of(own) < middle_of(times[Int(other)])
  }
}

test "a method wins if it's over 5% faster in every one of six rounds or more" (extra_rounds: u8) {
  times = any_race(extra_rounds)
  for method in Method.all {
    is_well_ahead = Method.all.all(other => {
      other == method or speedups(times[Int(method)], times[Int(other)]).all(ratio => ratio > 1.051)
    })

    if is_well_ahead and times[0].size >= 6 { expect winner_of(times) == method }
  }
}

test "nobody wins who only just beat one of the others, whichever that is" {
  (first, second) = (each(Method.all), each(Method.all))
  if first == second { return }
  times = Method.all.map(
    method => steady(if method == first { 2.0 } else if method == second { 2.08 } else { 90.0 })
  )
  expect winner_of(times) is none
}

test "nobody wins if the clock stood still" {
  expect winner_of([steady(0.0), steady(0.0), steady(0.0)]) is none
}

pub fn small_case(
  direction: Direction,
  method: Method,
  take samples_ns: List<F64>,
  mode: Mode = :in_batches,
) -> Case {
  Case { name: case_name(:small, direction, method, mode), samples_ns }
}

test "each mode's table has its own medians, spreads and winners" {
  cases: List<Case> = [
    small_case(:to_days, :walk, steady(1234.5)),
    small_case(:to_days, :tables, steady(3.0)),
    small_case(:to_days, :eras, steady(2.25)),
    small_case(:to_date, :walk, [80.0, 90.0, 100.0, 110.0, 500.0]),
    small_case(:to_date, :tables, steady(4.0)),
    small_case(:to_date, :eras, steady(4.0)),
    small_case(:to_days, :walk, [45.0, 48.0, 50.0, 53.0, 70.0], :singly),
    small_case(:to_days, :tables, steady(5.0), :singly),
    small_case(:to_days, :eras, steady(5.1), :singly),
    small_case(:to_date, :walk, steady(60.0), :singly),
    small_case(:to_date, :tables, steady(0.5), :singly),
    small_case(:to_date, :eras, steady(7.0), :singly),
  ]

  expect table_text(Report { cases }, [:small], :in_batches) == """
    Time per date, in batches:
    range  years         conversion           walk  spread   tables  spread     eras  spread  winner
    small  1970 to 2069  date to days  1,234.50 ns    0.0%  3.00 ns    0.0%  2.25 ns    0.0%  eras
    small  1970 to 2069  days to date    100.00 ns   20.0%  4.00 ns    0.0%  4.00 ns    0.0%  unclear

    """
  expect table_text(Report { cases }, [:small], :singly) == """
    Time per date, one at a time:
    range  years         conversion        walk  spread    tables  spread     eras  spread  winner
    small  1970 to 2069  date to days  50.00 ns   10.0%   5.00 ns    0.0%  5.10 ns    0.0%  unclear
    small  1970 to 2069  days to date  60.00 ns    0.0%  0.500 ns    0.0%  7.00 ns    0.0%  tables

    """
}
