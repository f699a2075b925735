// Tests how times are shown, and has the helpers that the tests of tables and comparisons share.
import extra/timing { Report }
import ./comparison { comparison_text, runs_of }
import ./methods { Method }
import ./results { small_case, table_text }
import ./samples { Direction }

pub fn steady(ns: F64) -> List<F64> { List.filled(20, ns) }

pub fn middle_of(values: [F64]) -> F64 {
  sorted = values.sorted_by(value => value)
  (sorted[(sorted.size - 1) / 2] + sorted[sorted.size / 2]) / 2.0
}

// Each number that's followed by "ns".
pub fn times_in(text: Str) -> List<F64> {
  words = text.replace(",", "").words().map(word => copy word)
  var times = List<F64>()
  for i in 1..words.size {
    if words[i] == "ns" {
      times.push(words[i - 1].to_float() else panic("a time is a number"))
    }
  }

  times
}

// So two times that are 5% apart never look the same.
test "every time that's shown is within 1% of the real one, from 0.05 ns up" (step: u16) {
  ns = each(0.05, 0.5, 5.0, 5000.0) * (1.0 + F64(step % 9000) / 1000.0)
  cases = Direction.all.flat_map(direction => {
    Method.all.map(method => small_case(direction, method, steady(ns)))
  })

  shown = times_in(table_text(Report { cases }, [:small], :in_batches))
    + times_in(comparison_text(runs_of(6, "a", ns), runs_of(6, "a", ns)))
  expect shown.size == 9 and shown.all(time => (time - ns).abs() <= ns / 100.0)
}
