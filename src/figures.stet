// How a time and a spread are written, in a run's tables and in a comparison.
import extra/timing { Case }

// Under 1 ns, two decimals could hide the 5% that decides a winner.
pub fn time_text(ns: F64) -> Text {
  decimals = if ns < 1.0 { 3 } else { 2 }
  "{ns.to_fixed(decimals).with_commas()} ns"
}

pub fn spread_text(case: Case) -> Text { "{(100.0 * case.relative_spread()).to_fixed(1)}%" }
