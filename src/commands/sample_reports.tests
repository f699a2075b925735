// Writes reports for the tests of `run` and `compare`. The JSON is spelled out here, and not made
// by the program's own types, so that a change to the format can't go unnoticed.

// Some of the names that `run` saves its cases under.
pub const small_eras = "1970 to 2069, date to days, eras"
pub const small_eras_singly = "1970 to 2069, date to days, eras, one at a time"
pub const small_walk = "1970 to 2069, date to days, walk"
pub const medium_walk = "-9999 to 9999, days to date, walk"
pub const wide_eras = "-1000000 to 1000000, date to days, eras"

// The default --time and a shorter one, in nanoseconds.
pub const full_time = 500_000_000
pub const short_time = 50_000_000

// Takes each case's name, and its time in each round. An older run has no time_ns.
pub fn run_json(cases: [(Str, List<F64>)], time_ns: Int? = none) -> Text {
  cases_json = cases.map(((name, rounds)) => {
    times = rounds.map(ns => "{ns}").join(",")
    `{"name":"` + name + `","ns":[` + times + `],"floor":0,"amount":0,"unit":""}`
  })

  time = time_ns.map(ns => `,"time_ns":` + "{ns}") else ""
  `{"cases":[` + cases_json.join(",") + "]" + time + "}"
}

// Takes runs from run_json, with the oldest first.
pub fn report_json(runs: [Text]) -> Text { `{"runs":[` + runs.join(",") + "]}" }

// For a test that only needs some report to be there.
pub const earlier_report = report_json([run_json([("earlier", [1.5])])])
