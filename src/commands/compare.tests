// Tests of `datebench compare`.
import server/scenarios { CommandResult, run_command, write_file }
import ../main { with_tool }
import ./sample_reports {
  earlier_report, full_time, medium_walk, report_json, run_json, short_time, small_eras,
  small_eras_singly, small_walk, wide_eras,
}

fn comparison_of(earlier_runs: [Text], later_runs: [Text]) -> CommandResult {
  write_file("old.json", report_json(earlier_runs))
  write_file("new.json", report_json(later_runs))
  run_command("compare old.json new.json")
}

fn expect_comparison(earlier_runs: [Text], later_runs: [Text], stdout: Str) {
  expect comparison_of(earlier_runs, later_runs) == CommandResult { stdout }
}

test "compare sets the later build against the earlier one" with scenarios {
  with_tool(() => {
    result = comparison_of([run_json([(small_eras, [1.5])])], [run_json([(small_eras, [3.0])])])
    expect result.exit_code == 0 and result.stdout.contains("2.00x slower), was 1.50 ns")
  })
}

test "compare shows a time under 1 ns with three decimals" with scenarios {
  with_tool(() => {
    earlier = List.filled(6, run_json([(small_eras, [0.104]), (small_walk, [1.0])]))
    later = List.filled(6, run_json([(small_eras, [0.096]), (small_walk, [0.8])]))
    expect_comparison(earlier, later, """
      Time per date, from the latest runs of each build (6 saved of the later one, 6 of the earlier):
                                            time      best  spread  runs  since the earlier build
      1970 to 2069, date to days, eras  0.096 ns  0.096 ns    0.0%     6  1.08x faster, was 0.104 ns
      1970 to 2069, date to days, walk  0.800 ns  0.800 ns    0.0%     6  1.25x faster, was 1.00 ns

      """)
  })
}

test "compare shows the best and the spread of just the runs that it compares" with scenarios {
  with_tool(() => {
    earlier = [10.0, 6.0, 8.0, 16.0, 4.0].map(ns => run_json([(small_walk, [ns])]))
    later = [1.5, 5.0, 3.0, 4.0, 8.0, 2.0].map(ns => run_json([(small_walk, [ns])]))
    expect_comparison(earlier, later, """
      Time per date, from the latest runs of each build (6 saved of the later one, 5 of the earlier):
                                           time     best  spread  runs  since the earlier build
      1970 to 2069, date to days, walk  4.00 ns  2.00 ns   50.0%     5  not clear (2.00x faster), was 8.00 ns

      For a clear answer, time each range with the two builds in turn, at least 6 times each.

      """)
  })
}

test "an older report's times count as times in batches" with scenarios {
  with_tool(() => {
    earlier = List.filled(6, run_json([(small_eras, [0.24])]))
    later = List.filled(6, run_json([(small_eras, [0.12]), (small_eras_singly, [2.5])]))
    expect_comparison(earlier, later, """
      Time per date, from the latest runs of each build (6 saved of the later one, 6 of the earlier):
                                                           time      best  spread  runs  since the earlier build
      1970 to 2069, date to days, eras                 0.120 ns  0.120 ns    0.0%     6  2.00x faster, was 0.240 ns
      1970 to 2069, date to days, eras, one at a time   2.50 ns   2.50 ns    0.0%     6  new

      """)
  })
}

test "a time is only compared with one in the same mode" with scenarios {
  with_tool(() => {
    earlier = List.filled(6, run_json([(small_eras, [0.5]), (small_eras_singly, [2.0])]))
    later = List.filled(6, run_json([(small_eras, [0.25]), (small_eras_singly, [3.0])]))
    expect_comparison(earlier, later, """
      Time per date, from the latest runs of each build (6 saved of the later one, 6 of the earlier):
                                                           time      best  spread  runs  since the earlier build
      1970 to 2069, date to days, eras                 0.250 ns  0.250 ns    0.0%     6  2.00x faster, was 0.500 ns
      1970 to 2069, date to days, eras, one at a time   3.00 ns   3.00 ns    0.0%     6  1.50x slower, was 2.00 ns

      """)
  })
}

test "a build isn't judged against itself with another --time" with scenarios {
  with_tool(() => {
    expect run_command("run 0 0 --only small --save old.json").exit_code == 0
    expect run_command("run 0 0 --only small --save new.json --time 50ms").exit_code == 0
    expect run_command("compare old.json new.json").stdout.count("(timed differently)") == 12
  })
}

test "a case is only judged if the runs that are compared had the same --time" with scenarios {
  with_tool(() => {
    earlier = [run_json([(small_eras, [9.0])], short_time)]
      + List.filled(6, run_json([(small_eras, [2.0]), (medium_walk, [80.0])], full_time))
      + List.filled(5, run_json([(wide_eras, [4.0])], full_time))
      + [run_json([(wide_eras, [4.0])], short_time)]
    later = List.filled(6, run_json([(small_eras, [1.0])], full_time))
      + List.filled(6, run_json([(medium_walk, [100.0])], short_time))
      + List.filled(5, run_json([(wide_eras, [2.0])], full_time))
      + [run_json([(wide_eras, [2.0])], short_time)]
    expect_comparison(earlier, later, """
      Time per date, from the latest runs of each build (18 saved of the later one, 13 of the earlier):
                                                    time       best  spread  runs  since the earlier build
      1970 to 2069, date to days, eras           1.00 ns    1.00 ns    0.0%     6  2.00x faster, was 2.00 ns
      -9999 to 9999, days to date, walk        100.00 ns  100.00 ns    0.0%     6  not clear (timed differently), was 80.00 ns
      -1000000 to 1000000, date to days, eras    2.00 ns    2.00 ns    0.0%     6  not clear (timed differently), was 4.00 ns

      """)
  })
}

test "an older run is judged against another, but not against a new one" with scenarios {
  with_tool(() => {
    earlier = List.filled(6, run_json([(small_eras, [3.0]), (medium_walk, [80.0])]))
    later = List.filled(6, run_json([(medium_walk, [100.0])]))
      + List.filled(6, run_json([(small_eras, [0.3]), (small_eras_singly, [3.0])], full_time))
    expect_comparison(earlier, later, """
      Time per date, from the latest runs of each build (12 saved of the later one, 6 of the earlier):
                                                            time       best  spread  runs  since the earlier build
      -9999 to 9999, days to date, walk                100.00 ns  100.00 ns    0.0%     6  1.25x slower, was 80.00 ns
      1970 to 2069, date to days, eras                  0.300 ns   0.300 ns    0.0%     6  not clear (timed differently), was 3.00 ns
      1970 to 2069, date to days, eras, one at a time    3.00 ns    3.00 ns    0.0%     6  new

      """)
  })
}

test "a ratio is left out if it goes against the times beside it" with scenarios {
  with_tool(() => {
    earlier = [(2.0, 100.0), (2.0, 100.0), (2.0, 100.0), (4.0, 50.0), (4.0, 50.0)].map(
      ((eras_ns, walk_ns)) => {
        run_json([(small_eras, [eras_ns]), (medium_walk, [walk_ns]), (wide_eras, [4.0])], full_time)
      }
    )

    later = [(1.8, 110.0), (1.8, 110.0), (3.6, 55.0), (3.6, 55.0), (3.6, 55.0)].map(
      ((eras_ns, walk_ns)) => {
        run_json([(small_eras, [eras_ns]), (medium_walk, [walk_ns]), (wide_eras, [2.0])], full_time)
      }
    )

    expect_comparison(earlier, later, """
      Time per date, from the latest runs of each build (5 saved of the later one, 5 of the earlier):
                                                   time      best  spread  runs  since the earlier build
      1970 to 2069, date to days, eras          3.60 ns   1.80 ns   50.0%     5  not clear, was 2.00 ns
      -9999 to 9999, days to date, walk        55.00 ns  55.00 ns  100.0%     5  not clear, was 100.00 ns
      -1000000 to 1000000, date to days, eras   2.00 ns   2.00 ns    0.0%     5  not clear (2.00x faster), was 4.00 ns

      For a clear answer, time each range with the two builds in turn, at least 6 times each.

      """)
  })
}

test "each case is compared by the medians of its own latest runs" with scenarios {
  with_tool(() => {
    earlier_small = (List.filled(5, 2.0) + List.filled(4, 4.0)).map(
      ns => run_json([(small_eras, [ns]), (small_walk, [1.0, 4.0, 90.0])], full_time)
    )
    earlier_others =
      List.filled(3, run_json([(medium_walk, [80.0]), (wide_eras, [3.0])], full_time))
    later_small = (List.filled(4, 1.8) + List.filled(5, 3.6)).map(
      ns => run_json([(small_eras, [ns]), (small_walk, [0.5, 2.0, 300.0])], full_time)
    )
    later_others =
      [10.0, 20.0, 30.0, 100.0, 100.0, 100.0].map(ns => run_json([(medium_walk, [ns])], full_time))
    expect_comparison(earlier_small + earlier_others, later_small + later_others, """
      Time per date, from the latest runs of each build (15 saved of the later one, 12 of the earlier):
                                              time       best  spread  runs  since the earlier build
      1970 to 2069, date to days, eras     3.60 ns    1.80 ns   50.0%     9  not clear, was 2.00 ns
      1970 to 2069, date to days, walk     2.00 ns    2.00 ns    0.0%     9  2.00x faster, was 4.00 ns
      -9999 to 9999, days to date, walk  100.00 ns  100.00 ns    0.0%     3  not clear (1.25x slower), was 80.00 ns
      Missing from the current runs: -1000000 to 1000000, date to days, eras

      For a clear answer, time each range with the two builds in turn, at least 6 times each.

      """)
  })
}

test "compare needs two reports" with scenarios {
  with_tool(() => {
    write_file("old.json", earlier_report)
    expect run_command("compare old.json new.json")
      == CommandResult { exit_code: 2, stderr: "datebench: new.json: no such file or folder\n" }

    write_file("new.json", each("notes", `{"runs":[`))
    result = run_command("compare old.json new.json")
    expect result.exit_code == 2 and result.stdout == ""
    expect result.stderr.contains("new.json isn't a datebench report")
  })
}

// A few runs in a row, with the same cases and --time. The last two times are 1 ns apart.
data Sitting { runs: FewRuns, has_eras: Bool, has_walk: Bool, time: SavedTime }
type FewRuns = Int where 1 <= it <= 8

table SavedTime | ns: Int? {
  older         | none
  short         | short_time
  full          | full_time
  just_over     | full_time + 1
}

fn Sitting.names(self) -> List<Str> {
  var names = List<Str>()
  if @has_eras { names.push(small_eras) }
  if @has_walk { names.push(medium_walk) }
  names
}

fn Sitting.saved(self, ns: F64) -> List<Text> {
  List.filled(@runs, run_json(@names().map(name => (name, List.filled(1, ns))), @time.ns))
}

// The --time of each run that has this case, with the latest first.
fn times_given(sittings: [Sitting], name: Str) -> List<SavedTime> {
  sittings
    .filter(sitting => sitting.names().has(name))
    .flat_map(sitting => List.filled(sitting.runs, sitting.time))
    .reversed()
}

test "a large, steady change is judged just when all of its compared runs had the same --time" (
  earlier_before: List<Sitting>,
  later_before: List<Sitting>,
  latest: Sitting,
) with scenarios {
  // Both reports end alike, or few draws would be judged at all.
  (earlier, later) = (earlier_before + [latest], later_before + [latest])
  with_tool(() => {
    result =
      comparison_of(earlier.flat_map(one => one.saved(4.0)), later.flat_map(one => one.saved(2.0)))
    expect result.exit_code == 0
    for name in [small_eras, medium_walk] {
      (before, after) = (times_given(earlier, name), times_given(later, name))
      pairs = min(before.size, after.size)
      if pairs == 0 { continue }
      verdict: Str = if Set.of(before[..pairs] + after[..pairs]).size > 1 {
        "not clear (timed differently)"
      } else if pairs < 6 {
        "not clear (2.00x faster)"
      } else {
        "2.00x faster"
      }

      expect result.stdout.lines().any(line => {
        line.starts_with(name) and line.ends_with(" {pairs}  {verdict}, was 4.00 ns")
      })
    }
  })
}
