// Tests of `datebench run`.
import json { Json }
import extra/timing
import server/scenarios {
  CommandResult, check_all_or_nothing, check_concurrent, read_file, run_command, write_file,
}
import ../asking { Ask }
import ../faults { FaultyMethods, wrong_count, wrong_date }
import ../lanes { batch_of }
import ../main { agreement, with_tool }
import ../methods { Method }
import ../samples { Direction, Mode, Output, Range, Sample, samples_of }
import ./sample_reports { earlier_report }

const quick_run = "run 0 0 --only small --save a.json"

// Stand-ins for the methods, for tests that make many runs. They copy a sample's answers from the
// sample itself, which is far quicker than converting it.
type QuickMethods {}

QuickMethods is Ask {
  forward one_date, whole_year

  fn whole_sample(
    self,
    _: Method,
    sample: Sample,
    direction: Direction,
    mode: Mode,
    take _: Output,
  ) -> Output {
    match (mode, direction) {
      (:in_batches, :to_days) => Output {
        batches: sample.count_batches.map(batch => batch_of(k => i32(batch[k]))),
      }
      (:in_batches, :to_date) => Output {
        batches: sample.date_batches.map(batch => batch_of(k => i32(batch[k]))),
      }
      (:singly, :to_days) => Output { counts: sample.counts.map(count => Int(count)) }
      (:singly, :to_date) => Output { dates: sample.dates }
    }
  }
}

data SavedRuns { runs: List<timing.Report> }

SavedRuns is Json

// The cases in a report that should have one run.
fn saved_cases(path: Str) -> List<timing.Case> {
  [only] = json.decode<SavedRuns>(read_file(path) else "").runs else panic("it has one run")
  only.cases
}

// The simulated clock stands still, so every time is 0. test/run.sh sees real ones.
test "run checks, times and saves" with scenarios {
  with_tool(() => {
    rows = """
      range  years         conversion        walk  spread    tables  spread      eras  spread  winner
      small  1970 to 2069  date to days  0.000 ns    0.0%  0.000 ns    0.0%  0.000 ns    0.0%  unclear
      small  1970 to 2069  days to date  0.000 ns    0.0%  0.000 ns    0.0%  0.000 ns    0.0%  unclear
      """
    timings = "Time per date, in batches:\n{rows}\n\nTime per date, one at a time:\n{rows}"
    expect run_command(quick_run) == CommandResult {
      stdout: "Checked 366 dates, in the years 0 to 0.\n{agreement}\n{timings}\n\nSaved as run 1 in a.json.\n",
    }
  })
}

test "run times every range unless it's given one" with scenarios {
  with_tool(() => {
    only = each("", "small", "medium", "wide")
    option = if only == "" { "" } else { " --only {only}" }
    lines = run_command("run 0 0 --save a.json{option}").stdout.lines().map(line => copy line)
    for range in ["small", "medium", "wide"] {
      expect lines.count(line => line.starts_with(range))
        == if only == "" or only == range { 4 } else { 0 }
    }
  })
}

test "one saved run has every case in batches, and then again one at a time" with scenarios {
  with_tool(() => {
    (option, spans): (Str, List<Str>) = each(
      ("--only medium", ["-9999 to 9999"]),
      ("", ["1970 to 2069", "-9999 to 9999", "-1000000 to 1000000"]),
    )

    var names = List<Text>()
    for suffix in ["", ", one at a time"] {
      for span in spans {
        for method in ["walk", "tables", "eras"] {
          for direction in ["date to days", "days to date"] {
            names.push("{span}, {direction}, {method}{suffix}")
          }
        }
      }
    }

    expect run_command("run 0 0 --save a.json {option}").exit_code == 0
    expect saved_cases("a.json").map(case => copy case.name) == names
  })
}

test "run refuses options that make no sense" with scenarios {
  with_tool(() => {
    result = run_command(
      each("run 1 0 --save a.json", "run 0 0", "{quick_run} --time 0s", "{quick_run} --only huge")
    )
    expect result.exit_code == 2 and result.stdout == ""
  })
}

test "a --time under 1ms is refused before the check" with scenarios {
  with_tool(() => {
    too_short = "--time: has to be at least 1ms"
    unreadable = "--time has to be a length of time of at least 1ms, such as 250ms, 30s or 1h30m"
    (time, message) = each(
      ("999us", too_short),
      ("100us", too_short),
      ("0s", too_short),
      ("0.5ms", too_short),
      ("999999ns", unreadable),
      ("500ns", unreadable),
      ("-1s", unreadable),
    )

    expect run_command("run 0 0 --time {time} --save new.json")
      == CommandResult { exit_code: 2, stderr: "datebench: {message} (see --help)\n" }
    expect read_file("new.json") is none
  })
}

test "a --time of exactly 1ms is allowed" with scenarios {
  with_tool(() => {
    expect run_command("{quick_run} --time {each("1ms", "1000us")}").exit_code == 0
  })
}

test "a run is added after those that were saved before" with scenarios {
  with_tool(() => {
    write_file("a.json", earlier_report)
    expect run_command(quick_run).stdout.ends_with("Saved as run 2 in a.json.\n")
    expect (read_file("a.json") else "").starts_with(earlier_report.trim_suffix("]}") + ",")
  })
}

test "each new run is saved with its own --time, and an older one is given none" (extra_micros: u32)
    with scenarios {
  micros = 1000 + Int(extra_micros)
  with Ask = QuickMethods {} {
    with_tool(() => {
      write_file("a.json", earlier_report)
      expect run_command("{quick_run} --time {micros}us").exit_code == 0
      expect run_command(quick_run).exit_code == 0
      saved = json.parse(read_file("a.json") else "")
      expect List.filled_by(3, i => saved.at("runs").item(i).at("time_ns").opt_int())
        == [none, 1000 * micros, 500_000_000]
    })
  }
}

test "a wrong answer on the walk's long way to a timed date stops the run" with scenarios {
  fault = wrong_count(:walk, samples_of(:wide)[0].counts[0])
  with Ask = FaultyMethods { faults: [fault], modes: [:in_batches] } {
    with_tool(() => {
      expect run_command("run 0 0 --save a.json")
        == CommandResult { exit_code: 1, stderr: "datebench: {fault.mismatch()}\n" }
      expect read_file("a.json") is none
    })
  }
}

test "no time is printed or saved after a wrong answer for any date that's timed" (
  range: Range,
  method: Method,
  mode: Mode,
  is_count_wrong: Bool,
  position: u16,
) with scenarios {
  set_time_limit(120s)  // It runs the whole command for each draw.
  samples = samples_of(range)
  sample = samples.first_where(one => one.methods.has(method)) else panic("it's timed")
  day = sample.counts[position % sample.counts.size]
  fault = if is_count_wrong { wrong_count(method, day) } else { wrong_date(method, day, day + 1) }
  with Ask = FaultyMethods { faults: [fault], modes: [mode] } {
    with_tool(() => {
      // No year that far off is timed, so checking it can't find the fault.
      expect run_command("run 2000000 2000000 --only {range.name} --save a.json")
        == CommandResult { exit_code: 1, stderr: "datebench: {fault.mismatch()}\n" }
      expect read_file("a.json") is none
    })
  }
}

test "a file that isn't a report is refused at once, and left alone" with scenarios {
  with_tool(() => {
    contents = each("", "notes", `{}`, `{"runs":[`, `{"runs":[],"other":1}`)
    write_file("a.json", contents)
    result = run_command(quick_run)
    expect result.exit_code == 2 and result.stdout == ""
    expect result.stderr.starts_with("datebench: a.json isn't a datebench report: ")
    expect read_file("a.json") == contents
  })
}

test "a path that has no folder to save in is refused at once" with scenarios {
  with_tool(() => {
    write_file("reports/old.json", earlier_report)
    write_file("notes", "Not a folder.\n")
    (path, reason) = each(
      ("reprots/new.json", "no such file or folder"),
      ("notes/new.json", "it isn't a folder"),
      ("fresh/", "no such file or folder"),
      ("reports/", "it's a folder"),
    )

    expect run_command("run 0 0 --only small --time 1ms --save {path}")
      == CommandResult { exit_code: 2, stderr: "datebench: {path}: {reason}\n" }
  })
}

test "if the save fails, the times are still printed" with scenarios {
  with_tool(() => {
    scenarios.set_disk_fault(:full)
    result = run_command(quick_run)
    expect result.exit_code == 2 and result.stdout.ends_with("unclear\n")
    expect result.stderr == "datebench: a.json: the disk is full\n"
  })
}

test "two runs at once are both saved" with scenarios {
  with_tool(() => check_concurrent(quick_run, quick_run))
}

test "whatever fails, a run is saved whole or not at all" with scenarios {
  set_time_limit(120s)  // It runs the whole command for each fault.
  with Ask = QuickMethods {} {
    with_tool(() => {
      write_file("a.json", earlier_report)
      check_all_or_nothing(quick_run)
    })
  }
}
