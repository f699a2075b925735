// A report file, which holds every run of one build as JSON.
import file_details
import io
import json { Json }
import extra/timing

pub data Run {
  cases: List<timing.Case>,  // The times are in nanoseconds per date.
  time_ns: Int? = none,      // The run's `--time`. Older runs have none.
}

pub Run is Json

const ns_per_microsecond = 1000

pub fn Run.new(take cases: List<timing.Case>, time_per_case: Duration) -> Run {
  Run { cases, time_ns: ns_per_microsecond * time_per_case.micros() }
}

// The oldest run is first.
data Saved { runs: List<Run> }

Saved is Json { is_saved = true }

pub data NotAReport { name: Text, cause: json.Error }

pub NotAReport is Shown {
  fn text(self) -> Text { "{@name} isn't a datebench report: {@cause}" }
}

fn decode(name: Str, contents: [u8]) -> List<Run> {
  saved = json.decode_saved<Saved>(contents) catch cause { fail NotAReport { name, cause } }
  saved.runs
}

pub fn read_runs(path: Path) -> List<Run> { decode("{path}", io.read(path)) }

// Fails if there's no folder to make this file in. A path that ends in a slash counts as the
// folder. Opening it in this way needs no access to the folder's other files, as `io.stat` would.
fn check_folder(path: Path) {
  file_details.with_parent(path, (_, _) => {})
}

// Fails if the folder is missing, or something other than a report is there. That's best found out
// before a long run.
pub fn check_destination(path: Path) {
  // Only an ordinary file is read. A pipe or a terminal could keep it waiting forever.
  claim before io.read(opened) {
    opened == path and last io.stat(path) returned some(found) and found.kind is :file
  }

  if not io.exists(path) { return check_folder(path) }
  stat = io.stat(path) else fail io.error(path, :missing)  // It's a link to nothing.
  match stat.kind {
    :file => _ = read_runs(path)
    :folder => fail io.error(path, :is_folder)
    else => fail io.error(path, :not_file)
  }
}

// Takes what a file holds, which is none if it's missing, and returns it with one more run.
fn with_run(name: Str, contents: [u8]?, run: Run) -> Saved {
  // Only a report is added to, and it keeps every run that it had.
  claim if succeeds and contents is some(saved) {
    json.decode_saved<Saved>(saved) succeeds
      and identical(result.runs, json.decode_saved<Saved>(saved).runs + [run])
  }

  claim if contents is none { succeeds and identical(result.runs, [run]) }

  var runs = if contents is some(saved) { decode(name, saved) } else { List<Run>() }
  runs.push(run)
  Saved { runs }
}

// Adds a run to the file, which is made if it's missing. Returns how many runs it then has.
pub fn add_run(path: Path, run: Run) -> Size {
  claim never uses files except [io.update]
  claim before io.update(updated) { updated == path }

  var count: Size = 0
  io.update(path, contents => {
    claim if succeeds {
      any with_run(_, found, added) returned saved {
        found == contents and identical(added, run) and json.spells(result, saved)
      }
    }

    saved = with_run("{path}", contents, run)
    count = saved.runs.size
    json.encode(saved).into_bytes()
  })

  count
}
