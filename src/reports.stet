// A report file, which holds every run of one build as JSON.
import io
import json { Json }
import extra/timing

// The times are in nanoseconds per date, and the oldest run is first.
data Saved { runs: List<timing.Report> }

Saved is Json { is_saved = true }

pub data NotAReport { name: Text, cause: json.Error }

pub NotAReport is Shown {
  fn text(self) -> Text { "{@name} isn't a datebench report: {@cause}" }
}

fn decode(name: Str, contents: [u8]) -> List<timing.Report> {
  saved = json.decode_saved<Saved>(contents) catch cause { fail NotAReport { name, cause } }
  saved.runs
}

pub fn read_runs(path: Path) -> List<timing.Report> { decode("{path}", io.read(path)) }

// Fails if something other than a report is there, which is best found out before a long run.
pub fn check_destination(path: Path) {
  if io.exists(path) { _ = read_runs(path) }
}

// Adds a run to the file, which is made if it's missing. Returns how many runs it then has.
pub fn add_run(path: Path, run: timing.Report) -> Size {
  var count: Size = 0
  io.update(path, contents => {
    var runs = if contents is some(saved) { decode("{path}", saved) } else { List<timing.Report>() }
    runs.push(run)
    count = runs.size
    json.encode(Saved { runs }).into_bytes()
  })

  count
}
