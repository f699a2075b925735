import file_details
import system { FakeDisk }

with Fs, Disk, FileInfo, FileControl = FakeDisk.new()

type FewRuns = List<Run> where 1 <= it.size <= 4

fn one_run() -> Run {
  Run { cases: [timing.Case { name: "a", samples_ns: [0.1, 1.0 / 3.0] }], time_ns: 1_000_000 }
}

// A time may be NaN, which isn't equal to itself, so the runs are compared as they're written.
test "runs read back as they were saved, in order" (runs: FewRuns) {
  for i, run in runs { expect add_run("a.json", run) == i + 1 }
  expect json.encode(read_runs("a.json")) == json.encode(runs)
}

test "no digit of a time is lost" {
  _ = add_run("a.json", one_run())
  _ = add_run("a.json", one_run())
  expect read_runs("a.json") == [one_run(), one_run()]
}

// The last three are nearly reports, but have something that saving them again would drop.
test "a file that turns up during the run, and isn't a report, is left alone" {
  contents = each(
    "",
    "notes",
    `{"runs":[]} and more`,
    `{"runs":[{"cases":[],"note":"keep this"}]}`,
    `{"runs":[{"cases":[]}],"runs":[]}`,
  )

  check_destination("a.json")
  io.save("a.json", contents)
  expect add_run("a.json", one_run()) fails NotAReport { .. }
  expect io.read_text("a.json") == contents
}

test "a folder, a device or a link to nothing is refused before the run" {
  io.make_folders("folder")
  file_details.make_symlink("gone.json", "link")
  expect check_destination("folder") fails io.Error { reason: :is_folder, .. }
  expect check_destination("/dev/null") fails io.Error { reason: :not_file, .. }
  expect check_destination("link") fails io.Error { reason: :missing, .. }
}

test "a report can be reached through a link" {
  _ = add_run("a.json", one_run())
  file_details.make_symlink("a.json", "link")
  check_destination("link")
  expect add_run("link", one_run()) == 2 and read_runs("a.json").size == 2
}

type Name = folder | link_to_folder | report | notes | broken_link | missing | dot | dots

fn Name.in_path(self) -> Str {
  match self {
    :dot => "."
    :dots => ".."
    else => @name
  }
}

test "a path is refused before the run just when saving there would fail" {
  for folder in ["folder", "folder/folder"] {
    path = system.any_path(folder)
    io.make_folders(path)
    _ = add_run("{path}/report", one_run())
    io.save("{path}/notes", "notes")
    file_details.make_symlink(".", "{path}/link_to_folder")
    file_details.make_symlink("gone/gone", "{path}/broken_link")
  }

  path =
    system.any_path("folder/{each(Name.all).in_path()}/{each(Name.all).in_path()}{each("", "/")}")
  before = io.walk(".", _ => true).map(entry => copy entry.name)
  is_accepted = check_destination(path) succeeds
  expect io.walk(".", _ => true).map(entry => copy entry.name) == before
  expect is_accepted == (add_run(path, one_run()) succeeds)
}
