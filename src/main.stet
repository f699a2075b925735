// The datebench command. It exits with 1 if a method gives a wrong answer or `verify` has findings,
// and with 2 for a wrong command line, bad input, or a report that can't be read or saved.
import cli
import file_details
import io
import system
import ./bench
import ./calendar { Years }
import ./check
import ./command_line {
  Command, NumberingOptions, RunOptions, optional_years, read_command, years_between,
}
import ./comparison { comparison_text }
import ./convert
import ./input
import ./numbering { Numbering }
import ./reports
import ./results
import ./sample_check
import ./samples { Mode, Range, Sample, samples_of }
import ./spreadsheet
import ./verify

fn verify_answers(years: Years?, numbering: Numbering) {
  if years is some(given) and not numbering.covers_years(given) {
    fail cli.invalid("datebench", system.unquoted_line(spreadsheet.years_message))
  }

  verify.verify(years, numbering)
}

// Checks every date in these years, and then the samples that are about to be timed.
fn check_all(years: Years, to_be_timed: [Sample]) {
  // It only says that all is well once both checks have passed.
  claim before Console.print(_) {
    check.check(years) returned _ and sample_check.check(to_be_timed) returned _
  }

  dates = check.check(years)
  sample_check.check(to_be_timed)
  Console.print("Checked {dates.with_commas()} dates, in the years {years.first} to {years.last}.")
  Console.print("All three methods agree, and every date comes back from its day count.")
}

fn run(years: Years, options: RunOptions) {
  claim before bench.measure(_, time) { time == options.time }

  // What was measured is saved once, with its `--time`, in the file that was named.
  claim before reports.add_run(path, added) {
    path == options.save.path()
      and last bench.measure returned measured
      and identical(added.cases, measured.cases)
      and added.time_ns == 1000 * options.time.micros()
  }

  claim if succeeds {
    reports.add_run.calls.size == 1 and reports.add_run returned _
  }

  reports.check_destination(options.save.path())
  ranges: List<Range> = if options.only is some(range) { [range] } else { Range.all }
  samples = ranges.flat_map(samples_of)
  check_all(years, samples)
  report = bench.measure(samples, options.time)
  for mode in Mode.all {
    Console.print("\n" + results.table_text(report, ranges, mode).trim_end())
  }

  count = reports.add_run(options.save.path(), reports.Run(report.cases, options.time))
  Console.print("\nSaved as run {count} in {options.save.text()}.")
}

fn compare(earlier: Path, later: Path) {
  text = comparison_text(reports.read_runs(earlier), reports.read_runs(later))
  Console.print(text.trim_end())
}

fn perform(command: Command) {
  // The years that are checked are the ones that were asked for.
  claim if succeeds and command is :check(first, last) | :run(first, last, _) {
    any check.check(years) returned _ { years.first == first and years.last == last }
  }

  // Lines are converted with the numbering that was asked for.
  claim before convert.convert(numbering) {
    command is :convert(options) and NumberingOptions.numbering(options) returned (numbering)
  }

  // Answers are judged with the numbering and the years that were asked for.
  claim if succeeds and command is :verify(first, last, options) {
    any verify.verify(years, numbering) returned _ {
      NumberingOptions.numbering(options) returned (numbering)
        and years?.first == first
        and years?.last == last
    }
  }

  match command {
    :check(first, last) => check_all(years_between(first, last), [])
    :run(first, last, options) => run(years_between(first, last), options)
    :compare(earlier, later) => compare(earlier.path(), later.path())
    :convert(options) => convert.convert(options.numbering())
    :verify(first, last, options) =>
      verify_answers(optional_years(first, last), options.numbering())
  }
}

fn report_error(exit_code: u8, message: Str) -> u8 {
  io.report(exit_code, "datebench: {system.unquoted_line(message)}")
}

fn main() -> u8 {
  // It exits with 1 after a wrong answer or a finding, and at no other time.
  claim (result == 1)
    == (check.check failed _ or sample_check.check failed _ or verify.verify failed verify.Rejected)

  // It exits with 0 only after doing all that the command line asked, which may be to print help.
  claim result != 0
    or cli.report returned 0
    or any cli.read<Command>(_) returned command { perform(command) returned _ }

  // Nothing is timed or saved until both checks have passed, and just what was checked is timed.
  claim before bench.measure(timed) { sample_check.check(timed) returned _ }
  claim before bench.measure { check.check returned _ and check.check never failed _ }
  claim before reports.add_run {
    sample_check.check returned _ and sample_check.check never failed _
  }

  claim before reports.add_run { check.check returned _ and check.check never failed _ }
  claim never uses files except [files.read, file_details.with_parent, reports.add_run]

  perform(read_command()) catch failure {
    return match failure {
      cli.Error(e) => cli.report(e)
      check.Mismatch(mismatch) => report_error(1, "{mismatch}")
      input.BadLine(e) => report_error(2, "{e}")
      verify.NoAnswers(_) => report_error(2, "there are no answers on standard input")
      verify.Rejected(_) => 1
      reports.NotAReport(e) => report_error(2, "{e}")
      io.Error(e) => report_error(2, e.unquoted())
    }
  }

  0
}
