# Reviews

## 2027-01-07, of df2e5af: no bug found
This is a second review of the same code, and it looks where the one below didn't.

### What I tried, on the built tool
- **The command line:** odd and repeated options, numbers in other notations, a negative `--day-zero`,
  odd file names, and `--time` from 1us up to values that are too large.
- **Standard input and output:** closed, a folder, non-blocking, a terminal that ends or hangs up, and
  signals. Also `convert` asked one line at a time, and fed its own output. No read error passed for the
  end of the input.
- **`compare`** on 5,000 drawn pairs of reports with zero, negative, huge and NaN times, repeated names
  and no runs. It never crashed. **A save** that hit a limit on file size left the report as it was.
- **The times and winners,** in some 500 runs with different `--time`, on a quiet core and a shared one.
  One build against itself, in turn and with the same options, had no clear change in 180 comparisons.
- **`stet release`,** as README.md gives it, and both scripts in slow/. I ran that build's `check` and
  `run` under valgrind, which hides AVX-512, and its `check` on one core and with little memory.
- **`verify`** on ten million repeated, constant or impossible answers, which took about 3 seconds at
  most. Also README.md's recipe with code that swaps day and month, wraps around, or skips a line.

### For the owner to decide
None of these counts as a bug, since each follows README.md or NOTES.md, or is a true measurement.
1. **`compare` can call a build slower than itself if `--time` differs, even with runs made in turn.**
   I made six runs with the default and six with README.md's `--time 50ms`, and did that twice. Both
   times `-9999 to 9999, days to date, walk, one at a time` was clearly slower, by 1.12x and 1.16x. With
   `--time 1ms`, 9 of the 36 cases were, by up to 1.37x. With `--only medium`, 5ms showed it and 50ms
   didn't. A report doesn't hold its `--time`, and README.md doesn't say to keep it the same.
2. **The walk's smaller sample flatters it.** In the medium range, one at a time, it's shown at 72 ns to
   days and 84 ns to dates. In a scratch copy that gave it the other methods' 16,384 dates in place of
   its 1,024, it took 87 ns and 109 ns. No winner changes, but those two times are about a fifth too low.
3. **A very short `--time` names winners that a full run doesn't.** In batches, from days to dates,
   tables and eras tie at 0.43 ns. With `--time 1us`, eras won that row of the wide range in 20 of 40
   runs. On a core shared with a busy loop, `--time 50ms` was enough: eras won the medium range from
   dates to days, one at a time, in 4 of 12 runs. On a quiet core, tables has the lower time there.
4. **An answer that wrapped around in 64 bits stops `verify`.** `1969-12-31 18446744073709551615` is what
   unsigned code gives for -1. It has over 18 digits, so it gets `it can't be read` and exit 2, and no
   finding is shown for any line. The same mistake in 32 bits is reported as `4,294,967,296 too high`.
5. **Saving a new build into an old build's report can hide a change.** Six runs of a slower build were
   `1.31x slower`. A report with four runs of the old build and then two of that one gave `not clear`,
   with no warning. NOTES.md says that nothing checks this.

## 2027-01-07, of a19ea96: no bug found

### What I tried, on the built tool
- **`convert` and `verify`,** against a separate model in Python, on 30,000 drawn inputs. They had the
  first and last years, far day zeros, `--spreadsheet`, padding, byte-order marks, damaged bytes, dates
  that don't exist, repeats and every order. The output, exit code and line number always agreed.
- **Every date that `--spreadsheet` covers,** against Python's calendar, and `convert` piped into
  `verify`. Also ten million lines in order, backward and shuffled, input that comes in pieces, and
  README.md's recipe with code that stops early.
- **`check`** on every year that can be packed, across that limit, and on the first and last 100,000 years.
- **Saving** through links, from twelve runs at once, and with a run that's interrupted. Also to a report
  that's cut short, doubled or replaced during the run, and to other JSON with a `runs` field. No saved
  run was lost, and no other file was overwritten.
- **`compare`** with 5 and 6 runs, either side of 5%, ties, uneven reports, odd names and 1,200 runs.

### For the owner to decide
None of these counts as a bug, since each is either a known gap or something that you could have wanted.
1. **One "no date" row stops a whole ledger.** `1900-01-01,1`, which is Excel's own number, stops
   `verify --spreadsheet` with exit 2, and no finding is shown for any other row. This is the first open
   question in NOTES.md.
2. **`compare` can call a build slower than itself, if the runs weren't made in turn.** I saved six runs
   on a busy machine, and then six of the same build on a quiet one. Two of the twelve cases were called
   clearly slower, by 1.05x and 1.06x, with no warning. README.md says to run the builds in turn, and
   NOTES.md says that nothing checks it.
3. **A report from before batches shows gains that aren't there.** Against six runs of 33f4134, today's
   eras is "9.59x faster" from date to days, with no warning. Like for like, it went from 2.73 ns to
   2.83 ns. README.md says not to compare such reports, but nothing in a report shows its age.
4. **`verify`'s memory grows if the newest date comes first,** even with no gap. Ten million right
   answers with years take 2 MB in date order, and 160 MB backward. If they're all off by one, which is
   a single stretch, backward takes 400 MB. The ticket only asked about date order, but README.md gave
   "under 3 MB" without that condition.
5. **`compare`'s ratio needn't match the two times beside it,** since it comes from pairs of runs. Real
   runs gave `67.29 ns … not clear (1.01x slower), was 68.97 ns`, and made-up ones gave
   `10.90 ns … 1.25x faster, was 11.00 ns`. No clear verdict pointed the wrong way.
6. **A date without hyphens is read as a count.** `convert` turns `20240229` into `57385-11-12 20240229`,
   and exits with 0. That follows README.md.

### What's called proved
I made these five slips together in a scratch copy, and `stet prove` still passed. I didn't run the
tests on them. The program has none of them, but README.md could be read as ruling them out.
- The line reader keeps at most three zeros in a row, so `verify --spreadsheet` accepts `1910-12-13,40000`.
- `verify` refuses one right answer with exit 2, and exits with 0 for an empty input.
- The walk's timed batches set out from 2020.
- `run` is given 20ms, whatever `--time` says.
- `compare` takes the earlier report for the later one.
