# Reviews

## 2027-01-07, of a19ea96: no bug found

### What I tried, on the built tool
- **`convert` and `verify`,** against a separate model in Python, on 30,000 drawn inputs. They had the
  first and last years, far day zeros, `--spreadsheet`, padding, byte-order marks, damaged bytes, dates
  that don't exist, repeats and every order. The output, exit code and line number always agreed.
- **Every date that `--spreadsheet` covers,** against Python's calendar, and `convert` piped into
  `verify`. Also ten million lines in order, backward and shuffled, input that comes in pieces, and
  README.md's recipe with code that stops early.
- **`check`** on every year that can be packed, across that limit, and on the first and last 100,000 years.
- **Saving** through links, from twelve runs at once, and with a run that's interrupted. Also to a report
  that's cut short, doubled or replaced during the run, and to other JSON with a `runs` field. No saved
  run was lost, and no other file was overwritten.
- **`compare`** with 5 and 6 runs, either side of 5%, ties, uneven reports, odd names and 1,200 runs.

### For the owner to decide
None of these counts as a bug, since each is either a known gap or something that you could have wanted.
1. **One "no date" row stops a whole ledger.** `1900-01-01,1`, which is Excel's own number, stops
   `verify --spreadsheet` with exit 2, and no finding is shown for any other row. This is the first open
   question in NOTES.md.
2. **`compare` can call a build slower than itself, if the runs weren't made in turn.** I saved six runs
   on a busy machine, and then six of the same build on a quiet one. Two of the twelve cases were called
   clearly slower, by 1.05x and 1.06x, with no warning. README.md says to run the builds in turn, and
   NOTES.md says that nothing checks it.
3. **A report from before batches shows gains that aren't there.** Against six runs of 33f4134, today's
   eras is "9.59x faster" from date to days, with no warning. Like for like, it went from 2.73 ns to
   2.83 ns. README.md says not to compare such reports, but nothing in a report shows its age.
4. **`verify`'s memory grows if the newest date comes first,** even with no gap. Ten million right
   answers with years take 2 MB in date order, and 160 MB backward. If they're all off by one, which is
   a single stretch, backward takes 400 MB. The ticket only asked about date order, but README.md gave
   "under 3 MB" without that condition.
5. **`compare`'s ratio needn't match the two times beside it,** since it comes from pairs of runs. Real
   runs gave `67.29 ns … not clear (1.01x slower), was 68.97 ns`, and made-up ones gave
   `10.90 ns … 1.25x faster, was 11.00 ns`. No clear verdict pointed the wrong way.
6. **A date without hyphens is read as a count.** `convert` turns `20240229` into `57385-11-12 20240229`,
   and exits with 0. That follows README.md.

### What's called proved
I made these five slips together in a scratch copy, and `stet prove` still passed. I didn't run the
tests on them. The program has none of them, but README.md could be read as ruling them out.
- The line reader keeps at most three zeros in a row, so `verify --spreadsheet` accepts `1910-12-13,40000`.
- `verify` refuses one right answer with exit 2, and exits with 0 for an empty input.
- The walk's timed batches set out from 2020.
- `run` is given 20ms, whatever `--time` says.
- `compare` takes the earlier report for the later one.
