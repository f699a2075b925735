# datebench

datebench is for developers of calendar and ledger code, who have to turn dates into day numbers and
back, and want to know which method to trust. It converts every date in a range of years in three ways,
checks them against each other, and times them. It can also convert your dates, and verify your own
code's answers.

This builds it, checks the years -400 to 2400, times the methods, and saves the times in old.json. The
build takes a few minutes and the run about 20 seconds. Your times will differ.

    $ stet release -o out/datebench
    $ out/datebench run -400 2400 --save old.json
    Checked 1,023,045 dates, in the years -400 to 2400.
    All three methods agree, and every date comes back from its day count.

    Time per date, in batches:
    range   years                conversion           walk  spread    tables  spread      eras  spread  winner
    small   1970 to 2069         date to days      1.32 ns   49.1%  0.344 ns   27.3%  0.296 ns   19.3%  eras
    small   1970 to 2069         days to date      2.78 ns   26.9%  0.432 ns   23.3%  0.428 ns   28.4%  unclear
    medium  -9999 to 9999        date to days     67.75 ns   30.6%  0.334 ns   27.6%  0.301 ns   25.4%  eras
    medium  -9999 to 9999        days to date     74.53 ns   29.2%  0.429 ns   29.8%  0.434 ns   27.0%  unclear
    wide    -1000000 to 1000000  date to days  4,550.17 ns   18.3%  0.335 ns   24.5%  0.299 ns   27.9%  eras
    wide    -1000000 to 1000000  days to date  4,536.65 ns   16.7%  0.432 ns   26.0%  0.430 ns   26.6%  unclear

    Time per date, one at a time:
    range   years                conversion           walk  spread   tables  spread     eras  spread  winner
    small   1970 to 2069         date to days     31.94 ns   27.1%  2.89 ns   29.2%  3.09 ns   32.9%  tables
    small   1970 to 2069         days to date     51.07 ns   21.2%  4.49 ns   23.5%  3.86 ns   38.9%  eras
    medium  -9999 to 9999        date to days     87.52 ns   21.9%  2.93 ns   36.0%  3.06 ns   30.9%  tables
    medium  -9999 to 9999        days to date    109.58 ns   18.1%  4.54 ns   31.2%  3.84 ns   30.7%  eras
    wide    -1000000 to 1000000  date to days  4,660.05 ns   20.3%  3.01 ns   36.9%  3.11 ns   38.4%  unclear
    wide    -1000000 to 1000000  days to date  4,699.05 ns   24.2%  4.62 ns   33.8%  3.89 ns   38.2%  eras

    Saved as run 1 in old.json.

## The three methods
Dates are in the proleptic Gregorian calendar, and day 0 is 1970-01-01. Year 0 is 1 BC, and year -1 is
2 BC. A year can be from -2,147,483,648 to 2,147,483,647.

| Method | How it works | In batches |
|-|-|-|
| [walk](src/walk.stet) | Walks from 1970, year by year and then month by month. On a long walk it puts [256 years at a time](src/strides.stet) to the leap rule, and skips none | [walk_batch](src/walk_batch.stet) |
| [tables](src/tables.stet) | Looks up where the year starts in its 400-year era, and where the month starts | [tables_batch](src/tables_batch.stet) |
| [eras](src/eras.stet) | Branch-light arithmetic on 400-year eras, after Neri and Schneider | [eras_batch](src/eras_batch.stet) |

In the years -4,000,000 to 4,000,000, a date or a count is [packed](src/packed.stet) into 32 bits,
and each method converts 64 at a time with vector instructions. Further out, dates are converted one
at a time. Each method is timed both ways, on the same dates, since they rank differently.

## Checking and timing
`check` converts every date from the first year through the last with each method, in both directions.

    $ out/datebench check -100000 100000
    Checked 73,048,866 dates, in the years -100000 to 100000.
    All three methods agree, and every date comes back from its day count.

On four cores with AVX-512 it gets through about 1.2 billion dates, or 3.4 million years, a second. It's
some 2.5 times slower with only AVX2, and 14 times slower for years that can't be packed.

`run` does that too, and checks each method on the very dates that it will time. Then it times the
methods over three fixed ranges, whatever years you gave, so that any two reports can be compared. It
adds the times to the report that you name, whose folder has to exist.

In both tables, the methods are timed on the same 16,384 dates from each range. The one exception is the
walk in the wide range, which is so slow that it gets just 64, so those times are less like for like.

A time is the median of many rounds, for one date. The spread is their interquartile range, as a share
of the median. It's wide in the example because the machine's speed varied. A winner has to be over 5%
faster than each other method, in too many rounds for it to be chance, and has to have the lowest time.
Otherwise the winner is "unclear". It depends on the processor: without AVX-512, eras wins both ways in
batches.

`--only small` times just one range, and `--time 50ms` shortens each measurement from 500ms. A `--time`
under 1ms is refused. A short time or a shared core can still name a winner that a full run doesn't.

## Comparing two builds
Keep a report for each build. Run the builds in turn at least six times each, since with fewer runs no
change is called clear. If one report has more runs, only its latest are used, so you can keep adding to
a baseline. Give the earlier build's report first. These are the first rows of a comparison of two builds
that are equally fast, after six runs of each:

    $ out/datebench run -400 2400 --only small --save new.json
    $ out/datebench compare old.json new.json
    Time per date, from the latest runs of each build (6 saved of the later one, 6 of the earlier):
                                                           time      best  spread  runs  since the earlier build
    1970 to 2069, date to days, walk                    1.35 ns  0.963 ns   27.4%     6  not clear, was 1.29 ns
    1970 to 2069, days to date, walk                    2.48 ns   1.99 ns   25.0%     6  not clear (1.07x faster), was 2.59 ns
    1970 to 2069, date to days, tables                 0.326 ns  0.243 ns   34.3%     6  not clear (1.18x faster), was 0.373 ns

"Time" is the median of the later build's compared runs, "best" is the lowest of them, and "spread" is
their interquartile range over their median. A case that's timed one at a time has `, one at a time`
after its name, and any other counts as timed in batches.

| A row says | What it means |
|-|-|
| `1.25x faster`, or `slower` | The change is over 5%, in too many pairs of runs for it to be chance, and the two times agree |
| `not clear (1.07x faster)` | The change is too small or too uneven, or there are too few runs |
| `not clear` | The ratio is left out, because it would say faster beside a higher time, or slower beside a lower one. That goes by the unrounded times |
| `not clear (timed differently)` | The compared runs didn't all have the same `--time` |
| `too short to tell` | A time is so close to the timer's own overhead that it means nothing |
| `new` | The earlier report doesn't have this case |

A ratio comes from pairs of runs, one of each build, and isn't one time divided by the other. So it
needn't match the two times.

Keep `--time` the same, since it can shift the times. Each run is saved with its own, in nanoseconds, as
`"time_ns":500000000`. A report's runs may also have none. A case is only judged if all of its compared
runs, in both reports, have the same `time_ns`, or all have none. A build that doesn't save `time_ns`
can't open a report that has it.

There are three mistakes that `compare` can't notice:
- One report holds runs of two builds, which can hide a change.
- The runs weren't made in turn, or were made on different machines or under different loads.
- Runs that have no `time_ns` were timed differently from each other, or hold times for single dates
  under the batches' names.

## Converting your dates
`convert` reads a date or a count from each line of standard input, and prints both.

    $ printf '2024-02-29\n-1\n' | out/datebench convert
    2024-02-29 19782
    1969-12-31 -1

A date is an optional sign, a year of four or more digits, and a two-digit month and day, as in
`-0044-03-15`. A count is an optional sign and up to 20 digits. A date needs its hyphens, so `20240229`
is read as a count, which is a day in the year 57385.

Blank lines, spaces and tabs around a line, Windows line ends, and one byte-order mark at the very start
of the input are ignored. `convert` stops at an unreadable line, a date that doesn't exist, or a year
beyond the limits, and gives the line's number.

If your code counts from another date, give that to `convert` or `verify`, as in
`--day-zero 1900-01-01`.

## Verifying your own code
`verify` reads one answer from each line: a date and a count, with spaces or tabs, one comma, or both
between them. They can come in any order, and each is judged. If you give a first and a last year,
every date in them needs an answer too.

These answers come from code that takes 1900 for a leap year:

    $ printf '1900-02-28 -25509\n1900-02-29 -25508\n1900-03-01 -25507\n1900-03-02 -25506\n' | out/datebench verify
    1900-02-29: no such date
    1900-03-01 to 1900-03-02: 1 too high
    Answers: 4. Wrong: 3.

To try whole years, ask `convert` for the counts of the first and last dates, and list all the counts and
dates between them. Here the two lists are verified as they are, so every answer is right.

    $ printf '1900-01-01\n2099-12-31\n' | out/datebench convert
    1900-01-01 -25567
    2099-12-31 47481
    $ seq -25567 47481 > counts
    $ out/datebench convert < counts | cut -d ' ' -f 1 > dates
    $ paste dates counts | out/datebench verify 1900 2099
    Answers: 73,049. Wrong: 0. Missing dates: 0.

Then put your own code's output in place of either list. If `my_to_days` converts a date on each line,
run `./my_to_days < dates | paste dates - | out/datebench verify 1900 2099`. For the other direction, run
`./my_to_date < counts | paste - counts | out/datebench verify 1900 2099`.

| Finding | What it means |
|-|-|
| `1900-03-01 to 1900-12-31: 1 too high`, or `too low` | Each of these dates came with a count that's off by that much. If your code gave the date, "too high" means that the date is too early |
| `1900-02-29: no such date` | An answer has a date that doesn't exist |
| `2000-03-01 to 2000-03-31: missing` | These dates are in the given years, and had no answer at all |

The error is exact even for an answer that wrapped around in 64 bits, so `1969-12-31 18446744073709551615`
is `18,446,744,073,709,551,616 too high`.

`verify` prints the first 20 findings by date, and counts the rest. It refuses an unreadable line, a year
beyond the limits or an input with no answers, and then prints nothing on standard output.

Ten million lines take `convert` under 2 seconds and `verify` about 1, in any years. Both stay under
3 MB, as long as `verify`'s answers are right and in date order, and leave no gaps. It has to remember
each gap in the given years and each stretch of wrong answers, and in any other order it may remember
every answer. Ten million right answers take it 160 MB if they come backward and years are given. Ten
million shuffled wrong ones take some 3 seconds and 800 MB.

## Counting as a spreadsheet does
With `--spreadsheet`, every count that `convert` or `verify` reads or prints is Excel's day number.

    $ printf '2024-02-29\n25569\n' | out/datebench convert --spreadsheet
    2024-02-29 45351
    1970-01-01 25569

**It covers 1900-03-01 to 9999-12-31, which are 61 to 2958465.** January and February 1900 are left
out. Excel gives 60 to 1900-02-29, a date that never was, and spreadsheets disagree about the days
before it. A workbook that uses the 1904 date system needs `--day-zero 1904-01-01` instead.

- `convert` stops at a date or a count that isn't covered, and gives the line's number. It still prints
  the earlier lines' results.
- `verify` stops at a date that isn't covered, and gives the line's number. Beside a covered date, a
  count such as 0 is just a wrong answer.
- `verify FIRST LAST` is refused unless both years are from 1901 to 9999.
- Both commands refuse `--day-zero` together with `--spreadsheet`.

## Exit codes
| Code | What it means |
|-|-|
| 0 | The command did its job, or printed help. `compare` exits with 0 even if the later build is slower |
| 1 | A method gave a wrong answer in `check` or `run`, or `verify` has findings |
| 2 | The command line is wrong, the input can't be read or is refused, or a report can't be read or saved |
| 101 | The output couldn't be written, as on a full disk, or a bug in datebench stopped it. A command that loses its output and also fails in another way may give 1 or 2 instead |
| 102 | Memory ran out |
| 141 | The output went to a pipe that was closed early, as by `head` |

## What's proved
**The methods.** These hold for all three methods, and every date in the years -2,147,483,648 to
2,147,483,647. [src/rules.stet](src/rules.stet) states the first four.
- A date comes back from its day count, and a day count comes back from its date.
- February has 29 days exactly when the year is divisible by 4 and not by 100, or by 400. The other
  months have their usual lengths.
- The tables and eras methods give the same answers as the walk, in both directions.
- 1970-01-01 is day 0, and the day after any date has the next count.
- A conversion always finishes, and never overflows or crashes.

Each method's batches give those same answers too, for every date and count that can be packed, in
any order. They also finish and never crash.

The rules below start from the command line and the lines of input as the tool has read them. Most say
what can't pass, and not that everything good does.

**Checking and timing.** The first two rules hold even for a wrong method, as long as it always gives the
same answer to the same question.
- The check passes only if each method gave the right answer for every date in the years that you gave,
  in both directions. It counts those dates rightly too.
- A method is only timed on dates for which the same call gave the right answers, in both directions, in
  batches and one at a time.
- A wrong answer that either check finds makes the tool exit with 1, and nothing is timed or saved until
  both have passed. Nothing else gives exit 1, except `verify`'s findings. Exit 0 means that the command
  ran to its end, or printed help.
- A method's name runs that method and no other, when it's checked and when it's timed. A time in batches
  comes from the batch code, and the other kind comes from one call for each date. Either way, the timed
  walk is given 1970 as its start.
- A `--time` under 1ms never reaches the timing library, which is extra/timing.
- A winner is named exactly when it has a lower time than both of the others, and the timing library
  calls it faster than both.

**Saving and comparing.**
- Saving changes only the file that you named, and only if that's missing or is a report. What's written
  is every run that was read from it, and then the new one, with the `--time` that it was given.
- Once the runs to compare have been chosen, a later build is judged faster exactly when their `time_ns`
  are all the same, its time is lower and the timing library calls it faster. The same goes for slower.
  A ratio that isn't clear never goes against the times either.

**Converting and verifying.**
- `verify` exits with 0 only if each line was read as a real date with its right count, and every date in
  the given years was among them. The right count follows your `--day-zero` or `--spreadsheet`. If no
  years are given, it never exits with 1 for right answers.
- An answer is read exactly when it's a readable date and a readable count, with spaces or tabs, one
  comma, or both between them. Which of those separates them makes no difference.
- A count's digits are never read as some other number, and the error that's recorded for a wrong answer
  is exact.
- `convert` only prints lines that `verify` reads as right answers, with the same day zero or
  `--spreadsheet`. Each result has the date or count that was read.
- With `--spreadsheet`, `convert` only prints covered dates with Excel's numbers, and `verify` only exits
  with 0 for those. Excel's number is [defined](src/numbering.stet) by counting from 1 for 1900-01-01,
  with its false leap day. The covered dates are exactly those numbered 61 to 2958465, and each of those
  numbers converts to its date.

## What's only tested
**Every command.**
- The command line is read as you meant it, and its `--time`, `--only` and `--save` are passed on.
- Good commands, good lines and right answers are accepted, and bad commands and lines get exit 2.
- Everything that's printed has the right wording and layout, and the numbers that were worked out.
- The code around the methods doesn't crash. Its indexes and sums are checked as the tool runs.

**Checking and timing.**
- The check catches an answer that was never written, and reports the earliest wrong one.
- The right dates are timed, for as long as you asked. The time is divided to get that of one date, and
  is shown and saved under the right name and heading.
- The walk takes no short cut from its start. The test only sees that its time grows with the distance.
- A `--time` under 1ms is refused before the check, and 1ms itself is allowed.
- What the timing library calls faster is over 5% faster, and not by chance.

**Saving and comparing.**
- A save keeps the earlier runs with two runs at once, a kill or a power cut. Replacing the file safely is
  left to the standard library.
- A path with no folder to save in is refused before the check.
- `compare` takes the second report for the later one, chooses the right runs, and gathers their times and
  `time_ns`. It works out their best and spread, and keeps every ratio that doesn't go against the times.

**Converting and verifying.**
- The input is split into lines, and loses only spare blanks, leading zeros and a byte-order mark.
- What's left is taken as the date or count that you meant, and every count of up to 20 digits is read.
- `convert` prints each result once, and in order.
- `verify` refuses an input with no answers. Its findings and totals match those of
  [a slow model](src/commands/verify_model.tests).
- `--spreadsheet` accepts each covered date, as [a script](test/spreadsheet.sh) shows by trying them all.
  It refuses years outside 1901 to 9999.
- `convert` and `verify` get through ten million lines. Their speed and memory were measured by hand.

## Working on it
`stet prove` checks the proofs, and `stet test --scripts` runs the tests. [NOTES.md](NOTES.md) has the
rules that must always hold, and the finer ones that aren't given here.

| Job | Modules in src/ |
|-|-|
| The command | `main` runs each command and picks the exit code. `command_line` has the options |
| The calendar | `calendar` says which dates exist. `counting` and `march_counting` are formulas for proofs, and `rules` proves SPEC.md's rules |
| The methods | `methods` chooses among `walk`, `tables` and `eras`, and their `_batch` forms. They build on `strides`, `march`, `packed` and `lanes` |
| Checking | `check` checks the given years, with `quiz`, and `sample_check` checks the timed dates. Both call the methods through `asking` |
| Timing | `samples` picks the dates, with `tally`. `bench` times them, `results` names the winners, and `reports` saves the run |
| Comparing | `comparison` pairs the runs and judges them. It shares `figures` with `results`, to write times |
| Converting and verifying | `convert` and `verify` read lines with `input` and `notation`, and count days by `numbering` and `spreadsheet`. `verify` gathers `mistakes` and `coverage`, as `spans`, into `findings` |

A module's tests are beside it, in a .tests file. Each command's tests are in src/commands/, and those
that span commands are in src/main.tests. The scripts in test/ try the built tool.

The scripts in slow/ are run by hand, with the built tool's path in `PROGRAM`.
`slow/all_batches.sh` runs the built tool's check on every year that can be packed.
`slow/one_at_a_time.sh` reads its machine code, to check that the compiler hasn't put the single dates
side by side in vectors. Run it after changing those loops, the methods or the compiler.
