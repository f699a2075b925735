# datebench

Converts proleptic Gregorian dates to day counts and back in three ways, checks them against each
other, and times them. It also converts your dates, and verifies your own code's answers. Day 0 is
1970-01-01. Year 0 is 1 BC, and year -1 is 2 BC.

| Method | How it works | In batches |
|-|-|-|
| [walk](src/walk.stet) | Walks from 1970, year by year and then month by month. On a long walk it puts [256 years at a time](src/strides.stet) to the leap rule, and skips none | [walk_batch](src/walk_batch.stet) |
| [tables](src/tables.stet) | Looks up where the year starts in its 400-year era, and where the month starts | [tables_batch](src/tables_batch.stet) |
| [eras](src/eras.stet) | Branch-light arithmetic on 400-year eras, after Neri and Schneider | [eras_batch](src/eras_batch.stet) |

In the years -4,000,000 to 4,000,000, a date or a count is [packed](src/packed.stet) into 32 bits,
and each method converts 64 at a time with vector instructions. Further out, dates are converted one
at a time. Each method is timed both ways, on the same dates, since they rank differently.

## Running it
Build it with `stet release -o out/datebench`.

    out/datebench check -100000 100000
    out/datebench run -400 2400 --save old.json

`check` converts every date from the first year through the last with each method, in both
directions. On four cores with AVX-512 it gets through about 1.2 billion dates, or 3.4 million years, a
second. It's some 2.5 times slower with only AVX2, and 14 times slower for years that can't be packed.

`run` does that too, and checks each method on the very dates that it will time. Then it spends some
18 seconds timing the methods over three fixed ranges, and adds the times to the report that you name.
Its folder has to exist.

    Time per date, in batches:
    range   years                conversion           walk  spread    tables  spread      eras  spread  winner
    small   1970 to 2069         date to days      1.32 ns   49.1%  0.344 ns   27.3%  0.296 ns   19.3%  eras
    small   1970 to 2069         days to date      2.78 ns   26.9%  0.432 ns   23.3%  0.428 ns   28.4%  unclear
    medium  -9999 to 9999        date to days     67.75 ns   30.6%  0.334 ns   27.6%  0.301 ns   25.4%  eras
    medium  -9999 to 9999        days to date     74.53 ns   29.2%  0.429 ns   29.8%  0.434 ns   27.0%  unclear
    wide    -1000000 to 1000000  date to days  4,550.17 ns   18.3%  0.335 ns   24.5%  0.299 ns   27.9%  eras
    wide    -1000000 to 1000000  days to date  4,536.65 ns   16.7%  0.432 ns   26.0%  0.430 ns   26.6%  unclear

    Time per date, one at a time:
    range   years                conversion           walk  spread   tables  spread     eras  spread  winner
    small   1970 to 2069         date to days     31.94 ns   27.1%  2.89 ns   29.2%  3.09 ns   32.9%  tables
    small   1970 to 2069         days to date     51.07 ns   21.2%  4.49 ns   23.5%  3.86 ns   38.9%  eras
    medium  -9999 to 9999        date to days     87.52 ns   21.9%  2.93 ns   36.0%  3.06 ns   30.9%  tables
    medium  -9999 to 9999        days to date    109.58 ns   18.1%  4.54 ns   31.2%  3.84 ns   30.7%  eras
    wide    -1000000 to 1000000  date to days  4,660.05 ns   20.3%  3.01 ns   36.9%  3.11 ns   38.4%  unclear
    wide    -1000000 to 1000000  days to date  4,699.05 ns   24.2%  4.62 ns   33.8%  3.89 ns   38.2%  eras

In both tables, the methods are timed on the same 16,384 dates from each range. The one exception is the
walk in the wide range, which is so slow that it gets just 64, so those times are less like for like.

A time is the median of many rounds, for one date. The spread is their interquartile range, as a
share of the median, and is wide here because the machine's speed varied. A winner has to be over 5%
faster than each other method, in too many rounds for it to be chance, and has to have the lowest
time. It depends on the processor: without AVX-512, eras wins both ways in batches. In both tables,
`--only small` times just one range, and `--time 50ms` shortens each measurement from 500ms. A `--time`
under 1ms is refused. A short time or a shared core can still name a winner that a full run doesn't.

To compare two builds, keep a report for each. Run them in turn at least six times each, since with
fewer runs no change is called clear. If one report has more runs, only its latest are used, so you
can keep adding to a baseline.

    out/datebench run -400 2400 --save new.json
    out/datebench compare old.json new.json

In a comparison, "best" is the lowest of the compared runs' times, and "spread" is their interquartile
range over their median. A case that's timed one at a time has `, one at a time` after its name.

A ratio such as `1.25x faster` comes from pairs of runs, one of each build, and isn't one time divided by
the other. So it needn't match the two times, which are medians. If it would say faster beside a higher
time, or slower beside a lower one, going by the unrounded times, it's left out, and the row ends as in
`not clear, was 105.05 ns`.

Keep `--time` the same, since it can shift the times. Each run is saved with its own, in nanoseconds, as
`"time_ns":500000000`. Older runs still open, and have none. A case is only judged if all of its compared
runs, in both reports, have the same `time_ns`, or all have none. Otherwise its row ends as in
`not clear (timed differently), was 95.47 ns`. Builds from before `time_ns` can't open a report that has it.

`compare` still doesn't notice:
- Two builds in one report, which can hide a change.
- Runs that weren't made in turn, or were made on different machines or under different loads.
- Older runs that were timed differently from each other. Those from before the tuning that brought in
  batches even hold times for single dates, under the batches' names, and count as times in batches.

These commands exit with 1 if a method gave a wrong answer, and with 2 for a wrong command line or a
report that can't be read or saved.

## Converting your dates
`convert` reads a date or a count from each line of standard input, and prints both.

    $ printf '2024-02-29\n-1\n' | out/datebench convert
    2024-02-29 19782
    1969-12-31 -1

A date is an optional sign, a year of four or more digits, and a two-digit month and day, as in
`-0044-03-15`. A count is an optional sign and up to 20 digits. Blank lines, spaces and tabs around a
line, Windows line ends, and one byte-order mark at the very start of the input are ignored. An
unreadable line, a date that doesn't exist, or a year outside -2,147,483,648 to 2,147,483,647 stops it
with exit 2 and the line's number.

If your code counts from another date, give that to `convert` or `verify`, as in
`--day-zero 1900-01-01`.

## Verifying your own code
`verify` reads one answer from each line: a date and a count, with spaces or tabs, one comma, or both
between them. They can come in any order, and each is judged. If you give a first and a last year,
every date in them needs an answer too.

Say that `my_to_days` and `my_to_date` each convert one line at a time. Ask `convert` for the counts of
the first and last dates, list all the counts and dates between them, and try both directions:

    $ printf '1900-01-01\n2099-12-31\n' | out/datebench convert
    1900-01-01 -25567
    2099-12-31 47481
    $ seq -25567 47481 > counts
    $ out/datebench convert < counts | cut -d ' ' -f 1 > dates

    $ ./my_to_days < dates | paste dates - | out/datebench verify 1900 2099
    1900-01-01 to 1900-02-28: 1 too low
    Answers: 73,049. Wrong: 59. Missing dates: 0.

    $ ./my_to_date < counts | paste - counts | out/datebench verify 1900 2099
    Answers: 73,049. Wrong: 0. Missing dates: 0.

| Finding | What it means |
|-|-|
| `1900-03-01 to 1900-12-31: 1 too high`, or `too low` | Each of these dates came with a count that's off by that much. If your code gave the date, "too high" means that the date is too early |
| `1900-02-29: no such date` | An answer has a date that doesn't exist |
| `2000-03-01 to 2000-03-31: missing` | These dates are in the given years, and had no answer at all |

The error is exact even for an answer that wrapped around in 64 bits, so `1969-12-31 18446744073709551615`
is `18,446,744,073,709,551,616 too high`.

It prints the first 20 findings by date, and counts the rest. It exits with 0 if there are none, and
else with 1. An unreadable line, a year beyond the limits or an input with no answers gives exit 2, and
nothing on standard output.

Ten million lines take `convert` under 2 seconds and `verify` about 1, in any years. Both stay under
3 MB, as long as `verify`'s answers are right and in date order, and leave no gaps. It has to remember
each gap in the given years and each stretch of wrong answers, and in any other order it may remember
every answer. Ten million right answers take it 160 MB if they come backward and years are given. Ten
million shuffled wrong ones take some 3 seconds and 800 MB.

## Counting as a spreadsheet does
With `--spreadsheet`, every count that `convert` or `verify` reads or prints is Excel's day number.

    $ printf '2024-02-29\n25569\n' | out/datebench convert --spreadsheet
    2024-02-29 45351
    1970-01-01 25569

**It covers 1900-03-01 to 9999-12-31, which are 61 to 2958465.** January and February 1900 are left
out. Excel gives 60 to 1900-02-29, a date that never was, and spreadsheets disagree about the days
before it. A workbook that uses the 1904 date system needs `--day-zero 1904-01-01` instead.

- `convert` stops at a date or a count that isn't covered, with exit 2 and the line's number. It still
  prints the earlier lines' results.
- `verify` stops at a date that isn't covered, with exit 2 and the line's number. Beside a covered
  date, a count such as 0 is just a wrong answer.
- `verify FIRST LAST` exits with 2 unless both years are from 1901 to 9999.
- Giving `--day-zero` too exits with 2.

## What's proved
These hold for all three methods, and every date in the years -2,147,483,648 to 2,147,483,647.
[src/rules.stet](src/rules.stet) states the first four.
- A date comes back from its day count, and a day count comes back from its date.
- February has 29 days exactly when the year is divisible by 4 and not by 100, or by 400. The other
  months have their usual lengths.
- The tables and eras methods give the same answers as the walk, in both directions.
- 1970-01-01 is day 0, and the day after any date has the next count.
- A conversion always finishes, and never overflows or crashes.

Each method's batches give those same answers too, for every date and count that can be packed, in
any order. They also finish and never crash.

The rules below are proved of the tool around the methods. Three jobs that they rely on are only tested:
- Reading the command line, and passing on its `--time`, `--only` and `--save`.
- Reading the input: splitting it into lines, dropping spare blanks, leading zeros and a byte-order
  mark, and taking what's left as the date or count that you meant. The proofs start from what was read.
- Accepting good commands, good lines and right answers. The proofs are mostly about what can't pass.

**Checking and timing.** The next two rules hold even for a wrong method, as long as it always gives the
same answer to the same question.
- **The check** passes only if each method gave the right answer for every date in the years that you
  gave, in both directions. It counts those dates rightly too. Printing that count is only tested.
- **What's timed** has been checked. A method is only timed on dates for which the same call gave
  the right answers, in both directions, in batches and one at a time. That this catches an answer
  which was never written is only tested.
- **A wrong answer** that either check finds makes the tool exit with 1, and nothing is timed or saved
  until both have passed. Nothing else gives exit 1, except `verify`'s findings. Exit 0 means that the
  command ran to its end, or printed help. Which wrong answer is reported is only tested.
- **A method's name** runs that method and no other, when it's checked and when it's timed. A time in
  batches comes from the batch code, and the other kind comes from one call for each date.
  These aren't proved: which dates are timed and for how long, that the walk really sets out from 1970,
  dividing to get the time for one date, and showing and saving it under the right name and heading.
- **A `--time` under 1ms** never reaches the timing library. That it's refused before the check, and that
  1ms is allowed, are only tested.
- **A winner** is named exactly when it has a lower time than both of the others, and the timing
  library, extra/timing, calls it faster than both. That this means over 5% faster, and not by chance,
  is only tested.
- **A later build** is judged faster exactly when the compared runs' `time_ns` are all the same, its
  time is lower and extra/timing calls it faster, and likewise for slower. A ratio that isn't clear
  never goes against the times either. Which report is the later one, which runs are compared,
  gathering their `time_ns`, their best and spread, keeping every other ratio, and printing the verdict
  and its ratio are only tested.
- **Saving** changes only the file that you named, and only if that's missing or is a report. What's
  written is every run that was read from it, and then the new one, with the `--time` that it was
  given. Replacing the file safely is left to the standard library, and is only tested here.

**Converting and verifying.**
- **`verify`** exits with 0 only if each line was read as a real date with its right count, and every
  date in the given years was among them. The right count follows your `--day-zero` or `--spreadsheet`.
  If no years are given, it never exits with 1 for right answers. Refusing an input with no answers is
  only tested.
- **A wrong answer's error** is exact when it's worked out, and a count's digits are never read as some
  other number. That every count of up to 20 digits can be read is only tested. So are the findings and
  totals that are made of those errors, which are compared with [a slow model's](src/verify_model.tests).
- **`convert`** only prints lines that `verify` reads as right answers, with the same day zero or
  `--spreadsheet`. Each result has the date or count that was read. That each is printed once, and in
  order, is only tested.
- **With `--spreadsheet`,** `convert` only prints covered dates with Excel's numbers, and `verify` only
  exits with 0 for those. Excel's number is [defined](src/numbering.stet) by counting from 1 for
  1900-01-01, with its false leap day. The covered dates are exactly those numbered 61 to 2958465, and
  each of those numbers converts to its date. That each covered date is accepted is only tested, by
  [a script](test/spreadsheet.sh) that tries them all. Refusing years outside 1901 to 9999 is only
  tested too.
- **Allowing blanks beside a comma** doesn't change how an answer without them is read.

## What's only tested
Besides what's named above:
- That a save keeps the earlier runs with two runs at once, a kill or a power cut.
- That a path with no folder to save in is refused before the check.
- That the walk's time grows with the distance from 1970.
- The exit code 2, and the wording and layout of all that's printed.
- That the check, the timing, `convert`, `verify` and the printing don't crash. Their indexes and sums
  are checked as the tool runs, and one that failed would stop it with 101.
- That `convert` and `verify` get through ten million lines. Their speed and memory were measured by hand.

`slow/all_batches.sh` runs the built tool's check on every year that can be packed.
`slow/one_at_a_time.sh` reads its machine code, to check that the compiler hasn't put the single dates
side by side in vectors. Run it after changing those loops, the methods or the compiler.
