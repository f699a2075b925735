# datebench

Converts proleptic Gregorian dates to day counts and back in three ways, checks them against each
other, and times them. Day 0 is 1970-01-01. Year 0 is 1 BC, and year -1 is 2 BC.

| Method | How it works | In batches |
|-|-|-|
| [walk](src/walk.stet) | Walks from 1970, year by year and then month by month. On a long walk it puts [256 years at a time](src/strides.stet) to the leap rule, and skips none | [walk_batch](src/walk_batch.stet) |
| [tables](src/tables.stet) | Looks up where the year starts in its 400-year era, and where the month starts | [tables_batch](src/tables_batch.stet) |
| [eras](src/eras.stet) | Branch-light arithmetic on 400-year eras, after Neri and Schneider | [eras_batch](src/eras_batch.stet) |

In the years -4,000,000 to 4,000,000, a date or a count is [packed](src/packed.stet) into 32 bits,
and each method converts 64 at a time with vector instructions. That's what is timed, so the times
are for converting dates in bulk. Further out, dates are converted one at a time.

## Running it
Build it with `stet release -o out/datebench`.

    out/datebench check -100000 100000
    out/datebench run -400 2400 --save old.json

`check` converts every date from the first year through the last with each method, in both
directions. On four cores with AVX-512 it gets through about 4 billion dates, or 11 million years, a
second. It's some 4 times slower with only AVX2, and 20 times slower for years that can't be packed.

`run` does that too. Then it spends some 9 seconds timing the methods over three fixed ranges, and
adds the times to the report that you name. Its folder has to exist.

    range   years                conversion           walk  spread   tables  spread     eras  spread  winner
    small   1970 to 2069         date to days      0.79 ns    1.8%  0.11 ns    1.9%  0.10 ns    2.2%  eras
    small   1970 to 2069         days to date      1.28 ns    1.9%  0.14 ns    1.9%  0.15 ns    2.1%  tables
    medium  -9999 to 9999        date to days     22.82 ns    1.8%  0.11 ns    1.8%  0.10 ns    2.0%  eras
    medium  -9999 to 9999        days to date     24.82 ns    1.8%  0.14 ns    2.0%  0.15 ns    2.1%  tables
    wide    -1000000 to 1000000  date to days  1,566.16 ns    1.8%  0.11 ns    1.9%  0.10 ns    1.9%  eras
    wide    -1000000 to 1000000  days to date  1,569.03 ns    1.8%  0.14 ns    1.6%  0.15 ns    2.1%  tables

A time is the median of many rounds, for one date. The spread is their interquartile range, as a
share of the median. A winner has to be over 5% faster than each other method, in too many rounds
for it to be chance, and has to have the lowest time. It depends on the processor: without AVX-512,
eras wins both ways. `--only small` times just one range, and `--time 50ms` shortens each measurement.

To compare two builds, keep a report for each. Run them in turn at least six times each, since with
fewer runs no change is called clear. If one report has more runs, only its latest are used, so you
can keep adding to a baseline.

    out/datebench run -400 2400 --save new.json
    out/datebench compare old.json new.json

It exits with 1 if a method gave a wrong answer, and with 2 for a wrong command line or a report that
can't be read or saved.

## What's proved
These hold for all three methods, and every date in the years -2,147,483,648 to 2,147,483,647.
[src/rules.stet](src/rules.stet) states the first four.
- A date comes back from its day count, and a day count comes back from its date.
- February has 29 days exactly when the year is divisible by 4 and not by 100, or by 400. The other
  months have their usual lengths.
- The tables and eras methods give the same answers as the walk, in both directions.
- 1970-01-01 is day 0, and the day after any date has the next count.
- A conversion always finishes, and never overflows or crashes.

Each method's batches give those same answers too, for every date and count that can be packed, in
any order. They also finish and never crash.

These are proved of the tool around them. Each says where its proof stops.
- **The check** passes only if each method was asked about every date in the years that you gave, in
  both directions, and wrote the right answer. It counts those dates rightly too. This doesn't rely
  on the methods' being right: it holds whatever they answer, as long as the same question gets the
  same answer. That right answers do pass, and that the count is the one printed, are only tested.
- **A wrong answer** that the check finds makes the tool exit with 1, and nothing else does. Nothing
  is timed or saved until the check has passed. It exits with 0 only if the command ran to its end,
  or it printed help. Which wrong answer is reported, and that a good command isn't refused, are only
  tested.
- **A method's name** runs that method's conversions, and not another's, when it's checked and when
  it's timed. The timed walk sets out from 1970. Which dates it's timed on, dividing to get the time
  for one date, and showing and saving that time under the right name are only tested.
- **A winner** is named just when it has a lower time than both of the others, and extra/timing calls
  it faster than both. That this means over 5% faster, and not by chance, is only tested.
- **A later build** is judged faster just when its time is lower and extra/timing calls it faster, and
  likewise for slower. Choosing the runs to compare, and printing the verdict, are only tested.
- **Saving** changes only the file that you named, and only if that's missing or is a report. What's
  written is every run that was read from it, and then the new one. Replacing the file safely is
  left to the standard library, and is only tested here.

## What's only tested
Besides what's named above:
- That a save keeps the earlier runs with two runs at once, a kill or a power cut.
- That the walk's time grows with the distance from 1970.
- Reading the command line, the exit code 2, and the wording and layout of all that's printed.
- That the check, the timing and the printing don't crash. Their indexes and sums are checked as the
  tool runs, and one that failed would stop it with 101.

`slow/all_batches.sh` runs the built tool's check on every year that can be packed.
