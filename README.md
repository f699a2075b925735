# datebench

Converts proleptic Gregorian dates to day counts and back in three ways, checks them against each
other, and times them. Day 0 is 1970-01-01. Year 0 is 1 BC, and year -1 is 2 BC.

| Method | How it works |
|-|-|
| [walk](src/walk.stet) | Walks from 1970, year by year and then month by month |
| [tables](src/tables.stet) | Looks up where the year starts in its 400-year era, and the month in its year |
| [eras](src/eras.stet) | Branch-light arithmetic on 400-year eras, after Neri and Schneider |

## Running it
Build it with `stet release -o out/datebench`.

    out/datebench check -100000 100000
    out/datebench run -400 2400 --save old.json

`check` converts every date from the first year through the last with each method, in both
directions. On four cores it gets through about 50 million dates, or 140,000 years, a second.

`run` does that too. Then it spends some 12 seconds timing the methods over three fixed ranges, and
adds the times to the report that you name.

    range   years                conversion             walk  spread   tables  spread     eras  spread  winner
    small   1970 to 2069         date to days      105.81 ns   46.0%  3.70 ns   49.0%  3.54 ns   60.2%  unclear
    small   1970 to 2069         days to date      135.66 ns   48.0%  5.64 ns   57.0%  4.99 ns   37.6%  eras
    medium  -9999 to 9999        date to days    9,416.64 ns   36.0%  3.35 ns   53.2%  3.25 ns   62.7%  unclear
    medium  -9999 to 9999        days to date    8,549.77 ns   56.6%  4.99 ns   55.4%  4.78 ns   42.1%  eras
    wide    -1000000 to 1000000  date to days  703,693.52 ns   19.9%  3.40 ns   54.1%  3.55 ns   58.1%  unclear
    wide    -1000000 to 1000000  days to date  887,607.79 ns   30.9%  5.44 ns   54.8%  5.06 ns   39.3%  eras

A time is the median of many rounds, for one date. The spread is their interquartile range, as a
share of the median, and is wide here because the machine was busy. A winner has to be over 5% faster
than each other method, in too many rounds for it to be chance. `--only small` times just one range,
and `--time 50ms` shortens each measurement.

To compare two builds, keep a report for each. Run them in turn at least six times each, since with
fewer runs no change is called clear.

    out/datebench run -400 2400 --save new.json
    out/datebench compare old.json new.json

It exits with 1 if a method gave a wrong answer, and with 2 for a wrong command line or a report that
can't be read or saved.

## What's proved
These hold for all three methods, and every date in the years -2,147,483,648 to 2,147,483,647.
[src/rules.stet](src/rules.stet) states the first four.
- A date comes back from its day count, and a day count comes back from its date.
- February has 29 days exactly when the year is divisible by 4 and not by 100, or by 400. The other
  months have their usual lengths.
- The tables and eras methods give the same answers as the walk, in both directions.
- 1970-01-01 is day 0, and the day after any date has the next count.
- A conversion always finishes, and never overflows or crashes.

## What's only tested
- That `check` visits every date, and catches a wrong answer from any method.
- The timing, the choice of a winner, the comparison and all that's printed.
- That saving keeps the earlier runs, even with two runs at once, a kill or a power cut, and leaves
  alone a file that isn't a report.
