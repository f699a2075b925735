# Notes

## Rules that must always hold
1. A date that's turned into a day count and back is the same date, in negative years too.
2. February has 29 days exactly when the year is divisible by 4 and not by 100, or by 400.
3. The three methods give the same day count for every date.
4. The day after a date has the next day count.
5. The check passes only if every date in the range was converted, and every answer was right. No time
   is printed or saved for a conversion that gave a wrong answer on the dates that are timed.
6. Nothing goes under the wrong name. A method is never checked or timed as another. A time in batches
   is never shown, saved or compared as a time for one date at a time, nor the other way round.
7. No method is called the winner unless it clearly beat both of the others.
8. Saving a run never loses a run that was saved before, or overwrites some other file.
9. No row of a comparison says faster beside a slower time, or slower beside a faster one.
10. No change is called clear between runs that were saved with different `--time`s, or between a run
    that was saved with one and a run that wasn't.
11. `convert` and `verify` agree on each date's right count, which is measured from day zero, or with
    `--spreadsheet` is the spreadsheet's number. `convert` prints no other count, and `verify` accepts
    whatever it prints. Any other count of up to 20 digits, beside a real date that's covered, is a
    finding with its exact error. `verify` exits with 0 only if every answer was right, and every date
    in the given years had one.

## Other rules
**Checking**
- The walk adds 365 days for each year that it passes, and each leap day that it finds. It never jumps
  by eras, even on its way to the first or the last year.
- While checking the given years, the walk sets out from the start of each date's year, which it
  reached by walking. While it's timed, it sets out from 1970 for every date. A batch starts from the
  March 1 before that.
- The timed dates are checked too, but they aren't in the count that `run` prints.
- After a wrong answer, nothing goes to standard output. The one that's reported is the earliest in the
  given years, or if they passed, the earliest of the timed dates.

**Timing, saving and comparing**
- A range's timed dates are the same in every run, spread evenly and shuffled.
- One at a time, each date or count is converted alone, unpacked, and shares no work with another.
- A time doesn't include packing the dates, or making room for the answers.
- A time under 1 ns is printed with three decimals, and any other with two.
- Both kinds of time are saved as one run.
- Whatever is in the way of `--save` and isn't a report is refused before the check starts, even an
  empty file, a pipe or a link to nothing. So is a path that ends in `/`, or whose folder is missing
  or is really a file. If the save fails all the same, the times are still printed.
- `compare` pairs the runs for each case separately, from the end of each report, as if they'd been
  made in turn. A run that's left over has no effect on that case's row.

**Converting and verifying**
- A line of input may be of any length, and a year may have any number of leading zeros. A count's
  leading zeros are among its 20 digits.
- A byte-order mark that isn't at the very start of the input makes its line unreadable, even if only
  blanks or blank lines come before it.
- `convert` prints nothing for an empty input, and succeeds, though `verify` refuses one.
- In `verify`, a count that's beyond every year is just a wrong answer. A date that doesn't exist
  counts as an answer, but not as one for any real date. If its year is beyond the limits, it stops
  the command.
- With `--spreadsheet`, a date that doesn't exist stops `verify` if it's written with a month before
  1900-03 or a year after 9999, as Excel's 1900-02-29 is. Any other, even 9999-13-01, is a finding.
- A date with a wrong answer isn't missing. One with several different wrong answers is in a stretch
  for each.
