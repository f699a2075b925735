# Notes

## Open questions
- **How far may a range reach?** SPEC.md says "far before year zero", and a day count has to fit in
  some type. A year is a signed 32-bit number, from -2,147,483,648 to 2,147,483,647. The walk
  passes every year on the way to either end.
- **Do the timed ranges depend on the range that was given?** They don't. The given range is
  checked, and the three timed ranges are fixed, so that any two reports can be compared.
- **How literally does the walk have to go "year by year"?** It puts every year on its way to the
  leap rule, but may test many side by side in a vector. It adds 365 days a year and each leap day
  that it finds, and never jumps by eras.
- **What if a method wins most rounds, but has the higher median?** That can happen when the machine's
  speed changes during a run. The winner is then "unclear", so that it never disagrees with the times.
  For the same reason, `compare` calls such a change between two builds "not clear".
- **Which runs are compared, if one report has more?** Its latest, as many as the other has, for each
  range. They're paired as if they'd been made in turn. A report holds no dates, so nothing checks that.

## Rules that must always hold
1. A date that's turned into a day count and back is the same date, in negative years too.
2. February has 29 days exactly when the year is divisible by 4 and not by 100, or by 400.
3. The three methods give the same day count for every date.
4. The day after a date has the next day count.
5. The check passes only if every date in the range was converted, and every answer was right.
6. No method is called the winner unless it clearly beat both of the others.
7. Saving a run never loses a run that was saved before, or overwrites some other file.
8. A method is never checked or timed under another's name.
9. No row of a comparison says faster beside a slower time, or slower beside a faster one.
10. A time in batches is never shown, saved or compared as a time for one date at a time, nor the
    other way round.
11. No time is printed or saved for a conversion that gave a wrong answer on the dates that are timed.
12. `verify` exits with 0 only if every answer was right, and every date in the given years had one.
13. Whatever `convert` prints, `verify` accepts as right, with the same day zero or `--spreadsheet`.
14. With `--spreadsheet`, a count is only printed or accepted as right if it's the spreadsheet's number
    for that date.
15. Without `--spreadsheet`, input that was readable before a byte-order mark and blanks beside a comma
    were allowed still gets the same answer.
16. No change is called clear between runs that were saved with different `--time`s, or between an
    older run, which has none, and a new one.
17. In `verify`, a wrong count of up to 20 digits, beside a real date that's covered, is a finding with
    its exact error.

## Other rules
- While checking the given years, the walk sets out from the start of each date's year, which it
  reached by walking. While it's timed, it sets out from 1970 for every date. A batch starts from the
  March 1 before that.
- The given years are checked in batches, and one date at a time only beyond 4,000,000 either way.
- `run` then checks each method on the dates that it's about to time, by the code that it will time,
  in both directions, in batches and one at a time. Those dates aren't in the count that it prints.
- Each method is timed on the same dates in batches of 64 and one at a time. One at a time, each date
  or count is converted alone, unpacked, and shares no work with another.
- Both kinds of time are saved as one run. A name that ends in `, one at a time` is that kind, and any
  other is a time in batches, in older reports too.
- A time doesn't include packing the dates, or making room for the answers.
- After a wrong answer, nothing goes to standard output, and nothing is timed or saved. The one that's
  reported is the earliest in the given years, or if they passed, the earliest of the timed dates.
- A range's timed dates are the same in every run, spread evenly and shuffled.
- A time under 1 ns is printed with three decimals, and any other with two.
- A report's runs are taken to be from one build. Nothing checks that.
- Whatever is in the way of `--save` and isn't a report is refused before the check starts, even an
  empty file, a pipe or a link to nothing. So is a path that ends in `/`, or whose folder is missing
  or is really a file. No folder is made. If the save fails all the same, the times are still printed.
- `compare` exits with 0 even if the later build is slower.
- A line of input may be of any length, and a year may have any number of leading zeros. A count's
  leading zeros are among its 20 digits.
- One byte-order mark at the very start of the input is ignored. Any other makes its line unreadable,
  even if only blanks or blank lines come before it.
- `verify` refuses an input with no answers, though that's what `convert` prints for an empty one.
- In `verify`, a count that's beyond every year is just a wrong answer. A date that doesn't exist
  counts as an answer, but not as one for any real date. If its year is beyond the limits, it stops
  the command.
- With `--spreadsheet`, a date that doesn't exist stops `verify` if it's written with a month before
  1900-03 or a year after 9999, as Excel's 1900-02-29 is. Any other, even 9999-13-01, is a finding.
- A date with a wrong answer isn't missing. One with several different wrong answers is in a stretch
  for each.
