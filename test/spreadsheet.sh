#!/bin/sh
# Puts every date that --spreadsheet covers through the built program, $PROGRAM. The right numbers
# come from counting off the days as Excel does, which takes 1900 for a leap year.
set -eu

awk 'BEGIN {
  split("31 28 31 30 31 30 31 31 30 31 30 31", lengths)
  for (year = 1900; year <= 9999; year++) {
    lengths[2] = 28 + (year == 1900 || year % 400 == 0 || (year % 4 == 0 && year % 100 != 0))
    for (month = 1; month <= 12; month++)
      for (day = 1; day <= lengths[month]; day++)
        printf "%d-%02d-%02d %d\n", year, month, day, ++number
  }
}' > excel
[ "$(tail -n 1 excel)" = "9999-12-31 2958465" ]
tail -n +61 excel > covered

for column in 1 2; do
  cut -d ' ' -f $column covered | "$PROGRAM" convert --spreadsheet | cmp - covered

  # Excel's first 60 days are refused.
  for line in $(head -n 60 excel | cut -d ' ' -f $column); do
    [ "$(echo "$line" | "$PROGRAM" convert --spreadsheet 2> err || echo "exit $?")" = "exit 2" ]
  done
done

# An export, whose byte-order mark comes through the pipe in two pieces.
{
  printf '\357'
  sleep 0.2
  printf '\273\277'
  awk '{ printf "%s, %s\r\n", $1, $2 }' covered
} | "$PROGRAM" verify 1901 9999 --spreadsheet > out
[ "$(cat out)" = "Answers: 2,958,405. Wrong: 0. Missing dates: 0." ]
