#!/bin/sh
# Puts ten million lines through the built program, $PROGRAM, in the last years that there are. A
# conversion that walked there, or a search of the missing years, would never finish.
set -eu

expect_output() {
  [ "$(cat out)" = "$1" ] || { echo "expected '$1', but got: $(cat out)"; exit 1; }
}

# If the first date that there is counts as 0, this is the last one's count.
zero=-2147483648-01-01
last=1568704592609
counts() { seq $((last - 9999999)) $last; }

counts | "$PROGRAM" convert --day-zero $zero > answers
tail -n 1 answers > out
expect_output "2147483647-12-31 $last"

cut -d ' ' -f 1 answers | "$PROGRAM" convert --day-zero $zero | cmp - answers

"$PROGRAM" verify 2147456269 2147483647 --day-zero $zero < answers > out
expect_output 'Answers: 10,000,000. Wrong: 0. Missing dates: 0.'

# Now they come backward, each is off by one, and all the years before them are missing.
tac answers | {
  "$PROGRAM" verify -2147483648 2147483647 --day-zero -2147483648-01-02 || echo "exit $?"
} > out
expect_output '-2147483648-01-01 to 2147456268-12-05: missing
2147456268-12-06 to 2147483647-12-31: 1 too high
Answers: 10,000,000. Wrong: 10,000,000. Missing dates: 1,568,694,592,610.
exit 1'

# Now each count has 20 digits.
sed 's/ / 1844675/' answers | { "$PROGRAM" verify --day-zero $zero || echo "exit $?"; } > out
expect_output '2147456268-12-06 to 2147483647-12-31: 18,446,750,000,000,000,000 too high
Answers: 10,000,000. Wrong: 10,000,000.
exit 1'

# A line that never ends is refused, and isn't read until memory runs out.
{ timeout 20 "$PROGRAM" convert < /dev/zero 2>&1 || echo "exit $?"; } > out
expect_output "datebench: line 1: it can't be read
exit 2"
