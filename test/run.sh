#!/bin/sh
# Tests the output and exit codes of the built program, $PROGRAM. It runs in an empty folder.
set -eu

# Runs a command, saves what it prints in the files out and err, and checks its exit code.
expect_exit() {
  expected_code=$1
  shift
  code=0
  "$@" > out 2> err || code=$?
  if [ "$code" != "$expected_code" ]; then
    echo "$*: expected exit code $expected_code, but got $code: $(cat err)"
    exit 1
  fi
}

expect_text() {
  grep -qF -- "$2" "$1" || { echo "expected '$2' in $1, but got: $(cat "$1")"; exit 1; }
}

# The first and last years that there are.
expect_exit 0 "$PROGRAM" check -2147483648 -2147483249
expect_text out 'Checked 146,097 dates'
expect_exit 0 "$PROGRAM" check 2147483248 2147483647
expect_text out 'Checked 146,097 dates'

expect_exit 0 "$PROGRAM" check -100000 99999
expect_text out 'Checked 73,048,500 dates'

# Batches give way to single dates in the middle of each of these. slow/ has all the years between.
expect_exit 0 "$PROGRAM" check -4000200 -3999801
expect_text out 'Checked 146,097 dates'
expect_exit 0 "$PROGRAM" check 3999800 4000199
expect_text out 'Checked 146,097 dates'

# Every range is timed in both directions and both modes, and the walk never wins.
expect_exit 0 "$PROGRAM" run -400 2400 --time 20ms --save old.json
[ "$(grep -cE ' ns .*% +(tables|eras|unclear)$' out)" = 12 ]
[ "$(grep -c ' 0\.000 ns' out)" = 0 ]
expect_text out 'Saved as run 1 in old.json'

# The walk passes every year, so it's far slower in the wide range, where it goes 100 times as far.
tr -d , < out | awk '
  $1 == "medium" { medium[$5] = $8 }
  $1 == "wide" && $8 > 10 * medium[$5] && medium[$5] > 0 { slower++ }
  END { exit slower != 4 }' || { echo "the walk took a short cut: $(cat out)"; exit 1; }

# A later run is compared with it, case by case.
expect_exit 0 "$PROGRAM" run 0 0 --time 20ms --only small --save new.json
expect_exit 0 "$PROGRAM" compare old.json new.json
[ "$(grep -c '^1970 to 2069, .*, was ' out)" = 12 ]

# Twelve cases of 300 ms take 3.6 seconds. A busy machine can only add to that.
started=$(date +%s%N)
expect_exit 0 "$PROGRAM" run 0 0 --only small --time 300ms --save a.json
took=$((($(date +%s%N) - started) / 1000000))
[ "$took" -ge 3300 ] || { echo "twelve cases of 300 ms took only $took ms"; exit 1; }

# Reading a pipe to see whether it holds a report would wait forever.
mkfifo pipe
expect_exit 2 timeout 20 "$PROGRAM" run 0 0 --time 1ms --save pipe
expect_text err "pipe: it's a pipe"
[ ! -s out ]
{ timeout 20 "$PROGRAM" run 0 0 --time 1ms --save /dev/stdout 2> err || echo "exit $?"; } | cat > out
[ "$(cat out)" = "exit 2" ]
expect_text err "/dev/stdout: it's a pipe"

# A missing folder is refused before a check that would take hours, and isn't made.
mkdir reports
cp old.json reports
expect_exit 2 timeout 20 "$PROGRAM" run -2147483648 2147483647 --save reprots/new.json
expect_text err reprots/new.json
[ ! -s out ]
[ ! -e reprots ]

# So is a --time that's too short.
expect_exit 2 timeout 20 "$PROGRAM" run -2147483648 2147483647 --time 999us --save short.json
expect_text err 1ms
[ ! -s out ]
[ ! -e short.json ]
expect_exit 2 timeout 20 "$PROGRAM" run -2147483648 2147483647 --time 500ns --save short.json
expect_text err 'a length of time of at least 1ms'
[ ! -s out ]
[ ! -e short.json ]

# So is a file that's nearly a report, but has something that saving it again would drop.
echo '{"runs":[],"note":"keep this"}' > notes.json
expect_exit 2 timeout 20 "$PROGRAM" run -2147483648 2147483647 --save notes.json
expect_text err "notes.json isn't a datebench report"
[ ! -s out ]
expect_text notes.json 'keep this'

# The program's limits let it look at a folder that's there, wherever that is.
expect_exit 0 "$PROGRAM" run 0 0 --time 1ms --only small --save "$PWD/reports/new.json"

expect_exit 2 "$PROGRAM" check 1 0
expect_text err 'the first year is after the last'

# Output that can't be written isn't lost in silence.
expect_exit 101 sh -c '"$0" check 0 0 > /dev/full' "$PROGRAM"

expect_exit 0 "$PROGRAM" --help
expect_text out usage
