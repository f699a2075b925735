#!/bin/sh
# Checks that the loops which are timed "one at a time" have no vector code. Only an optimized build
# can show that, so $PROGRAM has to come from `stet build` or `stet release`.
set -eu

for name in Method.each_to_days Method.each_to_date; do
  code=$(stet asm "$name" "$PROGRAM" -v)
  echo "$code" | grep -q 'instructions, not vectorized'
  if echo "$code" | grep -E 'instructions, .*(bit vectors|vector code)'; then
    echo "$name converts several dates side by side"
    exit 1
  fi
done
