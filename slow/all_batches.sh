#!/bin/sh
# Checks every year that's converted in batches, and 400 on each side. That takes a few seconds in
# an optimized build of $PROGRAM, but about a minute in the one that `stet test` makes.
set -eu

"$PROGRAM" check -4000400 4000399 | grep -F 'Checked 2,922,232,194 dates'
