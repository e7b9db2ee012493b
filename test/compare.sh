#!/bin/sh
# Compares the built package, with its threads and vector instructions, with the plain version.
set -eu
. test/shared/compare.sh

# These harbors have to give some answers of every sort.
check() {
  compare "$@"
  echo "$counts" | grep -q -v ": 0[, ]"
}

check brief 1 40
check crowded 1 15
check jammed 1 10
check wide_fan 1 30
check split 1 40
check long 1 20
check 24 1 3
check 300 1 3

# Ships seldom meet on an ocean, and no trial is clear in so full a port.
compare week 1 2
compare 600 1 1

# Each of these has a pass that's briefer than one of the plain version's steps.
compare brief 459 459
compare wide_fan 264 264
