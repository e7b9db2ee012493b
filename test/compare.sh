#!/bin/sh
# Compares the built package, with its threads and vector instructions, with the plain version.
set -eu

folder=$(mktemp -d)
trap 'rm -rf "$folder"' EXIT
stet build compare/main.stet -o "$folder/compare"
export STET_CORES=4

# These harbors have to give some answers of every sort.
check() {
  "$folder/compare" "$@" > "$folder/counts" || { cat "$folder/counts"; exit 1; }
  grep -v ": 0[, ]" "$folder/counts"
}

check brief 1 40
check crowded 1 15
check jammed 1 10
check wide_fan 1 30
check split 1 40
check long 1 20
check 24 1 3
check 300 1 3

# Ships seldom meet on an ocean, and no trial is clear in so full a port.
"$folder/compare" week 1 2
"$folder/compare" 600 1 1

# Each of these has a pass that's briefer than one of the plain version's steps.
"$folder/compare" brief 459 459
"$folder/compare" wide_fan 264 264
