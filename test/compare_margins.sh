#!/bin/sh
# As compare.sh, but with an edge margin, which is first narrow and then wide.
set -eu

folder=$(mktemp -d)
trap 'rm -rf "$folder"' EXIT
stet build compare/main.stet -o "$folder/compare"
export STET_CORES=4

# These harbors have to have a trial that's blocked, though its nearest thing keeps its margin.
check() {
  "$folder/compare" "$@" > "$folder/counts" || { cat "$folder/counts"; exit 1; }
  grep "blocked_from_further_off: some([1-9]" "$folder/counts"
}

check wide_fan 31 40 5
check split 41 60 5
check 24 4 6 5

check brief 81 120 600
check wide_fan 41 50 600
check split 61 80 600
check 24 1 3 120
