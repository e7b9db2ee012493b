#!/bin/sh
# As compare.sh, but with an edge margin, which is first narrow and then wide.
set -eu
. test/shared/compare.sh

# These harbors have to have a trial that's blocked, though its nearest thing keeps its margin.
check() {
  compare "$@"
  echo "$counts" | grep -q "blocked_from_further_off: some([1-9]"
}

check wide_fan 31 40 5
check split 41 60 5
check 24 4 6 5

check brief 81 120 600
check wide_fan 41 50 600
check split 61 80 600
check 24 1 3 120

# With equal margins there's no such trial, though this harbor has some that look past a stale ship.
compare 24 1 1 50
echo "$counts" | grep -q "blocked_from_further_off: some(0)"
