#!/bin/sh
# `stet test` uses no threads or vector instructions, so this runs the built replay. Its answers have
# to be the same on any number of cores, and with or without AVX-512, for the usual port, for that with
# six turn-back times, for that with an edge margin too, and for one of 2,000 vessels.
set -eu

folder=$(mktemp -d)
trap 'rm -rf "$folder"' EXIT
stet build bench/replay/main.stet -o "$folder/replay"
stet build bench/replay/main.stet --no-avx512 -o "$folder/replay_narrow"

check() {
  STET_CORES=1 "$folder/replay" "$1" "$2" 1 "$3" ${4:-} > "$folder/one"
  STET_CORES=4 "$folder/replay" "$1" "$2" 1 "$3" ${4:-} > "$folder/four"
  "$folder/replay_narrow" "$1" "$2" 1 "$3" ${4:-} > "$folder/narrow"
  grep "pairs: $(($1 * $2 * ($2 - 1) / 2))," "$folder/one"
  test "$(head -n 1 "$folder/one")" = "$(head -n 1 "$folder/four")"
  test "$(head -n 1 "$folder/one")" = "$(head -n 1 "$folder/narrow")"
}

check 200 300 0
check 200 300 6
check 50 300 6 15
check 1 2000 0
