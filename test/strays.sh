#!/bin/sh
# Checks that reports which are far from the harbor don't slow the built package down.
set -eu

folder=$(mktemp -d)
trap 'rm -rf "$folder"' EXIT
stet build tests/strays/main.stet -o "$folder/strays"
timeout 120 "$folder/strays"
