#!/bin/sh
# Plays the household's whole two hours through a built program. The expected answers are those of
# the package before it was tuned.
set -eu

program=$(mktemp)
trap 'rm -f "$program"' EXIT
stet build bench/household/main.stet -o "$program"

found=$("$program")
expected='164605680 packets: 35695493 sent, 1465 of them marked, 810979 dropped
128099069 thinned, 0 refused, digest 13616825499055325017'

if [ "$found" != "$expected" ]; then
  printf 'expected:\n%s\nfound:\n%s\n' "$expected" "$found"
  exit 1
fi
