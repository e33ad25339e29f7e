#!/bin/sh
# Plays the household's whole two hours through a built program. A change that's only for speed
# has to leave these answers as they are.
set -eu

program=$(mktemp)
trap 'rm -f "$program"' EXIT
stet build bench/household/main.stet -o "$program"

found=$("$program")
expected='164605680 packets: 35705843 sent, 1468 of them marked, 809469 dropped
128090229 thinned, 0 refused, digest 8700514471198154935'

if [ "$found" != "$expected" ]; then
  printf 'expected:\n%s\nfound:\n%s\n' "$expected" "$found"
  exit 1
fi
