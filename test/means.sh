#!/usr/bin/env bash
set -e
# Scans the means of the most plants that a call can have, and then whole numbers in proportion.
source "$(dirname "$0")/support/server.sh"

start_server

# Each plant has 3 or 6 scores, and at most one of them is 99 and not 100, which makes ties.
awk 'BEGIN {
  srand(1)
  for (plant = 0; plant < 5000; plant++) {
    count = plant % 2 ? 3 : 6
    total = 100 * count - (rand() < 0.5)
    plots = plots " " (plant < 2500 ? "north" : "south")
    means = means sprintf(" %.17g", total / count)
    whole = whole " " total * 6 / count
  }
  print "plots" plots >"study"
  print "trait t" means >"means"
  print "trait t" whole >"whole"
  for (marker = 0; marker < 100; marker++) {
    parents = ""
    for (plant = 0; plant < 2500; plant++) parents = parents (rand() < 0.5 ? "AB" : "BA")
    print "marker m" marker, marker, 0, parents >"study"
  }
}'

scan() {
  scan_files study "$1" seed=1 min_lod=0 judge=regions \
    alpha=0.999 confirm=2000 budget=2000 | sed 's/ effect=[^ ]*//'
}

scan whole >expected
grep -q '^judged .* tied=[1-9]' expected
scan means | diff - expected
