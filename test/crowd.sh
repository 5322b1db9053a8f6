#!/bin/sh
# Plots a tray of 600 sensors, which leaves no room for most labels. It takes a few seconds.
set -eu

awk 'BEGIN {
  for (row = -1; row < 1000; row++) {
    line = row < 0 ? "time" : row
    for (i = 0; i < 600; i++) line = line "," (row < 0 ? "unit" i : rand() * (1 + i % 50))
    print line
  }
}' > tray.csv

timeout 40 "$PROGRAM" plot tray.csv -o tray.svg
[ "$(grep -c 'class="curve"' tray.svg)" = 600 ]
