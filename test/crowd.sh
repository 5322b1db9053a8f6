#!/bin/sh
# Plots a tray of 600 sensors, which leaves no room for most labels. It takes a few seconds.
set -eu

awk 'BEGIN {
  for (row = -1; row < 1000; row++) {
    line = row < 0 ? "time" : row
    for (i = 0; i < 600; i++) line = line "," (row < 0 ? "unit" i : rand() * (1 + i % 50))
    print line
  }
}' > tray.csv

timeout 40 "$PROGRAM" plot tray.csv -o tray.svg
[ "$(grep -c 'class="curve"' tray.svg)" = 600 ]

# Some of them fail. The limits are labeled all the same.
code=0
timeout 40 "$PROGRAM" plot tray.csv --max-white 100 --max-bias 3000 --max-walk 50000 -o tray.svg || code=$?
[ $code = 3 ]
[ "$(grep -c 'class="limit-label"' tray.svg)" = 3 ]
[ "$(grep -Ec '>(pass|unsure|fail)</text>' tray.svg)" = 1800 ]
