#!/bin/sh
# Skips a warm-up and a knock in eight hours at 50 Hz, with the built program.
set -eu

"$PROGRAM" simulate --hours 8 --white 0.05 --bias 5 --walk 60 -o clean.csv
awk -F, -v OFS=, 'NR > 1 { $2 += 0.1 * exp(-$1 / 300) } 1' clean.csv > unit.csv

"$PROGRAM" report unit.csv | grep -Eq '^random walk +80\.6 '
"$PROGRAM" report unit.csv --skip :1800 > report
grep -q '^unit: 1,350,000 readings at 50 Hz, 0 gaps, 90,000 skipped$' report
grep -Eq '^random walk +55\.7 ' report

# Skipping gives what editing the recording would, however hard the knock was.
mkdir knocked edited
awk -F, -v OFS=, 'NR > 1 && $1 >= 9000 && $1 < 9002 { $2 = (NR % 2 ? 1e99 : -50) } 1' unit.csv > knocked/unit.csv
awk -F, -v OFS=, 'NR > 1 && ($1 < 1800 || ($1 >= 9000 && $1 < 9002)) { $2 = "" } 1' unit.csv > edited/unit.csv
for command in points figures report plot; do
  (cd knocked && "$PROGRAM" $command unit.csv --skip 9000:9002 --skip :1800 -o ../skipped.out)
  (cd edited && "$PROGRAM" $command unit.csv -o ../edited.out)
  sed 's/ 1 gap, 90,100 skipped/ 1 gap/' skipped.out | cmp - edited.out
done

# This skips the second half of every 10 seconds.
ranges=$(awk 'BEGIN { for (s = 5; s < 28800; s += 10) print "--skip=" s ":" s + 5 }')
"$PROGRAM" report unit.csv $ranges > report
grep -q '^unit: 720,000 readings at 50 Hz, 2,879 gaps, 720,000 skipped$' report
