#!/bin/sh
# Tries the built program, $PROGRAM, on real files. It runs in an empty folder.
set -eu

# A spreadsheet's export, with a byte-order mark and CR LF.
printf '\357\273\277time,z\r\n0,1\r\n1,3\r\n2,1\r\n' > gyro.csv
"$PROGRAM" points gyro.csv --unit deg/h --min-pairs 1 | grep -q '^gyro,1,1,1.414214,'

# A link to a recording is that recording.
cp gyro.csv before
ln -s gyro.csv link
if "$PROGRAM" points gyro.csv -o link 2> err; then exit 1; fi
grep -q "won't be overwritten" err
cmp gyro.csv before
