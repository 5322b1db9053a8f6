#!/bin/sh
# Tries the built program, $PROGRAM, on real files. It runs in an empty folder.
set -eu

# A spreadsheet's export, with a byte-order mark and CR LF.
printf '\357\273\277time,z\r\n0,1\r\n1,3\r\n2,1\r\n' > gyro.csv
"$PROGRAM" points gyro.csv --unit deg/h --min-pairs 1 | grep -q '^gyro,1,1,1.414214,'

# A pipe has no size to go by, and its cut last line is left out too.
{ cat gyro.csv; printf '3,8.3'; } | "$PROGRAM" points /dev/stdin --unit deg/h --min-pairs 1 > cut 2> err
grep -q '1.414214' cut
grep -q 'line 5 has no line ending' err

# A link to a recording is that recording.
cp gyro.csv before
ln -s gyro.csv link
if "$PROGRAM" points gyro.csv -o link 2> err; then exit 1; fi
grep -q "won't be overwritten" err
cmp gyro.csv before

# So it is when nothing reads it, as when the output's name was forgotten before a pattern.
cp gyro.csv other.csv
for name in gyro.csv link; do
  if "$PROGRAM" plot --min-pairs 1 -o $name other.csv 2> err; then exit 1; fi
  grep -q "won't be overwritten" err
  if "$PROGRAM" simulate -o $name 2> err; then exit 1; fi
  grep -q "won't be overwritten" err
done
cmp gyro.csv before

# A new result has the permissions of any new file.
umask 027
"$PROGRAM" points gyro.csv -o shared.csv
ls -l shared.csv | grep -q '^-rw-r-----'

# Pipes and streams are still written, and nothing is read from them.
"$PROGRAM" points gyro.csv > expected
mkfifo pipe
timeout 20 cat pipe > piped &
timeout 20 "$PROGRAM" points gyro.csv -o pipe
wait
cmp piped expected
"$PROGRAM" points gyro.csv -o /dev/null
echo earlier > log
"$PROGRAM" points gyro.csv -o /dev/stdout >> log
"$PROGRAM" points gyro.csv -o /dev/stderr 2>> log
echo earlier | cat - expected expected | cmp - log
"$PROGRAM" points gyro.csv -o /dev/fd/3 3> handed
cmp handed expected

# A logger that has just started has an empty file, since its first rows are still in its buffer.
exec 3> live.csv
if "$PROGRAM" points gyro.csv -o live.csv 2> err 3>&-; then exit 1; fi
grep -q "won't be overwritten" err
cat gyro.csv >&3
exec 3>&-
cmp live.csv gyro.csv

# Whatever a file holds so far and whatever it's called, it's kept until its writer has closed it.
ln -s live.csv latest
for contents in /dev/null expected; do
  for name in live.csv latest; do
    for command in "plot gyro.csv --min-pairs 1" "report gyro.csv" "points gyro.csv" "figures gyro.csv" "simulate --hours 0.001"; do
      cat $contents > live.csv
      exec 3>> live.csv
      if "$PROGRAM" $command -o $name 2> err 3>&-; then exit 1; fi
      grep -q "won't be overwritten" err
      cmp live.csv $contents
      exec 3>&-
      "$PROGRAM" $command -o $name
      "$PROGRAM" $command | cmp - live.csv
    done
  done
done

# Output that's lost gives no verdict.
code=0
"$PROGRAM" figures gyro.csv --max-bias 1 > /dev/full 2> err || code=$?
[ $code = 1 ]
