#!/bin/sh
# Takes eight hours at 100 Hz, with a dropout, through each command of the built program.
set -eu

"$PROGRAM" simulate --hours 8 --rate 100 --white 0.4 --bias 0 --walk 600 -o whole.csv

# This loses a minute, during which the bias jumps by a thousand times the noise.
awk -F, 'NR <= 1000001 { print } NR > 1006001 { printf "%s,%.7f\n", $1, $2 + 70 }' whole.csv > cut.csv

"$PROGRAM" report cut.csv > report
grep -q '^cut: 2,874,000 readings at 100 Hz, 1 gap$' report
grep -Eq '^white noise +0\.(39|40)' report
grep -Eq '^bias instability +not seen' report
grep -Eq '^random walk +(5[5-9]|6[0-4])[0-9] ' report

# The runs have 1,000,000 and 1,874,000 readings, and each loses 2m - 1 pairs.
"$PROGRAM" points cut.csv > points.csv
awk -F, 'NR > 1 && ($7 != 2874000 - 2 * (2 * $3 - 1) || $8 < 5) { bad = 1 } END { exit bad || NR != 53 }' points.csv

"$PROGRAM" plot whole.csv cut.csv -o plot.svg
python3 -c 'import xml.dom.minidom; xml.dom.minidom.parse("plot.svg")'
[ "$(grep -c 'class="guide"' plot.svg)" = 4 ]

# The bias instability has only a ceiling, of about 26 °/h. The whole output is saved for any verdict.
for trial in 0:40 4:10; do
  for command in figures report plot; do
    code=0
    "$PROGRAM" $command cut.csv --max-white 0.5 --max-bias "${trial#*:}" -o $command.out || code=$?
    [ $code = "${trial%:*}" ]
  done
done
grep -Eq '^cut,bias,deg/h,,,,,,2[0-9.]+,10,unsure$' figures.out
[ "$(tail -n 1 report.out)" = 'unsure: bias instability, limit 10 °/h' ]
python3 -c 'import xml.dom.minidom; xml.dom.minidom.parse("plot.out")'

# A sensor that freezes after its first tenth reads far too low, and doesn't pass.
awk -F, -v OFS=, 'NR > 288001 { $2 = 0.01 } 1' whole.csv > frozen.csv
code=0
"$PROGRAM" figures frozen.csv --max-white 0.2 > figures.out 2> err || code=$?
[ $code = 4 ]
grep -q '^allan: frozen may be stuck or too coarse: 2,592,000 readings are in streaks$' err
