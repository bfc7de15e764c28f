#!/bin/sh
# Collects 32 MB from as many instruments as a modem can address, through noise and at a fast drift.
# That takes more requests than there are tags.
set -eu

mkdir site
echo name,east,north,depth > site/instruments.csv
for i in $(seq 0 255); do
  echo "n$i,$((i % 16 * 500 - 3750)),$((i / 16 * 500 - 3750)),$((i * 37 % 3000))" >> site/instruments.csv
  seq "$((i + 1))000000" "$((i + 1))020000" | head -c 125000 > "site/n$i.log"
done

"$PROGRAM" --ship-time 100h --drift 2 --loss 10 site --out got > report
grep -qF ' 0 lost to collisions' report
grep -qF 'Time to collect 32,000,000 bytes' report
grep -qE 'time saved .*\([67][0-9]%\)' report
test "$(wc -l < got/timetable.csv)" -gt 65537
for i in $(seq 0 255); do cmp "site/n$i.log" "got/n$i.log"; done

# The plain version's report and timetable have this checksum.
test "$(cat report got/timetable.csv | cksum)" = '1796574528 7324972'
