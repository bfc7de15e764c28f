#!/bin/sh
# Collects 32 MB from as many instruments as a modem can address, through noise and at a fast drift.
# That takes more requests than there are tags.
set -eu
. "$(dirname "$0")/helpers.sh"

new_site
for i in $(seq 0 255); do
  seq "$((i + 1))000000" "$((i + 1))020000" | head -c 125000 |
    add_instrument "n$i" "$((i % 16 * 500 - 3750)),$((i / 16 * 500 - 3750)),$((i * 37 % 3000))"
done

expect_exit 0 --ship-time 100h --drift 2 --loss 10 site --out got
grep -qF ' 0 lost to collisions' report
grep -qF 'Time to collect 32,000,000 bytes' report
grep -qE 'time saved .*\([67][0-9]%\)' report
test "$(wc -l < got/timetable.csv)" -gt 65537
for i in $(seq 0 255); do cmp "site/n$i.log" "got/n$i.log"; done

# The plain version's report and timetable have this checksum.
test "$(cat report got/timetable.csv | cksum)" = '1796574528 7324972'
