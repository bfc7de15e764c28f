#!/bin/sh
# Tests the output and exit codes of the built program.
set -eu
. "$(dirname "$0")/helpers.sh"

new_site
seq 5000 | add_instrument ridge 2600,1400,1150
seq 9000 | add_instrument vent 400,-4300,1800

expect_exit 0 site --out whole
expect_text report ' 0 lost to collisions'
expect_text report 'time saved'
cmp site/ridge.log whole/ridge.log
cmp site/vent.log whole/vent.log

expect_exit 1 site --ship-time 1m --loss 20 --bit-errors 500 --out part
expect_text report 'Missing from vent'

# Filling in just the listed ranges from the original has to give the whole log.
test "$(wc -l < part/vent.missing)" -gt 1
while IFS=- read -r first last; do
  dd if=site/vent.log of=part/vent.partial bs=1 skip="$first" seek="$first" \
    count=$((last - first + 1)) conv=notrunc 2> /dev/null
done < part/vent.missing
cmp site/vent.log part/vent.partial

expect_exit 2 missing
expect_text errors 'no such file or folder'

expect_exit 0 --help
expect_text report usage
expect_text report '--tail BYTES'
