#!/bin/sh
# Goes on from earlier visits at real sizes, with logs that are too large to be kept in memory.
set -eu
. "$(dirname "$0")/helpers.sh"

# Four hours aren't enough for these logs. They then grow, and the second visit hears nothing.
make_large_logs
expect_exit 1 site --out v1
first=$(sed -n 's/^Time to collect \(.*\) bytes$/\1/p' report | tr -d ,)
test "$first" -lt 6000000
cksum v1/* > sums

for i in $(seq 24); do echo more >> "site/n$i.log"; done
expect_exit 1 site --resume v1 --out v2 --reach 100
grep -qxF 'Missing from n1: bytes 250000-' report

expect_exit 0 site --resume v2 --out v3
tr -d , < report | grep -qxF "Time to collect $((24 * 250005 - first)) bytes"
for i in $(seq 24); do cmp "site/n$i.log" "v3/n$i.log"; done
cksum v1/* | cmp - sums

# A million holes of one byte mustn't slow each request down.
make_million_holes
expect_exit 0 site --resume sieve --out filled --ship-time 1000h
grep -qxF 'Time to collect 1,000,000 bytes' report
cmp site/n1.log filled/n1.log
