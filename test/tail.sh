#!/bin/sh
# Fetches the ends of large logs on a short stop, and the rest on a later visit.
set -eu
. "$(dirname "$0")/helpers.sh"

make_large_logs
expect_exit 1 site --tail 10000 --ship-time 20m --out v1
test "$(grep -c ' 10,000   250,000  tail only$' report)" = 24
for i in $(seq 24); do
  test "$(cat "v1/n$i.missing")" = 0-239999
  { head -c 240000 /dev/zero; tail -c 10000 "site/n$i.log"; } | cmp - "v1/n$i.partial"
done

expect_exit 0 site --resume v1 --ship-time 10h --out v2
grep -qxF 'Time to collect 5,760,000 bytes' report
for i in $(seq 24); do cmp "site/n$i.log" "v2/n$i.log"; done

# Half of a million holes lie before the tail, and are listed again just as they were.
make_million_holes
expect_exit 1 site --resume sieve --tail 1000000 --out half --ship-time 1000h
grep -qxF 'Time to collect 500,000 bytes' report
head -n 500000 sieve/n1.missing | cmp - half/n1.missing
