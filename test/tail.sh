#!/bin/sh
# Fetches the ends of large logs on a short stop, and the rest on a later visit.
set -eu

mkdir site
echo name,east,north,depth > site/instruments.csv
for i in $(seq 24); do
  echo "n$i,$((i % 6 * 1000 - 2500)),$((i / 6 * 1000 - 2000)),3000" >> site/instruments.csv
  seq "${i}000000" "${i}040000" | head -c 250000 > "site/n$i.log"
done

code=0
"$PROGRAM" site --tail 10000 --ship-time 20m --out v1 > report || code=$?
test "$code" = 1
test "$(grep -c ' 10,000   250,000  tail only$' report)" = 24
for i in $(seq 24); do
  test "$(cat "v1/n$i.missing")" = 0-239999
  { head -c 240000 /dev/zero; tail -c 10000 "site/n$i.log"; } | cmp - "v1/n$i.partial"
done

"$PROGRAM" site --resume v1 --ship-time 10h --out v2 > report
grep -qxF 'Time to collect 5,760,000 bytes' report
for i in $(seq 24); do cmp "site/n$i.log" "v2/n$i.log"; done

# Half of a million holes lie before the tail, and are listed again just as they were.
mkdir sieve
printf 'name,east,north,depth\nn1,0,0,3000\n' > site/instruments.csv
yes | head -c 2000000 > site/n1.log
tr y '\000' < site/n1.log > sieve/n1.partial
seq 0 2 1999998 | sed 's/.*/&-&/' > sieve/n1.missing
cp v1/timetable.csv sieve
"$PROGRAM" site --resume sieve --tail 1000000 --out half --ship-time 1000h > report || test $? = 1
grep -qxF 'Time to collect 500,000 bytes' report
head -n 500000 sieve/n1.missing | cmp - half/n1.missing
