#!/bin/sh
# Goes on from earlier visits at real sizes, with logs that are too large to be kept in memory.
set -eu

# Four hours aren't enough for these logs. They then grow, and the second visit hears nothing.
mkdir site
echo name,east,north,depth > site/instruments.csv
for i in $(seq 24); do
  echo "n$i,$((i % 6 * 1000 - 2500)),$((i / 6 * 1000 - 2000)),3000" >> site/instruments.csv
  seq "${i}000000" "${i}040000" | head -c 250000 > "site/n$i.log"
done

"$PROGRAM" site --out v1 > report || test $? = 1
first=$(sed -n 's/^Time to collect \(.*\) bytes$/\1/p' report | tr -d ,)
test "$first" -lt 6000000
cksum v1/* > sums

for i in $(seq 24); do echo more >> "site/n$i.log"; done
"$PROGRAM" site --resume v1 --out v2 --reach 100 > report || test $? = 1
grep -qxF 'Missing from n1: bytes 250000-' report

"$PROGRAM" site --resume v2 --out v3 > report
tr -d , < report | grep -qxF "Time to collect $((24 * 250005 - first)) bytes"
for i in $(seq 24); do cmp "site/n$i.log" "v3/n$i.log"; done
cksum v1/* | cmp - sums

# A million holes of one byte mustn't slow each request down.
mkdir sieve
printf 'name,east,north,depth\nn1,0,0,3000\n' > site/instruments.csv
yes | head -c 2000000 > site/n1.log
tr y '\000' < site/n1.log > sieve/n1.partial
seq 0 2 1999998 | sed 's/.*/&-&/' > sieve/n1.missing
cp v1/timetable.csv sieve
"$PROGRAM" site --resume sieve --out filled --ship-time 1000h > report
grep -qxF 'Time to collect 1,000,000 bytes' report
cmp site/n1.log filled/n1.log
