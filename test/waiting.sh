#!/bin/sh
# Serves more instruments than there are places.
set -eu

# Lists $1 instruments, 100 m apart and 3,000 m deep, each with a log of $2 bytes.
make_site() {
  rm -rf site
  mkdir site
  echo name,east,north,depth > site/instruments.csv
  for i in $(seq 0 $(($1 - 1))); do
    echo "n$i,$((i % 24 * 100)),$((i / 24 * 100)),3000" >> site/instruments.csv
    head -c "$2" /dev/zero > "site/n$i.log"
  done
}

# One long log doesn't keep the others waiting.
make_site 24 1000
head -c 10000000 /dev/zero > site/n0.log
"$PROGRAM" site --ship-time 20m > report || test $? = 1
complete=$(grep -c ' complete$' report)
test "$complete" = 23 || { echo "only $complete small logs are complete"; exit 1; }

# Over 20 seeds, the site may take 2% more than the $1 seconds that it takes if the ship never
# stops booking just to fill a place.
expect_time() {
  total=$(for seed in $(seq 20); do "$PROGRAM" site --ship-time 100h --seed "$seed"; done |
    awk -F: '/^Ship time used/ { total += $2 * 3600 + $3 * 60 + $4 } END { print total }')
  test $((100 * total)) -le $((102 * $1)) || { echo "$total s is too much more than $1 s"; exit 1; }
}

make_site 256 1000
expect_time 73330
make_site 24 250000
expect_time 424422
