#!/bin/sh
# Serves more instruments than there are places.
set -eu
. "$(dirname "$0")/helpers.sh"

# Lists $1 instruments, 100 m apart and 3,000 m deep, each with a log of $2 bytes.
make_grid() {
  new_site
  for i in $(seq 0 $(($1 - 1))); do
    head -c "$2" /dev/zero | add_instrument "n$i" "$((i % 24 * 100)),$((i / 24 * 100)),3000"
  done
}

# One long log doesn't keep the others waiting.
make_grid 24 1000
head -c 10000000 /dev/zero > site/n0.log
expect_exit 1 site --ship-time 20m
complete=$(grep -c ' complete$' report)
test "$complete" = 23 || fail "only $complete small logs are complete"

# Over 20 seeds, the site may take 2% more than the $1 seconds that it takes if the ship never
# stops booking just to fill a place.
expect_time() {
  for seed in $(seq 20); do
    expect_exit 0 site --ship-time 100h --seed "$seed"
    grep '^Ship time used' report
  done > times
  total=$(awk -F: '{ total += $2 * 3600 + $3 * 60 + $4 } END { print total }' times)
  test $((100 * total)) -le $((102 * $1)) || fail "$total s is too much more than $1 s"
}

make_grid 256 1000
expect_time 73330
make_grid 24 250000
expect_time 424422
