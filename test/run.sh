#!/bin/sh
# Tests the output and exit codes of the built program, $PROGRAM. It runs in an empty folder.
set -eu

# Runs a command, saves what it prints in the files out and err, and checks its exit code.
expect_exit() {
  expected_code=$1
  shift
  code=0
  "$@" > out 2> err || code=$?
  if [ "$code" != "$expected_code" ]; then
    echo "$*: expected exit code $expected_code, but got $code: $(cat err)"
    exit 1
  fi
}

expect_text() {
  grep -qF -- "$2" "$1" || { echo "expected '$2' in $1, but got: $(cat "$1")"; exit 1; }
}

mkdir site
printf 'name,east,north,depth\nridge,2600,1400,1150\nvent,400,-4300,1800\n' > site/instruments.csv
seq 5000 > site/ridge.log
seq 9000 > site/vent.log

expect_exit 0 "$PROGRAM" site --out whole
expect_text out ' 0 lost to collisions'
expect_text out 'time saved'
cmp site/ridge.log whole/ridge.log
cmp site/vent.log whole/vent.log

expect_exit 1 "$PROGRAM" site --ship-time 1m --loss 20 --bit-errors 500 --out part
expect_text out 'Missing from vent'

# Filling in just the listed ranges from the original has to give the whole log.
test "$(wc -l < part/vent.missing)" -gt 1
while IFS=- read -r first last; do
  dd if=site/vent.log of=part/vent.partial bs=1 skip="$first" seek="$first" \
    count=$((last - first + 1)) conv=notrunc 2> /dev/null
done < part/vent.missing
cmp site/vent.log part/vent.partial

expect_exit 2 "$PROGRAM" missing
expect_text err 'no such file or folder'

expect_exit 0 "$PROGRAM" --help
expect_text out usage
expect_text out '--tail BYTES'
