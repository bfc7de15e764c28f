# What the scripts in this folder share. Each starts in an empty folder, with the built program's
# path in $PROGRAM.

fail() {
  echo "$*" >&2
  exit 1
}

# Runs the program with the arguments after $1, and fails unless it exits with $1. What it prints is
# saved in the files report and errors.
expect_exit() {
  expected_code=$1
  shift
  code=0
  "$PROGRAM" "$@" > report 2> errors || code=$?
  test "$code" = "$expected_code" ||
    fail "$*: expected exit code $expected_code, but got $code: $(cat errors)"
}

expect_text() {
  grep -qF -- "$2" "$1" || fail "expected '$2' in $1, but got: $(cat "$1")"
}

new_site() {
  rm -rf site
  mkdir site
  echo name,east,north,depth > site/instruments.csv
}

# Lists the instrument $1 at the place $2, with standard input as its log.
add_instrument() {
  echo "$1,$2" >> site/instruments.csv
  cat > "site/$1.log"
}

# Makes a site of n1 to n24, whose logs of 250,000 bytes are too large to be kept in memory.
make_large_logs() {
  new_site
  for i in $(seq 24); do
    seq "${i}000000" "${i}040000" | head -c 250000 |
      add_instrument "n$i" "$((i % 6 * 1000 - 2500)),$((i / 6 * 1000 - 2000)),3000"
  done
}

# Makes a site of just n1, and a visit in sieve/ that missed every other one of its 2,000,000 bytes.
make_million_holes() {
  new_site
  yes | head -c 2000000 | add_instrument n1 0,0,3000
  mkdir sieve
  tr y '\000' < site/n1.log > sieve/n1.partial
  seq 0 2 1999998 | sed 's/.*/&-&/' > sieve/n1.missing
  touch sieve/timetable.csv
}
