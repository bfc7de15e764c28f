#!/bin/sh
# Every file that a run reads is touched, and every log added to, as fast as can be. Unlike a fake
# disk, a real one lets that happen in the middle of a read.
set -eu
. "$(dirname "$0")/helpers.sh"

# Each kind of file is here in a small size, which is kept in memory, and a large one, which isn't.
# The second visit doesn't hear c and d, so it copies their earlier files.
new_site
yes | head -c 60000 | add_instrument a 0,0,900
yes | head -c 300000 | add_instrument b 0,0,900
yes | head -c 60000 | add_instrument c 0,0,6000
yes | head -c 300000 | add_instrument d 0,0,6000
expect_exit 1 site --tail 60000 --out v1

for _ in $(seq 200); do ls site/* v1/*; done > files
timeout 60 sh -c 'while test -e files; do touch $0; done' "$(cat files)" &
timeout 60 sh -c 'while test -e files; do echo y | tee -a site/*.log > /dev/null; done' &
trap 'rm files; wait' EXIT

for _ in $(seq 50); do
  wc -c site/a.log site/b.log > sizes
  expect_exit 1 site --resume v1 --out v2 --reach 3000
  for name in a b; do
    size=$(wc -c < "v2/$name.log")
    test "$size" -ge $(sed -n "s| site/$name.log||p" sizes)
    yes | head -c "$size" | cmp - "v2/$name.log"
  done

  cmp v1/c.log v2/c.partial
  cmp v1/d.partial v2/d.partial
  rm -r v2
done
