#!/bin/sh
# Builds and runs the full-size check, and then the demo on one core and on several.
. test/common

stet build tests/five_years.stet -o "$work/five_years"
STET_CORES=4 "$work/five_years"

stet build demo/main.stet -o "$work/demo"
STET_CORES=1 "$work/demo" > "$work/one"
STET_CORES=4 "$work/demo" > "$work/four"
cmp "$work/one" "$work/four"
for kind in "lava lake sloshing" "flank slip" "dike intrusion"; do
  listed=$(grep -c "$kind" "$work/one" || true)
  if [ "$listed" != 1 ]; then
    echo "the $kind happened once, and is listed $listed times" >&2
    exit 1
  fi
done

for kind in "swelling and collapse" "deflation and refill" "gas pulses"; do
  grep -A 1 "^  19 occurrences, on days" "$work/one" | grep -q "$kind"
done
