#!/bin/sh
# Checks the limit on threads, and each thread's memory. Twenty years are enough for every parallel
# loop to have work for more threads than it may use.
. test/common

if [ ! -d /proc/self/task ]; then
  echo "there's no /proc to count threads in" > "$SKIP_FILE"
  exit 0
fi

stet build tests/resources.stet -o "$work/resources"
export STET_CORES=4

# When one parallel loop follows another closely, Stet's runtime sometimes starts a spare thread, even
# if no loop has more than two passes. That's by chance, whereas a loop with too many passes does it
# every time. It can't happen with one thread, so that only gets one try.
check() {
  for _ in $(seq $(($4 == 1 ? 1 : 40))); do
    started=$("$work/resources" "$@")
    if [ "$started" -le "$4" ]; then return; fi
  done

  echo "$*: it started $started threads" >&2
  exit 1
}

for threads in 1 2 3 16; do
  check tilt 5 72 $threads
  check tilt 20 24 $threads
  check tilt 20 720 $threads
  check outages 20 72 $threads
  check extremes 10 168 $threads
done

check tilt 50 720 4

# A limit that's far too high mustn't make the memory grow with the square of the length.
check tilt 12 720 1000000
