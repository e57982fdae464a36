#!/bin/sh
# Runs the benchmark. These are digests of all its answers, which no tuning may change.
. test/common

stet build bench/main.stet -o "$work/bench"
STET_CORES=4 "$work/bench" > "$work/digests"
diff - "$work/digests" <<END
axis 1, window 24: 2777132c67bc8f6b
axis 1, window 72: fe3b3a9c77c4f18a
axis 1, window 720: bc1790a9aeefab89
axis 2, window 24: 02515bdea6c5b15d
axis 2, window 72: be94f76f273d74e7
axis 2, window 720: 3749cc230a848d33
END
