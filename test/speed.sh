#!/bin/sh
# Checks that no kind of readings is slow. One that is could take many minutes.
. test/common

stet build tests/speed.stet -o "$work/speed"
STET_CORES=4 timeout 240 "$work/speed"
