#!/bin/sh
# Builds and runs the check that no kind of readings is slow. One that is could take many minutes.
set -e
work=$(mktemp -d)
trap 'rm -rf "$work"' EXIT

stet build tests/speed.stet -o "$work/speed"
STET_CORES=4 timeout 240 "$work/speed"
