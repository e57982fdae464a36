#!/bin/sh
# Builds and runs the check that near ties aren't slow. If they are, they could take many minutes.
set -e
work=$(mktemp -d)
trap 'rm -rf "$work"' EXIT

stet build tests/near_ties.stet -o "$work/near_ties"
STET_CORES=4 timeout 240 "$work/near_ties"
