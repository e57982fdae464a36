#!/bin/sh
# Builds and runs the comparison of the sweep with its plain version.
set -e
work=$(mktemp -d)
trap 'rm -rf "$work"' EXIT

stet build tests/against_plain.stet -o "$work/against_plain"
STET_CORES=4 "$work/against_plain" 96 complete
