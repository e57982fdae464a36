#!/bin/sh
# Compares the sweep with its plain version, on series with outages. It's apart from
# against_plain.sh because the two together take over a minute, and scripts are run side by side.
. test/common

stet build tests/against_plain.stet -o "$work/against_plain"
STET_CORES=4 "$work/against_plain" 64 outages
