#!/bin/sh
# Compares the sweep with its plain version, on series with no missing readings.
. test/common

stet build tests/against_plain.stet -o "$work/against_plain"
STET_CORES=4 "$work/against_plain" 96 complete
