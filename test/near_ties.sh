#!/bin/sh
# Checks that near ties aren't slow. If they are, they could take many minutes. It's apart from
# speed.sh because the two together take over a minute, and scripts are run side by side.
. test/common

stet build tests/near_ties.stet -o "$work/near_ties"
STET_CORES=4 timeout 240 "$work/near_ties"
