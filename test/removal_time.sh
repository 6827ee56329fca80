#!/bin/sh
# Checks that nodes with a great many edges don't slow down the removal of other edges.
set -e
export STET_CORES=4
stet build tests/costs/removal_time.stet -o tmp/removal_time
tmp/removal_time
