#!/bin/sh
# Checks that adding edges around a bottleneck takes under 30 builds of the result.
set -e
export STET_CORES=4
stet build tests/costs/growth_time.stet -o tmp/growth_time
tmp/growth_time
