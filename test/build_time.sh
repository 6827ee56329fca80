#!/bin/sh
# Checks that unrelated graphs take about as long to build together as they do apart.
set -e
export STET_CORES=4
stet build tests/costs/build_time.stet -o tmp/build_time
tmp/build_time
