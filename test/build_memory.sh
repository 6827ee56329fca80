#!/bin/sh
# Checks the peak memory of builds, on random mixtures of graphs.
set -e
export STET_CORES=4
stet build tests/costs/build_memory.stet -o tmp/build_memory
for seed in $(seq 20); do tmp/build_memory "$seed"; done
