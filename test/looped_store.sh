#!/bin/sh
# Checks the time and memory of builds in which a store with many readers is on a loop.
set -e
export STET_CORES=4
stet build tests/costs/looped_store.stet -o tmp/looped_store
tmp/looped_store 1000000 100000
tmp/looped_store 50000 500000
