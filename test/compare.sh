#!/bin/sh
# Compares the built package, on all cores, with its plain version, on graphs of a tenth the size.
set -e
stet build tests/compare_large.stet -o tmp/compare
tmp/compare 10
