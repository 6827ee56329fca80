#!/bin/sh
# Compares the built package with its plain version, on graphs of full size. It takes some minutes.
set -e
stet build tests/compare_large.stet -o tmp/compare_full
tmp/compare_full 100
