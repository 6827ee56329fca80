#!/bin/sh
# Checks that the index grows about as fast as its graph does, on random graphs that allow it.
set -e
stet build tests/scaling.stet -o tmp/scaling
tmp/scaling
