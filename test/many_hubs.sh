#!/bin/sh
# Checks the answers of a whole index whose tags have run out.
set -e
stet build tests/many_hubs.stet -o tmp/many_hubs
tmp/many_hubs
