#!/bin/sh
# Checks the time that removals take on the three workloads, against the time of a build.
set -e
stet build bench/removals.stet -o tmp/removals
tmp/removals
