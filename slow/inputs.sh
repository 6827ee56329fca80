#!/bin/sh
# Checks the time that setting a node's inputs takes on the warehouse, against the separate calls.
set -e
stet build bench/inputs.stet -o tmp/inputs
tmp/inputs
