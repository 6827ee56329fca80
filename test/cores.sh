#!/bin/sh
# Checks that the labels are the same on one core as on several.
set -e
stet build tests/print_labels.stet -o tmp/print_labels
STET_CORES=1 tmp/print_labels > tmp/labels_on_1
test "$(wc -l < tmp/labels_on_1)" -eq 41
for cores in 2 3 8; do
  STET_CORES=$cores tmp/print_labels > tmp/labels_on_$cores
  diff tmp/labels_on_1 tmp/labels_on_$cores
done
