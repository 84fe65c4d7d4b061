#!/bin/sh
# Replays 90 days of 20 million extents. The sums are those of the report and the plan that the
# program gave before it was tuned, when it took one extent at a time.
set -e

awk -f "$(dirname "$0")/load.awk" > load.site
test "$("$PROGRAM" load.site | cksum)" = "2543630947 23802"
test "$("$PROGRAM" load.site --plan plan.tsv | cksum)" = "2543630947 23802"
test "$(cksum < plan.tsv)" = "3051754910 408600346"
