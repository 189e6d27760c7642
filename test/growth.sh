#!/bin/sh
# Fails if one of scale.stet's shapes becomes quadratic. It compares counts of work and not times,
# so a slow or busy machine gets the same answer.

set -eu

# Sixteen times the entries take about 20 times the work, and quadratic work would grow 256 times.
small=1000
large=16000
most_growth=32

status=0
for shape in scattered pile dominoes blanket thicket stack; do
  report=$(stet eval test/scale.stet --cost "$shape(each($small, $large))") || status=1
  work_for() { echo "$report" | sed -n "s/^ *cost for $1: \([0-9]*\) units of work.*/\1/p"; }
  before=$(work_for $small)
  after=$(work_for $large)

  if ! echo "$report" | grep -qF '=> ok (all 2 cases)' || [ -z "$before" ] || [ -z "$after" ]; then
    echo "$shape didn't finish at both sizes: $report" >&2
    status=1
  elif [ "$after" -gt $((before * most_growth)) ]; then
    echo "$shape's work grew $((after / before)) times, and the limit is $most_growth" >&2
    status=1
  else
    echo "$shape's work grew $((after / before)) times"
  fi
done

exit $status
