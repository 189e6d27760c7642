#!/bin/sh
# Fails if one of scale.stet's or drawn.stet's shapes becomes quadratic. It compares counts of work
# and not times, so a slow or busy machine gets the same answer.

set -eu

# work FILE CALL ENTRIES prints the call's work, or its costliest case's if it has several.
work() {
  report=$(stet eval "$1" --for 10m --cost "$(echo "$2" | sed "s/COUNT/$3/")") \
    && echo "$report" | grep -Eq '=> ok( \(all [0-9]+ cases\))?$' \
    && echo "$report" | sed -n 's/.* \([0-9]*\) units of work.*/\1/p' | sort -n | tail -1 | grep . \
    || { echo "$2 didn't finish with $3 entries: $report" >&2; return 1; }
}

# check FILE CALL ENTRIES LIMIT fails if 16 times the entries take over LIMIT times the work.
check() {
  before=$(work "$1" "$2" "$3") && after=$(work "$1" "$2" $(($3 * 16))) || return 1
  echo "$2: the work grew $((after / before)) times, and the limit is $4"
  [ "$after" -le $((before * $4)) ]
}

# Work usually grows about 20 times, and quadratic work would grow 256 times.
status=0
for shape in scattered pile dominoes blanket thicket stack timeline ladder searching; do
  check test/scale.stet "$shape(COUNT)" 1000 32 || status=1
done

check test/drawn.stet "drawn(u64(each(0..1000)), COUNT)" 250 32 || status=1
check test/drawn.stet "drawn(u64(each(0..300)), COUNT, 1_000_000)" 250 32 || status=1
check test/drawn.stet "drawn_pins(u64(each(0..300)), COUNT)" 250 32 || status=1
check test/drawn.stet "drawn_cover(u64(each(0..300)), COUNT)" 250 32 || status=1

for events in scattered_events row_of_events; do
  check test/scale.stet "zooming(\"\", $events(COUNT))" 1000 32 || status=1
done

for span in 30 1_000_000_000; do
  check test/scale.stet "pinning(COUNT, $span)" 1000 32 || status=1
done

# Here a search can cost the square root of the entries, which makes the work grow 64 times.
check test/scale.stet "ragged(COUNT)" 1000 64 || status=1

exit $status
