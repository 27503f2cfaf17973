#!/bin/bash
# The longest night that a plan can have takes about as long as listing its minutes. It compares
# processor time, so that a slow or busy machine doesn't matter.
set -e

# The moon stays put, and is listed every $1 minutes from noon to 11:59. Every viewpoint is in the
# same place, so that the search for the route meets a tie at every step.
scene() {
  awk -v step="$1" 'BEGIN {
    printf "{\"moon\": ["
    for (m = 0; m < 1439; m += step) {
      printf "{\"time\": \"%d:%02d\", \"azimuth\": 170, \"altitude\": 25},\n", (12 + m / 60) % 24, m % 60
    }
    print "{\"time\": \"11:59\", \"azimuth\": 170, \"altitude\": 25}], \"viewpoints\": ["
    for (v = 1; v <= 4; v++) printf "%s{\"name\": \"Bench %d\", \"at\": [0, 0, 2]}", (v > 1 ? "," : ""), v
    print "], \"spray\": [{\"center\": [0, 55, 5], \"radii\": [60, 25, 40], \"droplet_mm\": 0.5}]}"
  }'
}

scene 1 > listed.json
scene 120 > sparse.json

TIMEFORMAT=%0U
seconds=$({ time "$PROGRAM" listed.json > listed; } 2>&1)
(ulimit -t $((2 * (seconds + 1))) && "$PROGRAM" sparse.json --plan --walk 0 > planned)

test "$(grep -c '^[ *] [0-9][0-9]:[0-9][0-9]  ' planned)" = $((4 * 13))
test "$(grep -vxFf listed planned)" = "Route, with 0 min for each move
  12:00-11:59  Bench 1, up to 124.4°"
