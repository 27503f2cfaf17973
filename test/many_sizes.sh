#!/bin/bash
# Sixty overlapping clouds take only a few times as long when each has its own size of droplet.
# This compares processor time, so that a slow or busy machine doesn't matter.
set -e

# The droplets start at 0.03 mm, and each cloud's are $1 times the size of the one before's.
scene() {
  awk -v growth="$1" 'BEGIN {
    print "{\"moon\": [{\"time\": \"23:00\", \"azimuth\": 180, \"altitude\": 25}],"
    print "\"viewpoints\": [{\"name\": \"A\", \"at\": [0, 0, 2]}], \"spray\": ["
    for (i = 0; i < 60; i++) {
      printf "%s{\"center\": [%d, %d, %d], \"radii\": [30, 25, 25], ",
        i ? "," : "", i * 37 % 80 - 40, 40 + i * 13 % 50, i * 7 % 30
      printf "\"droplet_mm\": %.4f, \"visibility\": 1000}\n", 0.03 * growth ^ i
    }
    print "]}"
  }'
}

scene 1 > alike.json
scene 1.07 > mixed.json

TIMEFORMAT=%0U
seconds=$({ time "$PROGRAM" alike.json > alike; } 2>&1)
(ulimit -t $((8 * (seconds + 1))) && "$PROGRAM" mixed.json > mixed)
grep -q '^\* 23:00' alike
grep -q '^\* 23:00' mixed
