#!/bin/sh
# The most times that a scene can have: a position of the moon for every minute of the day.
set -e

awk 'BEGIN {
  printf "{\"moon\": ["
  for (m = 0; m < 1440; m++) {
    printf "%s{\"time\": \"%d:%02d\", \"azimuth\": %.2f, \"altitude\": %.2f}",
      m ? "," : "", m / 60, m % 60, m / 4, -50 * cos(m * 3.14159 / 720)
  }
  print "],"
}' > scene.json
sed -n '/"viewpoints"/,$p' "$(dirname "$0")/../examples/falls.json" >> scene.json

"$PROGRAM" scene.json > printed

# Each of the 1,440 times has a line for each of the 3 viewpoints.
grep '^[ *] [0-9][0-9]:[0-9][0-9]  ' printed | cut -c 3-7 | sort | uniq -c > counts
test "$(wc -l < counts)" -eq 1440
test "$(awk '$1 != 3' counts)" = ""
test "$(grep -c '^\*' printed)" = 3
