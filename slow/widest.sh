#!/bin/sh
# Draws the widest picture that's allowed, with no lens and with the longest. Run it in an empty
# folder, with the built program's path in PROGRAM. It takes a few minutes, and about 550 MB.
set -e

echo '{"moon": [{"time": "23:00", "azimuth": 145.5, "altitude": 31.1}],
  "viewpoints": [{"name": "Footbridge", "at": [35, 5, 4]}],' > scene.json
sed -n '/"cliffs"/,$p' "$(dirname "$0")/../examples/falls.json" >> scene.json

for lens in "" --lens=600; do
  rm -rf night
  "$PROGRAM" scene.json --out night --width 12000 $lens > /dev/null
  test "$(wc -c < night/1-footbridge-2300.ppm)" -eq $((18 + 12000 * 8000 * 3))
done
