#!/bin/sh
# Runs the built program, $PROGRAM, on the example scene. It starts in an empty folder.
set -e
example=$(dirname "$0")/../examples/falls.json

"$PROGRAM" "$example" --out night --width 300 > printed
cmp printed night/timetable.txt
test "$(grep -c '^[ *] [0-9][0-9]:[0-9][0-9]  ' printed)" = 33
grep -qx '1. Footbridge: the longest arc is at 23:00' printed
test "$(ls night/*.ppm | wc -l)" -eq 33
test "$(wc -c < night/1-footbridge-2300.ppm)" -eq $((15 + 300 * 200 * 3))

"$PROGRAM" "$example" --plan --out plan --width 30 > printed
cmp printed plan/timetable.txt
grep -qx '1. Footbridge: the longest arc is at 22:19' printed
test "$(ls plan/*.ppm | wc -l)" -eq "$(grep -c '^[ *] [0-9][0-9]:[0-9][0-9]  ' printed)"
test "$(sed -n '/^Route/,/^$/p' printed)" = "Route, with 10 min for each move
  20:02-22:33  Footbridge, up to 131.0°
  22:44-03:29  East ledge, up to 134.6°
  03:40-05:00  Meadow, up to 38.8°"

# A lens adds one line, and changes no entry, star, route or file name.
"$PROGRAM" "$example" --plan --out lens --width 30 --lens 600 > printed
cmp printed lens/timetable.txt
sed '$d' printed | cmp - plan/timetable.txt
test "$(tail -n 1 printed)" = "The pictures' lens is 600 mm, and takes in 3.4° by 2.3°."
test "$(ls lens)" = "$(ls plan)"

code=0
"$PROGRAM" missing.json 2> error || code=$?
test "$code" = 2
grep -q 'no such file or folder' error
