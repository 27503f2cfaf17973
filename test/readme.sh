#!/bin/sh
# README.md's examples print what it shows.
set -e
top=$(dirname "$0")/..

# Prints the README's block number $2, of those that are marked $1.
block() {
  awk -v mark="\`\`\`$1" -v wanted="$2" '
    $0 == "```" { inside = 0 }
    inside && count == wanted { print }
    $0 == mark { inside = 1; count++ }' "$top/README.md"
}

block json 1 > scene.json
"$PROGRAM" scene.json --out tmp/night > printed
block text 1 | cmp - printed
cmp printed tmp/night/timetable.txt
test -s tmp/night/1-footbridge-2300.ppm

test "$("$PROGRAM" scene.json --out tmp/50 --lens 50 -w 30 | tail -n 1)" = "$(block text 2)"
test "$("$PROGRAM" "$top/examples/falls.json" --plan | sed -n '/^Route/,/^$/p')" = "$(block text 3)"
