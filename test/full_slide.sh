#!/bin/sh
# Scans a whole slide at full resolution with the built demo, with and without interruptions.
set -e
work=$(mktemp -d)
trap 'rm -r "$work"' EXIT
stet build demo/main.stet -o "$work/demo"

"$work/demo" "$work/smooth.ppm" --dpi 4000 > "$work/smooth.txt"
"$work/demo" "$work/interrupted.ppm" --dpi 4000 --row-time 50ms > "$work/interrupted.txt"

grep -q '^0 stops, ending at 2000 ' "$work/smooth.txt"
grep -Eq '^[0-9]{3} stops, ending at 200 ' "$work/interrupted.txt"
test "$(wc -c < "$work/smooth.ppm")" -eq $((19 + 3780 * 5670 * 6))
cmp "$work/smooth.ppm" "$work/interrupted.ppm"
