#!/bin/sh
# Runs the built program, $PROGRAM, on real files and pipes. It starts in an empty folder.
set -eu

printf 'dock,x_mm,y_mm,heading_deg\nD1,100,200,90\n' > docks.csv
printf 'robot,dock,x_mm,y_mm,heading_deg\nR1,D1,100,208,90\nR1,D1,108,200,90\n' > stops.csv

"$PROGRAM" docks.csv stops.csv --along 10 --across 5 --heading 1 -o saved.svg
grep -qF '1 of 2 passed' saved.svg

"$PROGRAM" docks.csv stops.csv --along 10 --across 5 --heading 1 | cmp - saved.svg

"$PROGRAM" --help | grep -q usage
