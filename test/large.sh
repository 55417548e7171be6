#!/bin/sh
# Runs a trial of 200,000 stops, by 500 robots at 200 docks, in which only R7 and D9 are off.
set -eu

awk 'BEGIN {
  print "dock,x_mm,y_mm,heading_deg"
  for (dock = 0; dock < 200; dock++) print "D" dock "," dock * 3000 ",0,90"
}' > docks.csv

# Each robot stops twice at each dock, with opposite noise, so the true offsets are exact.
awk 'BEGIN {
  srand(1)
  print "robot,dock,x_mm,y_mm,heading_deg"
  for (robot = 0; robot < 500; robot++) for (dock = 0; dock < 200; dock++) {
    x = dock * 3000 + (dock == 9 ? 15 : 0)
    y = robot == 7 ? 15 : 0
    dx = 4 * rand() - 2; dy = 4 * rand() - 2; turn = rand() - 0.5
    for (sign = -1; sign <= 1; sign += 2)
      printf "R%d,D%d,%.2f,%.2f,%.2f\n", robot, dock, x + sign * dx, y + sign * dy, 90 + sign * turn
  }
}' > stops.csv

"$PROGRAM" docks.csv stops.csv --along 10 --across 10 --heading 1 -o plot.svg
grep -qF '198,602 of 200,000 passed' plot.svg
test "$(grep -c 'at fault' plot.svg)" = 2
grep -qF '>15 mm back<' plot.svg
grep -qF '>15 mm left<' plot.svg

# Every thousandth stop is aborted, which leaves its pairing with just one good one. They're all at
# D99 and D199, and are a tenth of those docks' stops.
awk -F, -v OFS=, 'NR % 1000 == 0 { $4 -= 700 } { print }' stops.csv > aborted.csv
"$PROGRAM" docks.csv aborted.csv --along 10 --across 10 --heading 1 -o plot.svg
grep -qF ': 200 wild stops.' plot.svg
test "$(grep -c 'at fault' plot.svg)" = 4
test "$(grep -c 'Dock at fault: often goes astray' plot.svg)" = 2
grep -qF '>15 mm back<' plot.svg
grep -qF '>15 mm left<' plot.svg

# Each of the two steps leaves their pairing to the other. D99's and D199's aborted stops remain.
"$PROGRAM" docks.csv aborted.csv --along 10 --across 10 --heading 1 --plan > plan.txt
head -n 7 plan.txt > top.txt
cmp top.txt - <<END
198,403 of 200,000 passed
Step 1: 998 in, 0 out, 199,401 would pass
  Dock D9: 15 mm left
Step 2: 399 in, 0 out, 199,800 would pass
  Robot R7: 15 mm back
Inspect Dock D99: often goes astray
Inspect Dock D199: often goes astray
END
test "$(grep -c '^Line [0-9]*000: .* back (wild)$' plan.txt)" = 200
test "$(wc -l < plan.txt)" = 207

# Every stop is now 20 mm farther along too, and the 200 docks take that between them.
awk -F, -v OFS=, 'NR > 1 { $4 += 20 } { print }' stops.csv > long.csv
"$PROGRAM" docks.csv long.csv --along 10 --across 10 --heading 1 --plan --shared docks > plan.txt
{
  echo '0 of 200,000 passed'
  echo 'Step 1: 198,602 in, 0 out, 198,602 would pass'
  seq 0 199 | sed 's/.*/  Dock D&: 20 mm back (shared)/'
  echo 'Step 2: 998 in, 0 out, 199,600 would pass'
  echo '  Dock D9: 15 mm left'
  echo 'Step 3: 400 in, 0 out, 200,000 would pass'
  echo '  Robot R7: 15 mm back'
} | cmp plan.txt -
