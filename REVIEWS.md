# Reviews
Each is of the program as it was then. Their bugs have since been fixed, but for the names that can
settle a tie. What still holds of the points for the owner is in README.md, as limits.

## 2027-01-09, of 99f2b3e
Four bugs, all in who gets blamed. None is in proved code.

**Tried, with nothing wrong:** odd and broken CSV, hostile names, the tolerance's edge, links, pipes
and wrong options. 20,000 drawn trials with strays, duplicates and far offsets gave no panic and no
change with the rows' order, and each work order that named a side replayed exactly. A million stops
took 3 to 16 seconds, in six shapes. The bugs came from drawn trials with one known bad member.

Each case has `--along 10 --across 8 --heading 1 --plan`, and every dock at `0,0,0`. A number is a
stop's `x_mm`, and its `y_mm` and heading are 0. "3 × -700" is three rows such as `R1,D1,-700,0,0`.

### Bugs
1. **One bad dock gets a good robot blamed, and moved 700 mm.**

   |    | D1              | D2     |
   |----|-----------------|--------|
   | R1 | 3 × -700, 7 × 0 | 10 × 0 |
   | R2 | 3 × -700, 7 × 0 | 10 × 0 |
   | R3 | 2 × -700, 1 × 0 |        |

   - Right: only D1 is at fault, and there's no step (rule 6 in NOTES.md). Every robot aborts at that
     same spot at D1, and R3's other stop was perfect. README.md's limit on two strays that land
     together is for a pairing's only stops.
   - Seen: D1 "often goes astray", but also R3 is "at fault: steady offset", and its perfect stop is
     the one called wild. Step 1 is `Robot R3: 700 mm forward`, with 2 in and 1 out. With the sides
     swapped, a good dock is moved 700 mm.

2. **One bad robot gets a good dock blamed, in a full trial with ten repeats.** R2 to R5 each have
   10 × 0 at each of D1 to D4. R1 has ten stops at each too, of which 5, 6, 6 and 2 are -700, in that
   order of docks, and the rest are 0.
   - Right: only R1 is at fault (rule 6). The other robots' 40 stops at D1 are all perfect, and R1
     aborts at every dock. The trial isn't sparse, so README.md's limits don't cover it.
   - Seen: R1 is blamed, but so is D1, with "Dock at fault: wide scatter" and
     `Inspect Dock D1: wide scatter`. Good equipment was blamed in 12 of 200 drawn trials of this
     shape, where R1 aborted 40% of its stops at random. Aborts of varied lengths can do it too.

3. **A robot that aborts at both of its docks is cleared, and a dock that only it used is blamed.**

   |    | D1              | D2              |
   |----|-----------------|-----------------|
   | R1 | 5 × -700, 5 × 0 | 4 × -700, 6 × 0 |
   | R2 |                 | 10 × 0          |

   - Right: D1 isn't at fault (rule 6). R1 aborts about as often at D2, where R2 never does, so it's
     R1 that needs inspecting.
   - Seen: "Dock at fault: wide scatter" for D1, and "No clear fault of its own" for R1. The only
     inspection is `Inspect Dock D1: wide scatter`.

4. **One 25 mm miss gets a dock blamed.** Each of R1 to R5 has -1 and 1 at each of D1 to D4, but R1
   at D1 has 25 and 0.
   - Right: nobody is at fault (rule 8). It's one stray in 40 stops, and as likely R1's as D1's.
     README.md says that a smaller miss can hide a fault, but not that it can get anyone blamed.
   - Seen: "Dock at fault: wide scatter" for D1, and `Inspect Dock D1: wide scatter`.

### For the owner to decide
These follow README.md or NOTES.md, but could hurt a user. Each was seen.
- **Aborts can become a large step, with no warning.** Should a step of many tolerances be an
  inspection instead? Each of these gives a robot `700 mm forward`:
  - In a full trial of three robots, three docks and three repeats, R1 has 2, 1 and 2 stops at -700.
    Its four perfect stops would then be 700 mm long.
  - A robot's only two stops both abort, at a dock where others pass.
  - R1 to R3 each pass at their own docks. R1 aborts once at D2 and once at D3, and R2 passes once at
    D3. R1 is moved 700 mm forward, and D1 700 mm back.
  - A visitor aborts where one of two good robots also did, at a dock that's 12 mm off. All three
    robots are blamed and adjusted.
- **Repeated aborts can get no step and no inspection,** and show only as lines. That's so if a robot
  and a dock both abort 4 stops of 10, if one of two robots does at two of eight docks, and if a robot
  aborts at one dock and scatters at another. A robot that's 100 mm off, and was tried once, is passed
  over too.
- **Good equipment can be blamed in a sparse trial.** One odd stop that's the only link between two
  parts, which share a 100 mm offset, got two robots and two docks blamed. A very shaky dock with
  eight stops got two good robots blamed for offsets.
- **A smaller miss hides a fault.** With one stop for each of three robots at three docks, R2's one
  20 mm miss hides R1's steady 12 mm.
- **`--shared` can still print the line that the ticket complains of.** If R1 has five stops near 12
  at D1, and R9 at D1 and R1 at D9 each abort once, either side gives
  `2 robots + 2 docks (with R1): 12 mm back (shared: adjust one side only)`. That's NOTES.md's
  question 1.
- **`--shared docks` adjusts a dock whose only stop was aborted,** though nothing shows that it's
  off. That's question 2.
- **Ditto marks lose stops.** If two rows each have just `"` in a column of notes, that's valid CSV
  for one cell, and the second row is part of it. Four rows gave "2 of 3 passed", with no warning.

## 2027-01-09, second review, of dfcd0e1
Five more bugs, all in the verdicts, and none in proved code. The program is the same as above. This
review looked at trials with two faults, with uneven repeats, and with no aborts.

**Tried, with nothing wrong:** the drawn ellipses and heading ticks, against a separate calculation on
1,000 plots. Line numbers after a BOM, blank lines and repeated columns. Odd numbers, joined files, and
`/dev/stdin` and `/dev/stdout` as files. 24,000 drawn trials of 16 kinds gave no panic, and an offset
alone never got good equipment blamed, even a half turn or a meter. In 11,200 of them, mirroring the
stops or adding an unrelated site changed no blame. Rings and lines of 200,000 stops, 20,000 lone pairs
and a work order of 35,000 steps each took at most 10 seconds.

The cases are written as above. "15 × (14, 16)" is 30 stops, half at 14 and half at 16.

### Bugs
1. **One shaky robot hides another robot's plain fault, in a full trial.** Each robot has these stops
   at each of D1 to D4:

   | R1           | R2 and R3   | R4            |
   |--------------|-------------|---------------|
   | 2 × (11, 13) | 2 × (-1, 1) | 2 × (-30, 30) |

   - Right: R1 is at fault for a steady offset, with the step `Robot R1: 12 mm back`, as it is without
     R4's rows. All its 16 stops fail within a circle of 1 mm, where R2 and R3 always pass. Telling
     that from scatter is SPEC.md's first job, and README.md only warns of sparse trials.
   - Seen: R1 reads "0 of 16 passed" and "No clear fault of its own", and its correction "may be
     chance". The work order has no step, and only inspects R4. With normal scatter, of 20 mm for R4
     and 1.5 mm for the rest, and three repeats, R1 was missed in 51 of 200 drawn trials.
   - It hides scatter too. At each of D1 to D4, give R1 5 × (-40, 40), R2 5 × (-15, 15), and R3 to R5
     5 × (-1, 1). R2 passes 0 of 40, reads "No clear fault of its own", and isn't inspected.
   - Both follow the thresholds under "Other rules" in NOTES.md, so a fix has to change those lines.

2. **One bad pairing gets a good robot blamed and adjusted, if its dock is the busy one.**

   |          | D1            | Each of D2 to D4 |
   |----------|---------------|------------------|
   | R1       | 15 × (14, 16) | 0                |
   | R2 to R4 | 15 × (-1, 1)  | 0                |

   - Right: nobody is at fault (rule 8), and R1's offset "changes from dock to dock", as it does with
     ten stops each at D1. R1 is perfect at three of its four docks. README.md says that a smaller miss
     can hide a fault, but not that it can get anyone blamed.
   - Seen: "Robot at fault: steady offset", and Step 1 is `Robot R1: 13.6 mm back`. R1 would then fail
     at all three of the docks where it was perfect.

3. **A pairing that fails every time is reported by no verdict.**

   |    | D1            | D2           | D3           |
   |----|---------------|--------------|--------------|
   | R1 | 15 × (19, 21) | 0            | 0            |
   | R2 | 0             | 15 × (-1, 1) | 0            |
   | R3 | 0             | 0            | 15 × (-1, 1) |

   - Right: R1's and D1's cards say that the offset changes with the partner, as NOTES.md has it for a
     robot that's "only off at some docks". They do with ten stops at each robot's own dock, so more
     evidence makes the warning go away.
   - Seen: 30 stops fail, at twice the tolerance, and every card reads "No clear fault of its own" or
     "No clear shared fault". The work order has no step and no inspection.

4. **One shaky dock is cleared, and a good robot is blamed for its scatter.**

   |    | D1           | D2       | D3      |
   |----|--------------|----------|---------|
   | R1 | 0, 0, 32     | 0, 0, -1 | 0, 0, 1 |
   | R2 | 0, -100, -40 | 3 × 0    | 3 × 0   |
   | R3 | -100, 10, 10 | 3 × 0    | 3 × 0   |

   - Right: R2 isn't at fault (rule 6). Every robot misses at D1, and nobody misses elsewhere.
   - Seen: "Robot at fault: wide scatter" for R2, and "No clear fault of its own" for D1. The only
     inspection is `Inspect Robot R2: wide scatter`. It may share a cause with bugs 3 and 4 of the
     first review. Good equipment was blamed in 4 of 2,700 drawn trials that had every pairing, and
     one member that scattered.

5. **Renaming two robots changes who is blamed.** R1 to R5 each have one 0 at D2 and one at D3. The
   other rows are `R1,D1,0,0,3.3`, `R2,D1,0,0,-3`, `R3,D1,10,0,0`, `R4,D1,0,0,0` and `R5,D1,40,0,0`.
   - Right: the same verdicts if R1 and R5 swap names, since the measurements are the same.
   - Seen: as given, no stop is wild, and it's `Inspect Dock D1: wide scatter`. With the names swapped,
     the 40 mm stop is wild, D1 is cleared, and it's
     `Inspect 5 robots + 3 docks (with R1): wide scatter`. Renaming changed 1 of 11,200 drawn trials.

### For the owner to decide
Each was seen.
- **A trial of one stop each gets no step, however plain.** One robot stops once at each of 50 docks,
  always 19 or 21 mm long. Every card reads "Too few stops to judge". The same goes for 50 robots at
  one dock. Should so many stops that agree show a shared offset?
- **A tie is silent.** With two robots at two docks, R1 12 mm long and D1 12 mm short, half the stops
  fail. No card has a fault or says that it can't tell, and there's no step or inspection.
- **A shaky robot and a shaky dock hide each other.** With 5 robots, 4 docks and 10 repeats, R1 and D1
  each scatter by 15 mm and never pass. Only the whole group is inspected. If D1 scatters by 30 mm, it
  alone is inspected. README.md gives this limit only for going astray.
- **The only good robot can be the one at fault.** If three robots are 15 mm long, a perfect fourth
  "differs from its peers". One stop of its 19 that's 9 mm to the side makes that "at fault: offset and
  wide scatter", while the three that never pass are cleared.
- **Rows that are pasted in twice count as repeats,** with no warning. One abort becomes a pairing
  that's "far off", and a shaky robot's group lost its inspection for wide scatter.
- **Three corrections that only gain together give no step,** as README.md says. Every stop is 20 mm
  long, two robots are 20 mm to either side, and two docks are turned 3° either way. All five faults
  are inspected as "offset left as it is", with no amounts, though mending them would pass every stop.
- **Aborts make a very large group slow.** 18,000 stops that link 3,000 robots to about as many docks
  took 33 seconds, and 226 with one stop in 20 aborted. README.md says 50. With 1,000 of each, it's 2.
