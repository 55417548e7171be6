# Reviews

## 2027-01-09, of 99f2b3e
Four bugs, all in who gets blamed. None is in proved code.

**Tried, with nothing wrong:** odd and broken CSV, hostile names, the tolerance's edge, links, pipes
and wrong options. 20,000 drawn trials with strays, duplicates and far offsets gave no panic and no
change with the rows' order, and each work order that named a side replayed exactly. A million stops
took 3 to 16 seconds, in six shapes. The bugs came from drawn trials with one known bad member.

Each case has `--along 10 --across 8 --heading 1 --plan`, and every dock at `0,0,0`. A number is a
stop's `x_mm`, and its `y_mm` and heading are 0. "3 × -700" is three rows such as `R1,D1,-700,0,0`.

### Bugs
1. **One bad dock gets a good robot blamed, and moved 700 mm.**

   |    | D1              | D2     |
   |----|-----------------|--------|
   | R1 | 3 × -700, 7 × 0 | 10 × 0 |
   | R2 | 3 × -700, 7 × 0 | 10 × 0 |
   | R3 | 2 × -700, 1 × 0 |        |

   - Right: only D1 is at fault, and there's no step (rule 6 in NOTES.md). Every robot aborts at that
     same spot at D1, and R3's other stop was perfect. README.md's limit on two strays that land
     together is for a pairing's only stops.
   - Seen: D1 "often goes astray", but also R3 is "at fault: steady offset", and its perfect stop is
     the one called wild. Step 1 is `Robot R3: 700 mm forward`, with 2 in and 1 out. With the sides
     swapped, a good dock is moved 700 mm.

2. **One bad robot gets a good dock blamed, in a full trial with ten repeats.** R2 to R5 each have
   10 × 0 at each of D1 to D4. R1 has ten stops at each too, of which 5, 6, 6 and 2 are -700, in that
   order of docks, and the rest are 0.
   - Right: only R1 is at fault (rule 6). The other robots' 40 stops at D1 are all perfect, and R1
     aborts at every dock. The trial isn't sparse, so README.md's limits don't cover it.
   - Seen: R1 is blamed, but so is D1, with "Dock at fault: wide scatter" and
     `Inspect Dock D1: wide scatter`. Good equipment was blamed in 12 of 200 drawn trials of this
     shape, where R1 aborted 40% of its stops at random. Aborts of varied lengths can do it too.

3. **A robot that aborts at both of its docks is cleared, and a dock that only it used is blamed.**

   |    | D1              | D2              |
   |----|-----------------|-----------------|
   | R1 | 5 × -700, 5 × 0 | 4 × -700, 6 × 0 |
   | R2 |                 | 10 × 0          |

   - Right: D1 isn't at fault (rule 6). R1 aborts about as often at D2, where R2 never does, so it's
     R1 that needs inspecting.
   - Seen: "Dock at fault: wide scatter" for D1, and "No clear fault of its own" for R1. The only
     inspection is `Inspect Dock D1: wide scatter`.

4. **One 25 mm miss gets a dock blamed.** Each of R1 to R5 has -1 and 1 at each of D1 to D4, but R1
   at D1 has 25 and 0.
   - Right: nobody is at fault (rule 8). It's one stray in 40 stops, and as likely R1's as D1's.
     README.md says that a smaller miss can hide a fault, but not that it can get anyone blamed.
   - Seen: "Dock at fault: wide scatter" for D1, and `Inspect Dock D1: wide scatter`.

### For the owner to decide
These follow README.md or NOTES.md, but could hurt a user. Each was seen.
- **Aborts can become a large step, with no warning.** Should a step of many tolerances be an
  inspection instead? Each of these gives a robot `700 mm forward`:
  - In a full trial of three robots, three docks and three repeats, R1 has 2, 1 and 2 stops at -700.
    Its four perfect stops would then be 700 mm long.
  - A robot's only two stops both abort, at a dock where others pass.
  - R1 to R3 each pass at their own docks. R1 aborts once at D2 and once at D3, and R2 passes once at
    D3. R1 is moved 700 mm forward, and D1 700 mm back.
  - A visitor aborts where one of two good robots also did, at a dock that's 12 mm off. All three
    robots are blamed and adjusted.
- **Repeated aborts can get no step and no inspection,** and show only as lines. That's so if a robot
  and a dock both abort 4 stops of 10, if one of two robots does at two of eight docks, and if a robot
  aborts at one dock and scatters at another. A robot that's 100 mm off, and was tried once, is passed
  over too.
- **Good equipment can be blamed in a sparse trial.** One odd stop that's the only link between two
  parts, which share a 100 mm offset, got two robots and two docks blamed. A very shaky dock with
  eight stops got two good robots blamed for offsets.
- **A smaller miss hides a fault.** With one stop for each of three robots at three docks, R2's one
  20 mm miss hides R1's steady 12 mm.
- **`--shared` can still print the line that the ticket complains of.** If R1 has five stops near 12
  at D1, and R9 at D1 and R1 at D9 each abort once, either side gives
  `2 robots + 2 docks (with R1): 12 mm back (shared: adjust one side only)`. That's NOTES.md's
  question 1.
- **`--shared docks` adjusts a dock whose only stop was aborted,** though nothing shows that it's
  off. That's question 2.
- **Ditto marks lose stops.** If two rows each have just `"` in a column of notes, that's valid CSV
  for one cell, and the second row is part of it. Four rows gave "2 of 3 passed", with no warning.
