# Robot Docking Scatter

`dockscatter` reads where robots stopped in a docking trial, and tells you what to fix. It separates
steady offsets from random scatter, and says whether a robot or a dock is at fault. It makes a picture
for the engineer, and a work order for the technician. Read the [known limits](#known-limits) before
you act on either.

## Try it on the sample
The sample is made up. R2 stops long, R4 stops turned, R3 scatters, the Conveyor dock is off to one
side, and R5 and Cold-store were only tested with each other. From this folder, build the program and
make the picture:

    stet build
    tmp/main sample/docks.csv sample/stops.csv --along 10 --across 8 --heading 1 -o plot.svg

The second command prints nothing. Open plot.svg in a browser. Its title is "Robot docking: 106 of 144
passed", and it finds these faults:

| Card | Verdict |
|-|-|
| Robot R2 | Robot at fault: steady offset |
| Robot R3 | Robot at fault: wide scatter |
| Robot R4 | Robot at fault: steady offset |
| Dock Conveyor | Dock at fault: steady offset |
| R5 + Cold-store | Shared offset: can’t tell robot from dock |

Now ask for the work order:

    tmp/main sample/docks.csv sample/stops.csv --along 10 --across 8 --heading 1 --plan

It prints this:

    106 of 144 passed
    Step 1: 15 in, 0 out, 121 would pass
      Robot R2: 9.9 mm back, 0.03° counterclockwise
    Step 2: 11 in, 0 out, 132 would pass
      Dock Conveyor: 0.1 mm back, 7.5 mm left, 0.03° clockwise
    Step 3: 6 in, 0 out, 138 would pass
      R5 + Cold-store: 8.5 mm forward, 7 mm right, 0.04° clockwise (shared: adjust one side only)
    Step 4: 4 in, 0 out, 142 would pass
      Robot R4: 0.2 mm forward, 0.84° clockwise
    Inspect Robot R3: wide scatter
    Line 75: R3 at Conveyor, 10.6 mm back
    Line 78: R3 at Conveyor, 8.1 mm right

## Run your own trial
You need two CSV files with these columns. Any others are ignored.

    dock,x_mm,y_mm,heading_deg          robot,dock,x_mm,y_mm,heading_deg
    Charger,1200,800,180                R1,Charger,1202.2,800.2,180.20

A dock's row is the pose of a perfectly parked robot, and a stop's row is the pose that was measured.
Headings turn counterclockwise from the x axis, and y is 90° counterclockwise from x. A dock may face
any way, but one that can be entered two ways needs two names.

- `--along` and `--across` are the tolerance in millimeters, and `--heading` in degrees. Each is to
  either side, and applies to all the docks. A stop on the edge passes.
- `-o FILE` saves the picture, which is otherwise printed.
- `--plan` prints the work order, and then the picture is only made with `-o`.
- `--shared docks` or `--shared robots` says which side takes shared corrections. It needs `--plan`.

The exit code is 1 for bad data, 2 for a wrong command line or a file that can't be read, and 3 if
the output can't be written.

## Read the results
A *pairing* is one robot at one dock, and a *group* is the robots and docks that stops link together.
Each stop is fitted as its robot's offset, plus its dock's, plus one that its group shares. No trial
can tell "every robot stops 5 mm long" from "every dock is 5 mm off", so that offset goes to the group.
A robot is only judged alone if a *peer*, another robot, stopped at one of its docks. The same goes for
a dock. A *lone pair* is a robot and a dock that were only tested together.

A *wild* stop, such as an aborted approach, is left out of the fit, and so is a whole pairing that's
far off. Both are still drawn and counted. A robot or a dock with too many wild stops "often goes
astray". One that scatters widely is *shaky*, and the others are fitted and judged without it.
[NOTES.md](NOTES.md) has the exact rules.

**The picture** ranks the corrections by how many failed stops each alone would have brought inside,
beside how many passes it would have lost. A gray one may be chance. Below that, each robot, dock and
group has a card with a target, in the dock's frame. It shows the stops with their heading ticks, the
tolerance box, the smallest enclosing circle, an arrow for the offset, and an ellipse for the scatter.
Stops far from the ellipse usually show a partner's offset. A red pointer on the rim shows the
direction of a left-out stop that's beyond it.

**The work order** has three kinds of entry, in this order:
- A **step** says how to move a robot's, a dock's or a group's stops. It's counted on the measured
  stops, with the earlier steps made, and the greatest gain comes first. An offset that's slight, or
  may be chance, is never a step. For a group, adjust its robots or its docks, and not both. With
  `--shared`, each one on that side gets a line with the whole movement. One that also has a
  correction of its own needs both.
- **Inspect** lists each fault that no step mends, and then each pairing that's far off.
- A **line** is a row of the stops' file that would still fail, with where it would then be on the
  axes that are out. It says if the stop is wild, is in a far pairing, or passed before the steps.

## What's proved, and what's tested
The counts are proved, and so are some limits on who can be blamed. **That the right robot or dock is
blamed is only tested.** The proofs start from stops that are already in their docks' frames, and
rounded to 0.001 mm and 0.001°. They hold whichever stops are left out of the fit, and those don't
count against being a lone pair.

**These are proved of the picture:**
- A stop passes, and gets the mark of a pass, exactly when its position and its heading are in
  tolerance.
- The counts of passes and of wild stops are exact, overall and on each card. So are the total that
  were left out, and the count of all the stops that would fail with every fitted offset taken away.
- A robot or a dock has a card exactly when it has a peer. It has all of its stops and no others. A
  group's has its robots' stops, and no stop is in two groups'.
- Each enclosing circle contains all of its card's stops.
- A robot or a dock is only blamed, ranked or corrected alone if stops in the fit compare it with a
  peer, so neither of a lone pair is. It's only at fault for an offset if one of its stops in the fit
  failed. Its verdict says "at fault" exactly when it was judged to be, and names the right side.
- A group's verdict never says "at fault" or mentions just one side, and its correction is noted as
  shared. A lone pair's verdicts never mention just one side, unless it has a far pairing elsewhere.
- The correction for a group, or for a robot or a dock that was compared, is its fitted offset,
  rounded, and its two counts are exact. Every correction that brings a stop inside is ranked, and none
  above one that brings in more.

**These are proved of the work order:**
- Each step is made of the picture's corrections, for offsets that were judged to be a fault, steady,
  or different from their peers'.
- A step's three counts are exact. The stops that are listed are exactly those that would still fail,
  in order and where they would then be. Both assume that a group's robots are adjusted, unless
  `--shared` gave its step to its docks.
- A group's step goes to the side that `--shared` chose, and to no other. Without it, or for a lone
  pair's group, it goes to neither. Neither of a lone pair is adjusted or inspected alone.
- Each robot, dock or group that's judged to be at fault is adjusted or inspected, and nothing else is
  inspected but far pairings. An inspection lists all of its faults, except an offset that has its own
  step. That counts as mended, even if stops still fail.

**Every run checks** that each step gains, that nobody is offered two groups' corrections, that no
number overflows and that no index is out of range. It also checks that leaving stops out puts nobody
outside every group. Given that, it's proved that every robot, dock and stop is on a group's card. A
failed check stops the run, with no work order, and with no picture unless it was already saved.

**The rest is only tested:**
- The tests cover reading the files and the options, rotating the stops, drawing the picture and wording
  the work order, with its amounts and line numbers. A script that shares no code with the program
  recounts the picture and carries out the work order, for the sample and for 300 drawn trials.
- They cover the groups, which stops are left out, the fit and its rounding, the ellipses, who is shaky
  and who is at fault. Blame is tried on every table of three robots and three docks, and on thousands
  of drawn trials with an offset, a shaky member, aborts, a stray or a bad pairing. Who often goes
  astray is compared with a plain model.
- They cover the order of the inspections, the far pairings among them, and that a circle is the
  smallest, to 0.002 mm. The choice of steps is compared with a plain model.

## Known limits
What's said of a robot goes for a dock too. More stops and more pairings settle most of these.

**These could send a technician to good equipment, or give a wrong amount:**
- **Aborts can become a large step, so check any step of many tolerances.** It can happen if under a
  quarter of a pairing's stops passed, or it has only one or two. A robot that aborts at one spot, in 8
  stops of 10 at one dock and 6 at the others, is taken to be far off.
- The only good robot can be blamed. If three are 15 mm long, a perfect fourth differs from its peers,
  and one failed stop on any axis makes that a fault.
- A shaky robot with few stops, or that's the only link, can hide faults or make false offsets. In drawn
  sparse trials, that got about one good robot or dock in 400 blamed.
- A miss that's too small to be wild can change a step's amount or hide a fault, most of all in a small
  trial or a busy pairing. With three robots once each at three docks, one 20 mm miss hides another's
  steady 12 mm. In a robot's only pairing, such a miss is taken as its offset.
- A robot's only stop is taken as its offset if any other at that dock landed near it, even a wild
  one. If it and one of two good robots abort alike, at a dock that's off, all three are blamed.
- Strays that land together, as a pairing's only stops, look like a far pairing, or like an offset if
  it's a robot's only pairing. A far pairing that was tried once looks like a stray.
- Two strays or more can vouch for each other in a sparse trial. Where each robot kept to its own dock,
  three changed the blame in 9% to 18% of trials.
- A bad stop or pairing that's the only link can get others blamed, where they share a large offset.
- Where a robot and a dock are both turned a quarter turn or more, and nothing was repeated, one turned
  stray can hide their faults or get another blamed.
- Where stops are equally suspect, the names can settle which is wild, and very rarely who is blamed.
- With `--shared`, a robot whose only stop was wild takes its group's correction, though nothing shows
  that it's off. "Adjust one side only" is counted on the robots, so if you adjust the docks, a left-out
  stop between two groups won't end up where its line says.
- Rows that are pasted in twice count as repeats, so one abort can become a far pairing. Two rows with
  a ditto mark, `"`, in a column of notes lose the stops between them. Neither gets a warning.

**These can leave a fault unreported:**
- One stop each gets no step, even if one robot is 20 mm long at 50 docks. A robot that's far off, and
  was tried once, goes unblamed. A lone pair with just two stops keeps both, even if one is a stray.
- A tie is silent. With two robots at two docks, one robot 12 mm long and one dock 12 mm short, no card
  has a fault.
- Where the stops can't say what's off, the smaller offsets are believed. A robot with one perfect stop
  and one 700 mm short is taken to be good. So is one whose fault cancels its own dock's, if just one
  other pairing says otherwise, even as the only link.
- A robot that really is far off gets no step if a quarter of its stops passed at each dock.
- A robot and a dock that both abort can hide each other, as with 4 stops of 10 among four of each.
  Docks that only seem to go astray by one robot's stops can excuse it, as when one of two robots aborts
  that often at two of eight docks. One that aborts at just one dock, and scatters at just one other, is
  blamed for neither. The work order still lists the stops.
- A shaky robot with few repeats, or with nearly all its stops at one dock, may only get its group
  inspected, as does one pairing that scatters. Two with few repeats can hide each other. If it's the
  only peer of one that's off, that offset may go to the group.
- Without repeats, scatter takes misses at three docks, and two peers. With two peers and 20 docks it
  was found 7 times in 10, and with few docks it's often missed. An offset that changes from dock to
  dock looks the same.
- Steps are chosen one or two at a time, so another set may pass more stops. Three corrections that
  only gain together are inspected, with no amounts.

**Large trials are slow.** A million stops take 4 to 11 seconds, for the work order or for an SVG of
about 110 MB. The time grows with the cube of a group's robots or docks, whichever are fewer: 1 second
for 1,000 of each, and 50 for 3,000. Shaky members can make it two or three times as long. With them or
with aborts, 3,000 of each took four to six minutes.
