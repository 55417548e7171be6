# Robot Docking Scatter

`dockscatter` turns the stops measured in a docking trial into one SVG. It shows where robots really
stop, separates steady offsets from random scatter, and says whether a robot or a dock is at fault.

    stet build
    tmp/main sample/docks.csv sample/stops.csv --along 10 --across 8 --heading 1 -o plot.svg

`--along` and `--across` are the tolerance in millimeters, and `--heading` in degrees, each to either
side. Without `-o`, the SVG is printed. With `--plan`, a work order is printed, and the picture is
only made with `-o`. `--shared docks` or `--shared robots` says which side takes the work order's
shared corrections. The exit code is 1 for bad data, 2 for a wrong command line or a file that can't
be read, and 3 if the picture or the work order can't be written.

## The files
Both are CSV, and other columns are ignored. A dock's row is the pose of a perfectly parked robot,
and a stop's row is the pose that was measured. Headings turn counterclockwise from the x axis, and
y is 90° counterclockwise from x.

    dock,x_mm,y_mm,heading_deg          robot,dock,x_mm,y_mm,heading_deg
    Pack-1,9000,14200,90                R1,Pack-1,9001.2,14197.5,90.31

**Every row is taken as a stop of its own.** Rows that are pasted in twice count as repeats, with no
warning, so one abort can become a pairing that's far off. Ditto marks lose stops: if two rows each have
just `"` in a column of notes, CSV makes all that's between them one cell.

The sample is made up. R2 stops long, R4 stops turned, R3 scatters, the Conveyor dock is off to one
side, and R5 and Cold-store were only tested with each other.

## The picture
- **The corrections** are ranked by how many failed stops each alone would have brought inside,
  beside how many passes it would have lost. A gray one may be chance.
- **Each robot and dock has a target,** in the dock's frame. It has the stops with their heading
  ticks, the tolerance box, the smallest enclosing circle, an arrow for its own offset, and an
  ellipse for its scatter. Stops far from the ellipse usually show a partner's offset.
- **A stop that's left out of the fit doesn't set the scale.** If it's beyond the rim, a red pointer
  on the rim shows its direction. The circle and its stated radius still take it in, and the circle is
  cut off at the rim.
- **Robots and docks that are linked by stops also have a target together,** for any offset that
  they share. A robot or a dock with nothing to be compared with appears only there. A stop that's
  left out of the fit isn't a link, and is drawn with its robot's group. One whose only comparison is
  such a stop keeps its own target, but is never blamed or corrected alone. One whose only stop is
  wild is drawn with its partner's group.

Each stop is fitted by least squares as its robot's offset, plus its dock's, plus a shared one.
NOTES.md says how those are told apart, and what counts as a fault.

**A shaky robot or dock is set aside,** and the others are fitted and judged without its stops, so their
faults get the steps that they would without its rows. Its stops are still in their plots, counts and
ellipses. With too few repeats it can be set aside without being blamed, and then only its group may be
inspected. If it's the only peer of one that's off, that offset is shared with the group, unless the
shaky one has enough stops to show whose it is.

**A shaky robot or dock can mislead a sparse trial.** If it has few stops, or is the only link
between others, its scatter can hide their faults, or pass for an offset, its own or theirs. In drawn
sparse trials with one shaky member, about one good robot or dock in 400 was blamed. Two that are shaky
can still hide each other, where they have few repeats. More stops settle it.

**One stop or one pairing isn't enough for blame,** if there are others to go by. An offset has to be
clear without a busy pairing that the rest disagree with, and the other stops have to bear out wide
scatter. The cards say if a repeated pairing is off. One that only scatters is held against its group.
So a robot that really is shaky, but has nearly all its stops at one dock, may only get its group
inspected.

**Without repeats, scatter goes by how far the stops lie from the fit.** That takes misses at three
partners, and two peers or more. One that's plainly shaky at 20 partners was found in 7 trials of 10
with two peers, and nearly always with more. With few partners it's often missed. An offset that
changes with the partner looks the same, until there are repeats.

Some trials get less of a verdict than they seem to deserve:
- **One stop each gets no step, however plain.** A robot that stops once at each of 50 docks, always
  20 mm long, leaves every card at "Too few stops to judge". So do 50 robots at one dock.
- **A tie is silent.** With two robots at two docks, one robot 12 mm long and one dock 12 mm short, half
  the stops fail, and no card has a fault.
- **The only good robot can be the one at fault.** If three are 15 mm long, a perfect fourth differs
  from its peers. One failed stop, on any axis, makes that a fault.

## The work order
`--plan` prints what a technician should do, in order:

    40 of 64 passed
    Step 1: 12 in, 0 out, 52 would pass
      Robot R1: 12 mm back
    Inspect Robot R2: wide scatter
    Inspect R5 at D3: far off
    Line 42: R4 at D1, 700 mm back (wild)

- **A step** moves all of one card's stops by its correction. It's counted on the measured stops, with
  the earlier steps made, and always brings in more than it pushes out. The greatest gain comes first.
  If none gains alone, two that share a stop may make one step. An offset that's slight, or may be
  chance, is never a step. For a group, adjust its robots or its docks, and not both.
- **Inspect** lists each fault that no step mends, and then each pairing that's far off.
- **A line** is a row of the stops' file that would still fail, with where it would then be on the
  axes that are out. It says if the stop is wild, is in a far pairing, or passed before the steps.

**The steps are chosen one at a time,** so another set of them may pass more stops, and three
corrections that only gain together aren't found. Their faults are inspected, with no amounts.

### Choosing a side
With `--plan --shared docks`, a group's line is replaced by one for each of its docks, and with
`--shared robots`, for each of its robots. Any other value, or `--shared` without `--plan`, is a wrong
command line.

    Step 1: 24 in, 0 out, 24 would pass
      Dock D1: 12 mm back (shared)
      Dock D2: 12 mm back (shared)

- Each line has the group's whole movement. A robot or a dock that also has a correction of its own
  keeps that line, and needs both. Inspections are worded the same, and the picture doesn't change.
- **A pair that was only tested together keeps its one line,** since neither is adjusted alone.
  That's so even if a visitor, whose only stop was wild, has joined its group.
- In any other group a visitor takes the shared correction too, though nothing shows that it's off.
- The steps are chosen and counted on the stops of the side that's adjusted. The two sides only differ
  where a stop between two groups was left out of the fit.

A line that says "adjust one side only" is counted on its group's robots' stops. If its docks are
adjusted instead, such a stop won't end up where its line says.

## Wild stops and bad pairings
A stop that went astray, such as an aborted approach, is left out of the offsets and scatter. It's
still drawn, circled and counted, and the picture says how many there were. It has to be over three
tolerances, and ten times the usual distance, from its own repeats or from where the rest of the
trial puts that robot at that dock. A robot or a dock that's far off at every stop has an offset,
unless it has just one. That's wild if it's over three tolerances from the dock's pose and from all
its partner's other stops. **So one that's really far off, and was tried once, goes unblamed.**

If a pairing has three or more stops, and at least a quarter passed, those that are far from the passes
are wild, however many. That's unless the pairings with no such split put that robot at that dock where
the far stops are. **So aborts can still become a large step,** if under a quarter of a pairing's stops
passed, or it has only one or two. One such pairing can be enough: a robot that aborts 8 stops of 10
at one dock, and 6 at each of the others, all at the same spot, is taken to be far off. Check a step
of many tolerances before you make it. In turn, one that really is far off gets no step if a quarter
of its stops passed at each of its partners.

Each card counts its own wild stops. A robot or a dock is at fault, as "often goes astray", if it has
at least four, they're at least a tenth of its stops, and that's over five times its peers' share.
If it has several partners, it also has to have wild stops at two or more.
**A robot and a dock that both go astray can hide each other,** since each raises the share of the
other's peers. With four of each, and 4 stops of 10 aborted, neither is blamed.
**A dock whose wild stops are all one robot's still excuses that robot.** With two robots at eight
docks, one that aborts 4 stops of 10 at two of them goes unblamed, as those docks seem to go astray by
its stops alone. The work order still lists the stops.
**A robot that aborts at just one dock, and scatters at just one other, is blamed for neither,** and
the same goes for a dock.

A pairing of a robot and a dock is left out too, and counted apart, if its repeats' median is as far
out as a wild stop has to be. Its stops aren't wild. Its robot and its dock, unless at fault, say that
their offsets change with the partner. **That goes for a pairing that's the only link, too.** So a
robot that was tuned to its own dock, and is 60 mm off at the only other one it tried, isn't blamed.

**Where the stops can't settle which stop or pairing is off, the smaller offsets are believed.** A
robot whose only two stops were perfect and 700 mm short is taken to be good. That's wrong if the
robot really is far off, and its good stop was the accident. Likewise, a robot and its own dock whose
faults cancel aren't blamed if just one pairing elsewhere says otherwise. More pairings settle it.

Some strays can't be recognized:
- A robot's or a dock's only stop is taken as its offset if another of its partner's stops, even a
  wild one, landed near it. It then counts as a comparison, and can get others blamed. If a visitor
  and one of two good robots each abort at the same spot, at a dock that's off, all three are blamed.
- A pair that was only tested together, twice, has nothing else to go by, and keeps both stops.
- Two strays that land together, as a pairing's only stops, look like a pairing that's off. So do
  three or more, and if it's a robot's or a dock's only pairing, that's taken as its offset. In
  turn, a pairing that really is far off, but was tried just once, looks like a stray.
- In a sparse trial, strays in different pairings can vouch for each other, by looking like links
  that agree. Where each robot kept to its own dock, three strays in pairings drawn at random
  changed the blame in 9% to 18% of trials. Two can be enough, but one never was.
- A stop or a pairing that's the only link is believed as far as its robot's usual stop and its
  dock's could add up to. Where they share a large offset, that lets a bad one get others blamed.
- Where a robot and a dock are both turned a quarter turn or more, and pairings weren't repeated, one
  stop that's turned astray can hide their faults or get another blamed.
- A smaller miss, by a stop or by a whole pairing, stays in the fit, which is plain least squares.
  It can still hide a fault, or change a step's amount, most of all in a small trial or a busy pairing.
  With one stop for each of three robots at three docks, one 20 mm miss hides another robot's steady
  12 mm, and nothing is inspected. If it's a robot's or a dock's only pairing, it's taken as its offset.
- Where stops are equally suspect, the names can settle which is wild, and so, very rarely, who is
  blamed.

## What's proved, and what's tested
The counts are proved, and so are some limits on who can be blamed. **That the right robot or dock is
blamed is only tested,** and the limits above are cases where it isn't.

The proofs start from stops that are already in their docks' frames, and rounded to 0.001 mm and
0.001°. They hold whichever stops are left out of the fit. A *lone pair* is a robot and a dock that
were only tested together, not counting stops that were left out.

**Proved of the picture:**
- A stop passes, and gets the mark of a pass, exactly when both its position and its heading are in
  tolerance.
- The pass counts and the counts of wild stops are exact, overall and for each plot. The wild stops
  and the stops of bad pairings add up to the number that were left out of the fit.
- The count that would fail with every fitted offset taken away is exact, and includes left-out stops.
- A robot has its own plot exactly when another robot stopped at one of its docks, and likewise for
  a dock.
- A robot's or a dock's plot has all of its stops and no others. A group's has its robots' stops, and
  no stop is in two groups' plots.
- Each enclosing circle contains every stop in its plot.
- A robot or a dock is only blamed, ranked or given a correction of its own if stops in the fit
  compare it with a peer. So neither of a lone pair is.
- A robot or a dock is only at fault for an offset if one of its stops in the fit failed.
- A robot's or a dock's verdict says "at fault" exactly when it was judged to be, and names the right
  side.
- A group's verdict never says "at fault" or mentions just one side, and its correction is noted as
  shared. The verdicts for a lone pair never mention just one side either, unless it has a bad pairing
  elsewhere.
- The correction for a group, or for a robot or a dock that was compared, is its fitted offset,
  rounded. The counts of its plot's stops that it would bring inside and push outside are exact.
- Every correction that brings a stop inside is ranked, and none above one that brings in more.

**Proved of the work order:**
- Each step is made of corrections from the picture, for offsets that were judged to be a fault,
  steady, or different from their peers'.
- A step's three counts are exact for the measured stops, with the earlier steps made. The stops
  that are listed are exactly those that would fail after all the steps, in order and where they would
  then be. Both assume that a group's robots are adjusted, unless `--shared` gave its step to its docks.
- With `--shared`, each group's step goes to the chosen side alone, but a lone pair's group's goes to
  neither. Without `--shared`, no step goes to a side.
- Each robot, dock or group that's judged to be at fault is adjusted or inspected, and nothing else
  is inspected but bad pairings. An inspection lists all of its faults, except an offset that has its
  own step. That counts as mended, even if stops still fail.
- Neither of a lone pair is adjusted or inspected alone.

**Checked on every run:**
- Every step brings in more stops than it pushes out.
- With `--shared`, no robot or dock is offered two groups' corrections.
- Leaving stops out puts no robot or dock outside every group. Given that, it's proved that every
  robot, dock and stop is in a group's plot.
- No number overflows, and no index is out of range.

A failed check stops the run, with no work order, and with no picture unless it was already saved.

**The rest is only tested:**
- Reading the files and the options, and rotating stops into their docks' frames.
- Which robots and docks make a group, which stops are wild, and which pairings are bad and how many.
- The fit and its rounding, who is set aside as shaky, the ellipses, and who is judged to be at
  fault or to differ.
- That a circle is the smallest, to 0.002 mm.
- That the best step is taken, none that gains is left, and no correction is used twice. Also the
  inspections of bad pairings, and the order of all inspections.
- Drawing the picture and writing the work order's text. That includes each movement's amount and
  direction as printed, each line's number and notes, and the lines for a shared correction.

These are the main tests:
- That good equipment isn't blamed is tested on every table of three robots and three docks, and on
  thousands of drawn sparse trials with one member that's off or shaky.
- Drawn trials of many shapes check that one stray, one bad pairing or one aborted visit changes no
  blame, and that neither does the order of the rows, or a small offset on an axis where nothing fails.
- Drawn trials in five layouts of repeats, for robots and for docks, check that up to three aborts in
  four are all wild, that one smaller miss or bad pairing gets nobody blamed, and that a busy one is
  reported. One more shaky member has to leave the others' verdicts and steps the same in 19 trials
  of 20.
- Who often goes astray is checked against a plain model of the rule, on 1,000 drawn trials.
- The choice of steps is checked against a plain model too, on 2,000 drawn trials, for either side.
- A script that shares no code with the program works out the plots, marks, counts and ranking from
  the CSV files, and checks them against the SVG, for the sample and for 300 drawn trials. It also
  carries out each one's work order, with and without `--shared`, and checks that nobody takes a shared
  correction twice, and that neither option changes the picture.

A million stops take 4 to 11 seconds, and make an SVG of about 110 MB. A work order takes about as
long, even with hundreds of steps. The time also grows with the cube of a group's robots or docks,
whichever are fewer: 1 second for 1,000 of each, and 50 for 3,000. A group with shaky members is
fitted again without them, which can take two or three times as long. With aborts or shaky members,
3,000 of each took four to six minutes.
