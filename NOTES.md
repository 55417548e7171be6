# Notes
What's said of a robot and its docks goes for a dock and its robots too. README.md explains the terms.

## Rules that must always hold
1. A stop passes only if both its position and its heading are in tolerance, whichever way its dock
   faces.
2. Every pass count is a count of the stops that were measured, and never an estimate from the fit.
3. No stop is dropped or guessed at: a row that can't be used stops the run, and its line is named.
4. Every stop is shown, counted and inside its plot's enclosing circle, even if it's left out of the
   fit, and every robot and dock keeps its plot.
5. Neither `--plan` nor `--shared` ever changes the picture.
6. A correction is credited with just the failed stops that it would have brought inside, and none
   is ranked above one that brings in more.
7. When a robot and a dock were only tested together, neither is blamed, adjusted or inspected alone,
   even if one has a wild stop elsewhere. Their correction stays one line with `--shared`, even if a
   visitor has joined their group.
8. One thing that's wrong doesn't get good equipment blamed, or hide a fault that the other stops
   plainly show, however unevenly the pairings were repeated. That goes for one stray stop, one bad
   pairing, and one robot or dock that's off, is shaky or aborts. Scatter isn't passed off as a steady
   offset.
9. A robot is never at fault for an offset if all its stops that aren't wild passed. Where it would
   have been, it reads "Differs from its peers, but passed".
10. A wild stop is left out of the fit. The picture, and every card that has any, says how many. A robot
    whose only comparison is a wild stop reads "Nothing to compare it with", unless it's a visitor. Each
    robot but a visitor keeps a stop in the fit. A stop is wild in four ways, which are tried in this
    order. *Far* is over three tolerances on some axis, and over ten times as far as is usual.
    - **It's a visit:** a robot's only stop, over three tolerances both from its dock's pose and from
      every other stop at that dock, unless that would leave the dock no stop. The farthest is found
      first, and everyone else gets the verdict that they'd have without that row. The visitor reads
      "Too few stops to judge", has no correction, and is drawn with its partner's group.
    - **It's far from the passes of a split pairing,** which has three or more stops, of which at least
      a quarter passed. All that are far from the passes' median are wild, however many.
      - What's usual is for the pairing, its robot and its dock. It goes by the stops within three
        tolerances of that median, or of their pairing's own if too few passed. It never takes more
        than it would to be wild among the pairing's repeats.
      - They're spared if pairings with no split link that robot to that dock, and put it where they
        are. Most have to be within the same limit of that place, and nearer to it than the passes
        are. The next two ways still apply. A robot that's far off at every stop keeps its step.
    - **It's a stray:** far from where the rest of its group puts that robot at that dock. That goes
      by the majority, in which no pairing counts as more than two stops.
      - What's usual is for the robot, the dock and the group. A robot's is the greater of along and
        across.
      - A pairing's far stops aren't strays if there are three or more, if they're its only two and
        agree, or if one agrees with a repeat that isn't far. Two agree if they're closer than far.
      - The only link between two parts of a group has to be far beyond anything that its robot's
        usual stop and its dock's could add up to.
      - Of stops that are equally suspect, the one farthest from its group's median is doubted first.
    - **It's far from the median of its own repeats.** It takes three stops to tell.
11. A robot is at fault, as "often goes astray", if at least four of its stops and at least a tenth
    are wild, and that's over five times the other robots' share at its docks. Stops between a robot
    and a dock that both meet this test count against neither. One with several docks also has to have
    wild stops at two or more. It's said beside any other fault, and only of one that was compared by
    stops that aren't wild.
12. The fit is plain least squares, and smaller misses stay in it. If a robot or a dock is shaky, the
    others get a second plain fit, without its stops. A repeated pairing has no say in anyone's offset
    or blame if its median is as far out as a stray has to be. Its stops aren't wild, and the picture
    says how many were left out this way. Its robot and dock, unless at fault, still say that their
    offsets change with the partner, and their group that some pairings are off. Where the stops can't
    settle which pairing it is, the smaller offsets are believed.
13. Where there are too few repeats to compare a robot's scatter, it goes by how far its stops lie
    from the fit, against its peers' at the same docks, with the same thresholds. To be at fault for
    wide scatter, it also has to have stops at three or more docks that aren't wild and would fail with
    every offset taken away.
14. Anyone who applies a work order's steps to the measured stops gets exactly its counts and its
    lines, and every step gains. That goes for either side that `--shared` chooses.
15. Every fault in the picture is in the work order, as a step or an inspection.
16. A shared correction goes to one side only, and to nobody twice. Without `--shared`, it's one line
    for its group. A visitor takes its group's shared correction, though it has none of its own.

## Other rules
### Input
- Coordinates, headings and tolerances can be at most 1e10 in size.
- Names are matched exactly, apart from spaces of any kind around them. Column names ignore case,
  and one that's needed may not be repeated.
- A file with no rows, a dock that's listed twice and a stop at an unlisted dock are errors. A dock
  with no stops isn't drawn. The output may not be one of the inputs.
- A file that isn't UTF-8 counts as one that can't be read, and its first such line is named.
- The order of the rows doesn't matter.

### Far pairings, and going astray
- Far pairings are looked for after visits and split pairings. Each pairing has one vote on which is
  off, and one figure in what's usual. A single stop holds its own against a repeated pairing only if
  it's within three tolerances of its dock's pose, or of the trial's median stop.
- If a far pairing was the only link between two parts of a group, both say that some pairings are
  off, and one that it alone compared reads "Nothing to compare it with".
- A stop that's left out of the fit isn't a link, or the failure that makes an offset or scatter a
  fault. Between two groups, it's drawn with its robot's.
- Rule 11's shares and partners leave out visits and far pairings. One with no peers doesn't meet its
  test. One that does has to meet it again without the stops that count against neither. The two
  partners are asked for last, among all its wild stops.

### Offsets
- Of all the ways to split the fit among robots, docks and the group, the one whose offsets add up
  to the least is taken, axis by axis. That assumes most of the equipment is good. A tie goes to
  less shared offset. If it's still a tie, the middle is shown and nobody is blamed for that part.
  Headings go by the shorter way around, and in a tie across the circle either story may be shown.
- An offset is clear if, on some axis, it's beyond three standard errors, or more with few stops.
  That will flag up to about one good robot or dock in a hundred. The error goes by the widest of
  its own scatter, its group's, and its partners' on average over its stops. A robot's offset also has
  to be beyond some peer's by three of that peer's errors.
- A robot's offset also has to be clear without its worst-fitting pairing, if that has more than an
  equal share in it, and is two errors from where the others put it. Nor is it clear if just one of its
  several pairings is nearer to it than to no offset, and that's an only link.
- A clear offset is a fault if it's over a tenth of the tolerance, and either correcting it gains
  passes or it's out of tolerance by itself, but for rule 9. That has to hold of just the axes on
  which it's both clear and that large. A correction whose whole gain comes from unclear axes "may be
  chance".
- When a robot is only off at some docks, the cards say that the offset changes with the partner.
  No correction is offered for the one pairing. However many other stops there are, one repeated
  pairing is enough, if it's clearly and three quarters of the tolerance from where the others put it,
  and fits about the worst of its robot's and its dock's. It's only said of one that had a failure.

### Scatter
- Scatter is a robot's fault if it had a failure, and its standard deviation is over a quarter of the
  tolerance, and clearly and over 1.5 times that of its peers at the same docks. That goes by its
  repeats at the docks where a peer repeated too, or by rule 13. Otherwise it's the group's, if two
  deviations exceed the tolerance.
- Without its worst stop, or its worst pairing, a robot's other stops have to be likelier to have its
  scatter than its peers', which counts as at least a tenth of the tolerance. Without a group's worst
  stop, or worst pairing's mean, three deviations have to exceed the tolerance, unless that leaves
  nothing to go on.
- For rule 13, repeats are too few if there are none, or if they give less to go on than the fit does
  and don't show that its offset changes with the partner. Its own pull on a partner's offset isn't
  counted in its peers' distances.
- If a robot and a dock both seem to scatter, or one does and the other often goes astray, each is
  only at fault for scatter if it often goes astray, or has a stop with an unsuspected partner that
  would fail with every offset taken away.
- If both robots and docks seem to scatter, those on the other side from the widest have to stand out
  without the stops of those on its side too.

### The second fit
- Those whose scatter is wide are set aside, and the rest are judged again, when it takes twice their
  peers' scatter. If nobody stands out, that's tried without the shakiest one that has a quarter of its
  group's squared distances from the fit. If nobody does then either, that one is still set aside, but
  not blamed, if its deviation is over a quarter of the tolerance and three of the others'. With few
  stops it takes more.
- The second fit gives the others' offsets, their group's, whether any changes with the partner, and
  whether an offset is a fault. One that only gains by the stops of those that were set aside "may be
  chance". Counts, circles and the scatter that's shown have all the stops. One that's set aside, or is
  only linked by one, keeps its distance from the others in the first fit.
- The first fit stands if no linked part has most of those that are left, if the second would make their
  offsets less sure on the whole, or if it would take the last peer of one whose offset is clear.

### The picture
- A correction is rounded to a power of ten that's at most a fiftieth of the tolerance (but not
  below 0.001), and counted as printed. Ties in the ranking go to the one that loses fewer passes.
  One that brings nothing inside is listed only if its offset is a fault.
- A long name is shown without its middle, unless two labels would then read the same.
- Plots share one scale, but one that needs over three times the tightest is marked "zoomed out".
  Stops that are left out of the fit don't set a scale, and a plot that has no others has no say in
  the shared one.
- A pointer on the rim has no heading tick. The legend has the pointer if any stop was left out. The
  enclosing circle and its radius go by true positions. It's cut off at the rim, so none of it shows if
  it goes all around the rim.

### The work order
- A step is a card's rounded correction, made to all of that card's stops, wild or not. Each is used
  once at most. A group's is chosen and counted on the stops of the side that's adjusted.
- Of steps that gain alike, the one that pushes fewer out is next, and then the cards' order decides.
  If none gains alone, the best two that share a stop and gain together are one step. Their tie goes by
  the first one's card, and then the second's.
- A line for a shared correction doesn't mend a robot's own fault, which is still adjusted or
  inspected. The lines go by name as the cards do, with D2 before D10. A group is inspected as a whole,
  even with `--shared`.
- Far pairings are inspected by robot and then dock, with R2 before R10.
- A stop's line is the one that its row starts on, counting the header and blank lines. Its heading is
  given by the shorter way around.
- Each control character in a name (U+0000 to U+001F, and U+007F to U+009F) is a space. A step's
  number and a line's have no commas.
- With `--plan` and `-o`, the picture is saved first, so no work order is printed if that fails.
