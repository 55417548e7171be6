# Notes

## Open questions about the spec
Each says what the program does today.
1. **May the others be fitted without a shaky robot's or dock's stops?** Rule 12 says that the fit is
   plain least squares, and that smaller misses stay in it. The ticket on good machines that get
   adjusted asks that a fault get the step that it gets without the shaky one's rows. So the others
   get a second plain fit, without those rows, and no stop is left out of either for its own miss. With
   one fit of all the stops, a dock's step could be several millimeters off.

## Rules that must always hold
1. A stop passes only if both its position and its heading are in tolerance, whichever way its dock
   faces.
2. Every pass count is a count of the stops that were measured, and never an estimate from the fit.
3. A plot's enclosing circle contains every one of its stops.
4. When a robot and a dock were only tested together, neither is blamed alone, even if one has a wild
   stop elsewhere.
5. A correction is credited with just the failed stops that it would have brought inside, and none
   is ranked above one that brings in more.
6. One bad robot doesn't get good docks blamed, nor one bad dock good robots, and scatter isn't
   passed off as a steady offset.
7. No stop is dropped or guessed at: a row that can't be used stops the run, and its line is named.
8. One stray stop, or one bad pairing, doesn't hide a fault that the other stops show, or get good
   equipment blamed, however unevenly the pairings were repeated.
9. Every stop is still shown, circled and counted, and every robot and dock keeps its plot. Neither
   `--plan` nor `--shared` ever changes the picture.
10. A robot or a dock is never at fault for an offset if all its stops that aren't wild passed. Where
    it would have been, it reads "Differs from its peers, but passed".
11. A robot's only stop is wild if it's over three tolerances both from its dock's pose and from every
    other stop at that dock, unless that would leave the dock no stop. Likewise a dock's only stop,
    among its robot's. Everyone else gets the verdict that they'd have without that row. The visitor
    reads "Too few stops to judge", and has no correction. Any other robot or dock whose only
    comparison is a wild stop reads "Nothing to compare it with".
12. If a pairing's median is as far from where the rest of its group puts it as a wild stop has to
    be, the pairing has no say in anyone's offset or blame. Its stops aren't wild, and the picture
    says how many were left out this way. Its robot and dock, unless at fault, still say that their
    offsets change with the partner, and their group that some pairings are off. Where the stops
    can't settle which pairing it is, the smaller offsets are believed. The fit is plain least
    squares, and smaller misses stay in it.
13. A robot is at fault, as "often goes astray", if at least four of its stops and at least a tenth
    are wild, and that's over five times the other robots' share at its docks. Likewise a dock. Stops
    between a robot and a dock that both meet this test count against neither. One with several
    partners also has to have wild stops at two or more. It's said beside any other fault, and only of
    one that was compared by stops that aren't wild. Every card that has wild stops says how many.
14. Where there are too few repeats to compare a robot's scatter, it goes by how far its stops lie
    from the fit, against its peers' at the same partners, with the same thresholds. It also has to
    have stops at three or more partners that aren't wild and would fail with every offset taken
    away. It's then at fault for wide scatter. Likewise a dock.
15. Anyone who applies a work order's steps to the measured stops gets exactly its counts and its
    lines, and every step gains. That goes for either side that `--shared` chooses.
16. Every fault in the picture is in the work order, as a step or an inspection. Neither of a pair
    that was only tested together is adjusted or inspected alone.
17. A shared correction goes to one side only, and to nobody twice. Without `--shared`, it's one line
    for its group. A pair that was only tested together keeps that one line with `--shared` too, even
    if a visitor has joined its group. A visitor takes its group's shared correction, though it has
    none of its own.
18. If a pairing has three or more stops, and at least a quarter passed, it's split: those that are far
    from the passes are wild, however many. That's unless pairings with no such split put that robot
    at that dock where the far stops are. One that's far off at every stop keeps its step.
19. One robot or dock that's shaky, or aborts, doesn't get good equipment blamed, or hide a fault that
    the other stops plainly show.

## Other rules
- A robot is judged alone only if another robot stopped at one of its docks, and a dock only if one
  of its robots also stopped at another dock. So five robots at one dock are each judged, and that
  dock isn't.
- An offset that all the linked robots and docks share is given to them together, since no trial can
  tell "every robot stops 5 mm long" from "every dock is 5 mm off".
- Docks may face any way, and each has one right heading. A dock that can be entered two ways needs
  two names.
- The edge of the tolerance passes. One tolerance applies to all the docks.
- Coordinates, headings and tolerances can be at most 1e10 in size.
- Names are matched exactly, apart from spaces of any kind around them. Column names ignore case,
  and one that's needed may not be repeated.
- A file with no rows, a dock that's listed twice and a stop at an unlisted dock are errors. A dock
  with no stops isn't drawn. The output may not be one of the inputs.
- A file that isn't UTF-8 counts as one that can't be read, and its first such line is named.
- Of all the ways to split the fit among robots, docks and the group, the one whose offsets add up
  to the least is taken, axis by axis. That assumes most of the equipment is good. A tie goes to
  less shared offset. If it's still a tie, the middle is shown and nobody is blamed for that part.
  Headings go by the shorter way around, and in a tie across the circle either story may be shown.
- An offset is clear if, on some axis, it's beyond three standard errors, or more with few stops.
  That will flag up to about one good robot or dock in a hundred. The error goes by the widest of
  its own scatter, its group's, and its partners' on average over its stops. A robot's or a dock's
  offset also has to be beyond some peer's by three of that peer's errors.
- An offset also has to be clear without the robot's or the dock's worst-fitting pairing, if that has
  more than an equal share in it, and is two errors from where the others put it. Nor is it clear if
  just one of its several pairings is nearer to it than to no offset, and that's an only link.
- A clear offset is a fault if it's over a tenth of the tolerance, and either correcting it gains
  passes or it's out of tolerance by itself, but for rule 10. That has to hold of just the axes on
  which it's both clear and that large. A correction whose whole gain comes from unclear axes "may be
  chance".
- Scatter is a robot's or a dock's fault if it had a failure, and its standard deviation is over a
  quarter of the tolerance, and clearly and over 1.5 times that of its peers at the same partners.
  That goes by its repeats at the partners where a peer repeated too, or by rule 14. Otherwise it's
  the group's, if two deviations exceed the tolerance.
- Without its worst stop, or its worst pairing, a robot's or a dock's other stops have to be likelier to
  have its scatter than its peers', which counts as at least a tenth of the tolerance. Without a
  group's worst stop, or worst pairing's mean, three deviations have to exceed the tolerance, unless
  that leaves nothing to go on. So one pairing that scatters is only held against its group.
- For rule 14, repeats are too few if there are none, or if they give less to go on than the
  fit does and don't show that its offset changes with the partner. Its own pull on a partner's
  offset isn't counted in its peers' distances.
- If a robot and a dock both seem to scatter, or one does and the other often goes astray, each is
  only at fault for scatter if it often goes astray, or has a stop with an unsuspected partner that
  would fail with every offset taken away.
- If both robots and docks seem to scatter, those on the other side from the widest have to stand out
  without the stops of those on its side too.
- Those whose scatter is wide are set aside, and the rest are judged again, when it takes twice their
  peers' scatter. If nobody stands out, that's tried without the shakiest one that has a quarter of its
  group's squared distances from the fit. If nobody does then either, that one is still set aside, but
  not blamed, if its deviation is over a quarter of the tolerance and three of the others'. With few
  stops it takes more.
- The others' offsets, their group's, and whether any changes with the partner, then go by a fit without
  the stops of those that were set aside. So does whether an offset is a fault, and one that only gains
  by those stops "may be chance". Counts, circles and the scatter that's shown have all the stops. One
  that's set aside, or is only linked by one, keeps its distance from the others in the first fit.
- The first fit stands if no linked part has most of those that are left, if the second would make their
  offsets less sure on the whole, or if it would take the last peer of one whose offset is clear.
- When a robot is only off at some docks, the cards say that the offset changes with the partner.
  No correction is offered for the one pairing. However many other stops there are, one repeated
  pairing is enough, if it's clearly and three quarters of the tolerance from where the others put it,
  and fits about the worst of its robot's and its dock's. It's only said of one that had a failure.
- A stop is wild, and left out of the fit, if it's three tolerances from the median of that robot at
  that dock and ten times as far as is usual there. It takes three stops to tell.
- For rule 18, far is three tolerances from the median of the passes, and ten times as far as is usual
  for the pairing, its robot and its dock. What's usual goes by the stops that are within three
  tolerances of that median, or of their pairing's own if too few passed. It never takes more than it
  would to be wild among the pairing's repeats, as above.
- The pairings with no split only put a robot at a dock if they link the two. Most of the far stops
  have to be within that same limit of the place, and nearer to it than the passes are. The rules
  below then apply, as they do to what's left of a split pairing.
- A stop is also wild if it's three tolerances from where the rest of its group puts that robot at
  that dock, and ten times as far as is usual for the robot, the dock and the group. That goes by
  the majority, in which no pairing counts as more than two stops. A robot's or a dock's usual
  distance is the greater of along and across.
- A pairing's far stops show that it's off or shaky, and the rest of the group can't make them wild,
  if there are three or more, if they're its only two and agree, or if one agrees with a repeat
  that isn't far. Two stops agree if they're closer than the limit for a wild stop.
- A stop that's the only link between two parts of a group is wild if it's that far beyond anything
  that its robot's usual stop and its dock's could add up to.
- Rule 12 is for repeated pairings. Far stops that nothing bears out are wild, as above. Each pairing
  has one vote on which is off, and one figure in what's usual. A single stop holds its own against
  a repeated pairing only if it's within three tolerances of its dock's pose, or of the trial's
  median stop.
- A pairing that's the only link between two parts of a group is off if it's as far out as such a
  stop has to be. Both parts then say that some pairings are off, and one that it alone compared
  reads "Nothing to compare it with".
- The order of the rows doesn't matter. Of stops that are equally suspect, the one farthest from
  its group's median is doubted first.
- Each robot and each dock keeps at least one stop in the fit, but for a visitor under rule 11. That
  one is drawn with its partner's group. The farthest visit is found wild first, and the others are
  judged as if that row weren't there.
- Rule 13's shares and partners leave out visitors' stops and pairings that are off, which have no
  say in blame. One with no peers doesn't meet its test. One that does has to meet it again without
  the stops that count against neither. The two partners are asked for last, among all its wild stops.
- A stop that's left out of the fit isn't the failure that makes an offset or scatter a fault.
- A correction is rounded to a power of ten that's at most a fiftieth of the tolerance (but not
  below 0.001), and counted as printed. Ties in the ranking go to the one that loses fewer passes.
  One that brings nothing inside is listed only if its offset is a fault.
- A long name is shown without its middle, unless two labels would then read the same.
- Plots share one scale, but one that needs over three times the tightest is marked "zoomed out".
  Stops that are left out of the fit don't set a scale, and a plot that has no others has no say in
  the shared one.
- A left-out stop beyond the rim is a pointer on the rim, in its direction, with no heading tick. The
  legend has the pointer if any stop was left out. The enclosing circle and its radius go by true
  positions. It's cut off at the rim, so none of it shows if it goes all around the rim.
- A step is a card's rounded correction, made to all of that card's stops, wild or not. A group's
  are its robots', or its docks' if `--shared` gives it to them. Only an offset that's a fault, is
  steady or differs from its peers' qualifies, and each is used once at most.
- A line for a shared correction doesn't mend a robot's or a dock's own fault, which is still adjusted
  or inspected. The lines go by name as the cards do, with D2 before D10.
- Each step is counted with the earlier ones made. The greatest gain is next, then fewer pushed out,
  then the cards' order. If none gains alone, the best two that share a stop and gain together are one
  step. Their tie goes by the first one's card, and then the second's.
- A fault in an offset is mended by its own step, even if some of its stops still fail. Far pairings
  are inspected last, by robot and then dock, with R2 before R10.
- A stop's line is the one that its row starts on, counting the header and blank lines. Its heading is
  given by the shorter way around.
- In a work order, each control character in a name (U+0000 to U+001F, and U+007F to U+009F) is a
  space. A step's number and a line's have no commas.
- With `--plan` and `-o`, the picture is saved first, so no work order is printed if that fails.
