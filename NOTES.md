# Notes

## Open questions about the spec
- **How far does "only tested together" reach?** It's taken to mean that there's nothing to compare
  with. A robot is judged alone if another robot stopped at one of its docks, and a dock if one of
  its robots also stopped at another dock. So five robots at one dock are each judged, and that dock
  isn't.
- **Who owns an offset that everything shares?** No trial can tell "every robot stops 5 mm long"
  from "every dock is 5 mm off". Such an offset is given to the linked robots and docks together.
- **What does "from many directions" mean?** It's taken to mean that docks face many ways, and that
  each has one right heading. A dock that can be entered two ways needs two names.

## Rules that must always hold
1. A stop passes only if both its position and its heading are in tolerance, whichever way its dock
   faces.
2. Every pass count is a count of the stops that were measured, and never an estimate from the fit.
3. A plot's enclosing circle contains every one of its stops.
4. When a robot and a dock were only tested together, neither is blamed alone.
5. A correction is credited with just the failed stops that it would have brought inside, and none
   is ranked above one that brings in more.
6. One bad robot doesn't get good docks blamed, nor one bad dock good robots, and scatter isn't
   passed off as a steady offset.
7. No stop is dropped or guessed at: a row that can't be used stops the run, and its line is named.
