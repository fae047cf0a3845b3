# Notes

## Open questions
None.

## Rules that must always hold
1. Each step uses only points that were constructed earlier, and no point is constructed twice.
2. Every measurement is either used or listed as a check. None is dropped, and none is both.
3. A point is never guessed. It gets coordinates only if exactly one crossing fits the stated
   sides, and every point without coordinates is named. No drawing goes against a stated side.
   Apart from the two kinds in README.md, a narrow side never decides which crossing a point gets.
4. A drawing is never passed as good while it disagrees with a measurement.
5. Circles that fail to meet are reported with the measurements responsible.
6. The order of a plan's lines makes no difference.
7. A saved program draws and fits as its plan does, and can be run again with other values.
8. No step ever fixes a point by two straight lines that cross at less than 0.5°. The limit is about
   steps, so a fit may move a point past it.
9. `--set` never takes an angle across 180.
10. Without `--csv`, a point has a line on how far it moves exactly when some trial moves it by more
    than 0.1 m. In `run`, that trial, given by `--set` on the saved program, shows the move. In
    `fit`, a trial is a refit.
11. If the start stands in for the base, a trial that does draw the base counts, and its move is
    measured from the start. `--set` then shows that move only once the `base` line is taken out.
12. A fitted drawing has just `run`'s points, keeps every stated side, and is never more strained
    than `run`'s. Moving any one point by a millimeter doesn't lessen its strain.
13. `fit` never exits with 0 while a measurement disagrees with the drawing that it prints.
14. One slip doesn't hide. If all else is exact, a distance that's off by ten times the tolerance is
    a suspect or unchecked in a fitted report, wherever its refit leads back to the true room.
15. With `--csv`, the coordinates and the exit code are just those that the same command gives without
    it. Standard output has the line `point,x,y`, a line for each row of the table of points, and
    nothing else. After bad input, it's empty.
16. Whatever breaks a file's lines, of those in README.md, the answer is the same.
17. If a fitted report exits with 0, every distance or `angle` whose slip would also exit with 0 on
    the saved program is under `Unchecked`. That includes a slip that would pass as `Not fitted`.

## Other rules
- The compiler tries each step on the plan's own values, so that it never picks lines that don't
  cross, or sides that don't decide. So a plan needs realistic values, and circles that miss are
  reported as soon as it's compiled.
- Only a side chooses between two crossings. A spare measurement never does.
- The compiler starts from the base if it's a measured distance, and otherwise from the first
  distance by name. If that leaves points unfixed, it tries each distance whose ends no earlier try
  reached together, and keeps the try that fixes most. With small errors in the values, a start that's
  skipped would now and then have fixed more points, and so a different `base` can too.
- What stopped the starts that weren't kept is reported too: any miss that blames something new,
  and a missing or broken side for a point that has no better reason. If it stopped at a point that
  the kept start fixes, it's listed under another of its points.
- If the base's points aren't both fixed, or are in one place, coordinates are given from the start,
  and the report says so.
- Of the possible steps, the one that crosses most clearly goes first. From 30° up, the one with the
  fewest measurements does. So if one pair of circles misses and another pair meets, the point is
  fixed, and the bad measurement shows up as a check.
- A move of exactly 0.1 m gets no line, and one just over it does, though it prints as 0.100 m. Only
  trials that are over it can tie.
- Curves that touch give one place, and need no side. Only rounding is forgiven: circles that miss
  by a millimeter are reported, whatever the tolerance.
- A crossing at a point that its own line or circle was drawn through doesn't count, since an angle
  there would have no direction. So the other crossing needs no side.
- Every side is enforced, by the step that fixes the last of its points. A point that's on a line is
  on neither side of it. An alignment's order appears in steps and messages as `obtuse` sides.
- The measurements that are blamed for a miss are the step's own, and all those that set its centers
  in relation to each other. If a used distance joins the centers, that one stands for the rest.
  Otherwise the list may include some that make no difference. The sides that placed those centers
  are blamed too, and so is the side that says which way a blamed angle opens.
- For an unfixed point with many curves, one pair is reported for each kind of trouble. But a pair
  that fails to meet is left out only if all that it would blame has been blamed for another miss.
  Lines that are parallel, and those within 0.5° of it, are one kind.
- A suggested side is about the points that its step is drawn from, if those will do, and otherwise
  about any that are fixed. Neither it nor its opposite is too narrow to choose.
- Exactly 179° isn't narrow, and exactly 89° or 91° is. A crossing that's exactly on a side's line
  goes against it narrowly. Only a `circle around` a point has a center that a side can be about.
- An alignment is off by the most that a point strays from the line between its ends, or falls
  behind a point that should come before it. The tolerance in meters applies to both.
- A measurement whose points aren't all fixed is listed as a check that couldn't be made.
- A used measurement that isn't exact in the drawing is shown too, and counts toward the exit code.
  That happens when a wall lends its direction to a step, and its own ends are fixed by other means.
- A saved program has no step for a point that the compiler couldn't fix, so `--set` can't mend that.
  On a plan, `--set` applies before compiling.
- Something that's measured twice is kept twice, as `A-B` and `A-B.2`.
- Names are case-sensitive. The words that begin a line, such as `base`, can't name a point.
- An angle of 180°, or parallel walls that share a point, have to be written as `aligned`.
- A plan with no distance has no program. Its points are named, and the exit code is 1. `fit` first
  says that some points aren't fixed.
- The sides that a fit or a refit has to keep are the program's `where` lines. So they include an
  alignment's order, even in a refit without that alignment.
- A fit that flattens three points onto a line goes against their side. It counts as flat once it's
  within a hundred-thousandth of their size, unless it began about that close.
- A right angle, parallel or perpendicular is turned from what it states, and not from how it's drawn.
- If a refit for `Unchecked` loses a side, it's tried once more, with the slip brought in a little at
  a time. A thin triangle can fold on the way down, and its measurements would then seem checked.
- A suspect side is one of the program's `where` lines, and it's reversed wherever it has just those
  words. So a false side that's stated again in other words isn't listed.
- An alignment's order adds nothing to the strain, but still counts toward whether it agrees.
- If a fit starts with two points of a measurement in one place, so that it has no direction, it adds
  nothing to the strain until they part. It disagrees, as in `run`. If it's a suspect with no drawn
  value, its line ends before the comma.
- After a gross slip there may be no least strain, as two points close in on each other or one runs
  off. The fit then ends where it has all but stopped gaining.
- If `run` gives its coordinates from the start, so does `fit`, even if the fit parts the ends of the
  base. The start also stands in if the fit brings them together.
- `--csv` leaves out the checks and the warnings on small errors, but rules 3 and 5 still hold. So the
  points that aren't fixed go to standard error, with their reasons, as they do for `compile`. So does
  the line that says that the start stands in for the base.
- With `--csv`, a plan with no distance gives just the line `point,x,y`, as it isn't bad input.
