# Notes

## Open questions
None.

## Rules that must always hold
1. Each step uses only points that were constructed earlier, and no point is constructed twice.
2. Every measurement is either used or listed as a check. None is dropped, and none is both.
3. A point is never guessed. It gets coordinates only if exactly one crossing fits the stated sides,
   and every point without coordinates is named. A spare measurement never chooses between crossings,
   and nor does a narrow side, apart from the two kinds in README.md.
4. No drawing goes against a stated side, whether it's fitted or not.
5. Neither `run` nor `fit` exits with 0 while a measurement disagrees with the drawing that it prints.
6. Circles that fail to meet are reported with the measurements responsible.
7. The order of a plan's lines makes no difference. Nor does what breaks a file's lines, of those in
   README.md.
8. A saved program draws and fits as its plan does, and can be run again with other values.
9. No step ever fixes a point by two straight lines that cross at less than 0.5°. The limit is about
   steps, so a fit may move a point past it.
10. `--set` never takes an angle across 180.
11. Without `--csv`, a point has a line on how far it moves exactly when some trial moves it by more
    than 0.1 m. In `fit`, a trial is a refit. In `run`, that trial, given by `--set` on the saved
    program, shows the move. If the start stands in for the base, it does so even in a trial that
    draws the base, so `--set` shows that move only once the `base` line is taken out.
12. A fitted drawing has just `run`'s points, and is never more strained than `run`'s. Moving any one
    point by a millimeter doesn't lessen its strain.
13. One slip doesn't hide in a fitted report. If all else is exact, a distance that's off by ten times
    the tolerance is a suspect or unchecked, wherever its refit leads back to the true room. If the
    report exits with 0, every distance or `angle` whose slip would also exit with 0 on the saved
    program is under `Unchecked`, even if it would pass as `Not fitted`.
14. With `--csv`, the coordinates and the exit code are just those that the same command gives without
    it. Standard output has the line `point,x,y`, a line for each row of the table of points, and
    nothing else. After bad input, it's empty.

## Other rules

### Plans
- Names are case-sensitive. The words that begin a line, such as `base`, can't name a point.
- Something that's measured twice is kept twice, as `A-B` and `A-B.2`.
- An angle of 180°, or parallel walls that share a point, have to be written as `aligned`.
- A plan with no distance has no program, but isn't bad input. Its points are named, and the exit code
  is 1. `fit` first says that some points aren't fixed, and `--csv` gives just the line `point,x,y`.

### Compiling
- The compiler tries each step on the plan's own values, so that it never picks lines that don't
  cross, or sides that don't decide. So a plan needs realistic values, and circles that miss are
  reported as soon as it's compiled.
- The compiler starts from the base if it's a measured distance, and otherwise from the first
  distance by name. If that leaves points unfixed, it tries each distance whose ends no earlier try
  reached together, and keeps the try that fixes most. With small errors in the values, a start that's
  skipped would now and then have fixed more points, and so a different `base` can too.
- Of the possible steps, the one that crosses most clearly goes first. From 30° up, the one with the
  fewest measurements does. So if one pair of circles misses and another pair meets, the point is
  fixed, and the bad measurement shows up as a check.
- A saved program has no step for a point that the compiler couldn't fix, so `--set` can't mend that.
  On a plan, `--set` applies before compiling.

### Crossings and sides
- Curves that touch give one place, and need no side. Only rounding is forgiven: circles that miss
  by a millimeter are reported, whatever the tolerance.
- A crossing at a point that its own line or circle was drawn through doesn't count, since an angle
  there would have no direction. So the other crossing needs no side.
- A side is enforced by the step that fixes the last of its points. An alignment's order appears in
  steps and messages as `obtuse` sides.
- A point that's exactly on a side's line is on neither side of it, and goes against it narrowly.
  Exactly 89° or 91° is narrow too. Only a `circle around` a point has a center that a side can be
  about.

### Points that aren't fixed
- The measurements that are blamed for a miss are the step's own, and all those that set its centers
  in relation to each other. If a used distance joins the centers, that one stands for the rest.
  Otherwise the list may include some that make no difference. The sides that placed those centers
  are blamed too, and so is the side that says which way a blamed angle opens.
- For an unfixed point with many curves, one pair is reported for each kind of trouble. But a pair
  that fails to meet is left out only if all that it would blame has been blamed for another miss.
  Lines that are parallel, and those within 0.5° of it, are one kind.
- What stopped the starts that weren't kept is reported too: any miss that blames something new,
  and a missing or broken side for a point that has no better reason. If it stopped at a point that
  the kept start fixes, it's listed under another of its points.
- A suggested side is about the points that its step is drawn from, if those will do, and otherwise
  about any that are fixed. Neither it nor its opposite is too narrow to choose.

### Reports
- If the base's points aren't both fixed, or are in one place, coordinates are given from the start,
  and the report says so. Where `run` does that, so does `fit`, even if the fit parts the ends of the
  base. The start also stands in if the fit brings them together.
- A move of just over 0.1 m gets a line, though it prints as 0.100 m. Only trials that are over 0.1 m
  can tie.
- A measurement whose points aren't all fixed is listed as a check that couldn't be made.
- A used measurement that isn't exact in the drawing is shown too. That happens when a wall lends its
  direction to a step, and its own ends are fixed by other means.
- An alignment is off by the most that a point strays from the line between its ends, or falls
  behind a point that should come before it. The tolerance in meters applies to both, but only
  straying adds to the strain.

### Fits
- The sides that a fit or a refit has to keep are the program's `where` lines. So they include an
  alignment's order, even in a refit without that alignment.
- A fit that flattens three points onto a line goes against their side. It counts as flat once it's
  within a hundred-thousandth of their size, unless it began about that close.
- If a fit starts with two points of a measurement in one place, so that it has no direction, it adds
  nothing to the strain until they part. It disagrees, and if it's a suspect with no drawn value, its
  line ends before the comma.
- After a gross slip there may be no least strain, as two points close in on each other or one runs
  off. The fit then ends where it has all but stopped gaining.
- For `Unchecked`, a right angle, parallel or perpendicular is turned from what it states, and not from
  how it's drawn.
- If a refit for `Unchecked` loses a side, it's tried once more, with the slip brought in a little at
  a time. A thin triangle can fold on the way down, and its measurements would then seem checked.
- A suspect side is one of the program's `where` lines, and it's reversed wherever it has just those
  words. So a false side that's stated again in other words isn't listed.
