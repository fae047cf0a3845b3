# Notes

## Open questions
- **May the compiler look at the values?** The spec doesn't say. Here it does: it tries each step on
  the plan's own values, so that it never picks lines that don't cross, or sides that don't decide.
  So a plan needs realistic values, and circles that miss are reported as soon as it's compiled.
- **May a spare measurement choose between two crossings?** The spec gives that job to stated
  sides, so here it may not.

## Rules that must always hold
1. Each step uses only points that were constructed earlier, and no point is constructed twice.
2. Every measurement is either used or listed as a check. None is dropped, and none is both.
3. A point is never guessed. It gets coordinates only if exactly one crossing fits the stated
   sides, and every point without coordinates is named.
4. A drawing is never passed as good while it disagrees with a measurement.
5. Circles that fail to meet are reported with the measurements responsible.
6. The order of a plan's lines makes no difference.
7. A saved program draws what its plan does, and can be run again with other values.
