# Reviews

## 2027-01-09, at 9639028

**No bug was found.**

### What was tried
- 6,000 generated rooms, square and slanted, with doors: exact, with a few millimeters of error, and
  with one slip. Exact values gave the true points. A plan, its shuffled lines and its saved program
  gave the same output, and `--csv` gave the table's rows and the same exit code. No slip of 0.1 m hid.
- 1,783 fits against a separate least-squares solver, which agreed to a millimeter.
- `Suspects` on 41,000 larger slips, and `Unchecked` on 30,000 plans against fits with the slip made.
  The few misses are in 2 and 3 below.
- 32,000 damaged programs, and 16,000 plans with a misplaced decimal point or a wild angle. None
  panicked, or took over 3 s. Rooms of up to 150 points took about the times in README.md.
- Points named like keywords, accents, CRLF, a plan given twice, a program cut short, a link, a folder,
  a full disk, and the tool's output piped into itself.

### For the owner to decide
Each of these is as the tickets or README.md allow, but could hurt a user. The worst is first. In the
plans, `;` stands for a new line.

1. **Should `Unchecked` list right angles, parallels and alignments too?** This plan's `fit` exits with
   0 and has no `Unchecked` section, so all seems checked:

       distance A B 5; distance B C 4; distance C D 5; distance D A 4; parallel A B D C;
       parallel A D B C; right-angle D A B; C left of A B; D left of A B

   But nothing checks the right angle. If the corner is really 85°, every other line is still true, and
   C and D are drawn 0.35 m out. Written as an `angle`, it is listed.

2. **Should `Suspects` also try each measurement from a fresh drawing?** A refit only goes downhill, so
   after a gross slip it can miss the culprit. Here J-Z is the one wrong value, and with
   `--set J-Z=5.969` everything agrees. `fit` names seven sound distances, and not J-Z:

       distance E J 2.332; distance J T 4.656; distance T K 1.845; distance K S 5.583;
       distance S Z 3.587; distance Z E 3.643; distance K Z 8.038; distance T S 5.727;
       distance J K 6.410; distance J Z 4.969; K left of J T; E left of J K; S left of J K;
       E left of J Z

   Here it says `no one measurement explains it`, though with `--set I-G=2.909` everything agrees:

       distance H O 3.622; angle E H O 122.885; distance O B 6.345; angle H O B 102.373;
       distance B I 1.730; angle O B I 97.262; distance I G 3.909; distance G E 4.523;
       angle I G E 127.642; distance B G 4.634; distance E I 6.708; G left of E I; B left of H O;
       I left of O B; G left of B I

   Both exit with 1. The culprit went unnamed for 4 of the 41,000 slips, all of 0.5 m or more. One of
   those exited with 0, as the wrong value happened to suit a room with one corner 1.6 m away.

3. **Should a plan with nothing spare list every measurement as unchecked?** For this plan, `run` says
   that nothing checks the drawing, but `fit` leaves A-B-C and B-C-A out of `Unchecked`. With
   `--set A-B-C=3.5`, a slip of 5°, it exits with 0, and E is 2.6 m away:

       distance A B 2.58; angle A B C 8.5; angle B C A 6.65; C right of B A; distance C D 2.51;
       angle B C D 11.33; D left of C B; distance A E 1.68; distance D E 0.64; E right of A D

   That happened in 8 of 19,500 such plans, each with a triangle that has an angle under 7°, and in none
   of 10,500 ordinary rooms.

4. **Should an angle over 180 be checked against the way that its corner bends?** In
   `distance A B 4; distance B C 3; distance A C 6.9; C left of A B`, adding `angle A B C 160.4` or
   `angle A B C 199.6` gives the same drawing, and exit code 0. So a false side at an inside corner isn't
   caught by that corner's angle. Likewise an `input` line that's edited from 178 to 182 passes, with the
   corner bent as before.

5. **Should other line breaks be taken, or refused?** Only LF and CRLF end a line. After a comment, a lone
   CR, a vertical tab or U+2028 drops the next measurement without a word, though an editor may show it
   on its own line. This exits with 0, and with 1 if the `\v` is `\n`:

       printf 'distance A B 4\ndistance B C 3\ndistance A C 5\nC left of A B\n# again\vdistance A C 5.5\n' |
         riscar run -

6. **Should `--csv` say on standard error that a measurement disagrees?**
   `fit examples/sala.plan --set diagonal=6.05 --csv > sala.csv` shows nothing at the terminal, and saves
   D 0.16 m out. Only the exit code of 1 tells.

7. **Should `fit` refuse tolerances that are too unequal?** On examples/sala.plan, an `--angle-tolerance`
   from 1e-3 to 1e-8 puts B at 5.202. With 1e-10 it stops short, at 5.200, and exits with 0 with no warning.

## 2027-01-09, at e0d7f62

**One bug was found.** In the plans, `;` stands for a new line.

### Bug: with a nearly straight corner, an error of a few millimeters can put a point meters away
This is a convex room of 6 m by 4.2 m, in which the wall from B to D bends by 2 mm at C. Every diagonal
was measured, no value is out by more than about 2 mm, and every side is true:

    distance A B 4.202; distance A C 6.455; distance A D 7.326; distance A E 6.002;
    distance B C 4.902; distance B D 6.001; distance B E 7.322; distance C D 1.099;
    distance C E 4.344; distance D E 4.198; B left of E A; C left of A B; D left of B C;
    E left of C D; A left of D E

- **The right answer** has D at (4.200, 6.000) and E at (0.000, 6.000), to within 2 cm. README.md says
  so of a convex room with every diagonal and errors of up to 3 mm. `fit` gives that drawing, and every
  measurement agrees with it. At worst D should be named, as SPEC.md says that a point is never guessed.
- **What `run` did:** it put D at (4.202, -6.001), 12 m away, and E at (5.931, 0.918). It said that the
  sound B-E, C-D and D-E disagree, by up to 9.8 m, and exited with 1.

That happened in 54 of 15,000 such rooms. `fit` doesn't always mend it. In this sound survey, the wall
from D to F bends by 4 mm at E, which belongs at (4.47, 3.66). Both commands put E at (0.801, -0.557),
outside the room, and exit with 1. Adding the true side `E right of B F` gives the right drawing:

    distance A B 4.417; distance B C 1.969; distance C D 3.621; distance E F 4.375;
    distance F A 3.763; distance A D 7.417; distance B E 3.659; distance C F 7.331;
    distance D F 6.376; angle A B C 180.29; angle C D E 89.94; B left of F A; C right of A B;
    D left of B C; E left of C D; F right of D E

With nothing spare, it can pass. Here C is really at (6.000, 0.003), and C-D is 4 mm too long. Both
commands put C at (5.997, 8.001), have no `Sensitive to small errors` section, and **exit with 0**.
With the true value, `--set C-D=3.997`, they name C and ask for a side:

    distance A B 3; distance A E 4; distance E D 6; distance C E 7.209; distance C D 4.001;
    right-angle E A B; right-angle A E D; E left of A B; D right of A E; C left of A B

Each of these drawings keeps its sides, so the wording of rule 3 in NOTES.md allows it. I count it as a
bug because the owner has called it a guess when only errors of millimeters put a point meters away.

### What else was tried
- 40,000 exact plans on a small grid, full of ties, tangents and points in line, with every kind of
  measurement. Every point that was placed was true, and renaming the points never fixed more or fewer.
  Of 100,000 more with errors of a millimeter, none passed with a wrong drawing and no warning.
- One slip in 33,000 plans and their programs: it was blamed in every miss. One false side in 18,000
  plans, and following the suggested sides from a plan that has none.
- The points and the lines on moves of 2,900 fits, against a separate solver. They agreed, but for one
  point, 8 mm off, that the report itself said could move by 2.6 m.
- Traverses, sweeps, offsets and grids, of up to 100 points for `fit` and 500 for `compile`, with
  slips, and missing or false sides. Only many false sides were slow: 30 in a grid of 400 points took
  17 s, and gave a program of 22 MB. Also odd options, closed streams and a full standard error.

### For the owner to decide
Each is as the tickets or NOTES.md allow. The worst is first, and the numbers go on from those above.

8. **Should right angles and parallels get trials too?** If A B and D C are really 0.43° from parallel,
   which is within the tolerance, D belongs at (0, 4.32). Both commands put it at (0.655, 4.270), with
   no line on small errors, and exit with 0:

       distance A B 6.65; distance B C 4.27; distance A D 4.32; right-angle A B C;
       parallel A B D C; C left of A B; acute D A B

9. **Should `Suspects` name a side?** This is a true rectangle, whose one mistake is `right` for `left`.
   `fit` sends the architect back to measure four sound distances, and never mentions a side:

       distance A B 4; distance B C 3; distance C D 4; distance D A 3; distance A C 5;
       distance B D 5; C left of A B; D right of A C

10. **Should the side of a nearly straight corner be able to stop a fit?** An `angle` of 179.9 needs a
    side to be used, and the best fit may bend that corner a hair the other way. Of 20,000 sound
    surveys with such walls, 271 had the right drawing but got `Not fitted` for a side, and 63 of those
    exited with 1.

11. **Question 3 isn't only about thin triangles.** This room is nearly a rectangle, and nothing is
    spare, but `Unchecked` leaves out A-B and B-C. With `--set A-B=4.751`, `fit` exits with 0. It does
    warn that D can move by meters. About a tenth of rectangles with a corner fixed by two angles did so:

        distance A B 4.851; distance B C 3.445; angle A B C 90.2; right-angle A D C;
        angle B D C 35.5; C left of A B; C left of D B

12. **Should a distance that's measured twice hide what a point lacks?** In
    `distance A B 4; distance A C 3.000; distance A C 3.002`, C needs a second line or circle. But all
    that's said is that `the circle around A and the circle around A fail to meet by 0.002 m`.

## Settled since
The ticket "Five faults that hide a wrong drawing" took up the bug above, and questions 1, 3, 5, 9 and
11. The owner settled the other questions as the program works, and README.md gives those limits.
