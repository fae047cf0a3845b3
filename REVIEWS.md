# Reviews

## 2027-01-09, at 9639028

**No bug was found.**

### What was tried
- 6,000 generated rooms, square and slanted, with doors: exact, with a few millimeters of error, and
  with one slip. Exact values gave the true points. A plan, its shuffled lines and its saved program
  gave the same output, and `--csv` gave the table's rows and the same exit code. No slip of 0.1 m hid.
- 1,783 fits against a separate least-squares solver, which agreed to a millimeter.
- `Suspects` on 41,000 larger slips, and `Unchecked` on 30,000 plans against fits with the slip made.
  The few misses are in 2 and 3 below.
- 32,000 damaged programs, and 16,000 plans with a misplaced decimal point or a wild angle. None
  panicked, or took over 3 s. Rooms of up to 150 points took about the times in README.md.
- Points named like keywords, accents, CRLF, a plan given twice, a program cut short, a link, a folder,
  a full disk, and the tool's output piped into itself.

### For the owner to decide
Each of these is as the tickets or README.md allow, but could hurt a user. The worst is first. In the
plans, `;` stands for a new line.

1. **Should `Unchecked` list right angles, parallels and alignments too?** This plan's `fit` exits with
   0 and has no `Unchecked` section, so all seems checked:

       distance A B 5; distance B C 4; distance C D 5; distance D A 4; parallel A B D C;
       parallel A D B C; right-angle D A B; C left of A B; D left of A B

   But nothing checks the right angle. If the corner is really 85°, every other line is still true, and
   C and D are drawn 0.35 m out. Written as an `angle`, it is listed.

2. **Should `Suspects` also try each measurement from a fresh drawing?** A refit only goes downhill, so
   after a gross slip it can miss the culprit. Here J-Z is the one wrong value, and with
   `--set J-Z=5.969` everything agrees. `fit` names seven sound distances, and not J-Z:

       distance E J 2.332; distance J T 4.656; distance T K 1.845; distance K S 5.583;
       distance S Z 3.587; distance Z E 3.643; distance K Z 8.038; distance T S 5.727;
       distance J K 6.410; distance J Z 4.969; K left of J T; E left of J K; S left of J K;
       E left of J Z

   Here it says `no one measurement explains it`, though with `--set I-G=2.909` everything agrees:

       distance H O 3.622; angle E H O 122.885; distance O B 6.345; angle H O B 102.373;
       distance B I 1.730; angle O B I 97.262; distance I G 3.909; distance G E 4.523;
       angle I G E 127.642; distance B G 4.634; distance E I 6.708; G left of E I; B left of H O;
       I left of O B; G left of B I

   Both exit with 1. The culprit went unnamed for 4 of the 41,000 slips, all of 0.5 m or more. One of
   those exited with 0, as the wrong value happened to suit a room with one corner 1.6 m away.

3. **Should a plan with nothing spare list every measurement as unchecked?** For this plan, `run` says
   that nothing checks the drawing, but `fit` leaves A-B-C and B-C-A out of `Unchecked`. With
   `--set A-B-C=3.5`, a slip of 5°, it exits with 0, and E is 2.6 m away:

       distance A B 2.58; angle A B C 8.5; angle B C A 6.65; C right of B A; distance C D 2.51;
       angle B C D 11.33; D left of C B; distance A E 1.68; distance D E 0.64; E right of A D

   That happened in 8 of 19,500 such plans, each with a triangle that has an angle under 7°, and in none
   of 10,500 ordinary rooms.

4. **Should an angle over 180 be checked against the way that its corner bends?** In
   `distance A B 4; distance B C 3; distance A C 6.9; C left of A B`, adding `angle A B C 160.4` or
   `angle A B C 199.6` gives the same drawing, and exit code 0. So a false side at an inside corner isn't
   caught by that corner's angle. Likewise an `input` line that's edited from 178 to 182 passes, with the
   corner bent as before.

5. **Should other line breaks be taken, or refused?** Only LF and CRLF end a line. After a comment, a lone
   CR, a vertical tab or U+2028 drops the next measurement without a word, though an editor may show it
   on its own line. This exits with 0, and with 1 if the `\v` is `\n`:

       printf 'distance A B 4\ndistance B C 3\ndistance A C 5\nC left of A B\n# again\vdistance A C 5.5\n' |
         riscar run -

6. **Should `--csv` say on standard error that a measurement disagrees?**
   `fit examples/sala.plan --set diagonal=6.05 --csv > sala.csv` shows nothing at the terminal, and saves
   D 0.16 m out. Only the exit code of 1 tells.

7. **Should `fit` refuse tolerances that are too unequal?** On examples/sala.plan, an `--angle-tolerance`
   from 1e-3 to 1e-8 puts B at 5.202. With 1e-10 it stops short, at 5.200, and exits with 0 with no warning.
