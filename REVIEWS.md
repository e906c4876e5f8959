# Reviews

## 2027-01-09, at ae9a01a
Three bugs, all in how much ink is planned where two colors meet. None loses a drop, passes the
limit or inks white. Nothing was found in the passes, the reports, changes of the list or resting.

Colors below are CMYK in 8-bit levels, each multiplied by 257. The *usual drops* are 16,000, 36,000
and 65,535. Each picture was printed with one nozzle, a pitch of 1 and an overlap of 1.

### What was tried
All of it was through C callers of the release build.
- 200,000 drawn jobs, four at a time, with rests, changes, refused calls and different chunks, on a
  simulated printer. 600 of them gave the same passes under valgrind, with no leak or bad access.
- The largest width with 16 inks, the most nozzles, the largest pitch, 5 million rows, rests at and
  past both ends of their range, and README.md's first example. Memory matched its figures, and
  printing four inks took 1.4 to 2.2 times as long as its table says.
- Searches for the worst flat colors, alone and inside another, against a separate calculation of
  the due, and for the steepest steps. Lone colors kept rule 6, and the steps kept rule 7.
- Thin lines at 11 slopes, thin dark strokes, and bands of three colors.

### Bugs
1. **A flat color inside a shadow is off in hue by more than 2 points.**
   - Input: drops of 32,768 and 65,535, and a limit of 98,302 (150%). A patch of 1, 1, 1, 255 is 256
     by 256 pixels, with 32 pixels of 128, 178, 128, 3 above it and on both sides.
   - Right: black is within 2 points of the 98.84% of the ink that was asked, by rule 6 of NOTES.md.
     The patch isn't pale, and README.md says that the hue holds "with a shadow around it". With
     white around it, it gets 98.80%.
   - Got: 96.69%. Its first three rows get 40%, 29% and 34% of cyan, where 0.4% was asked.
   - The worst that was found is 3.7 points: drops of 34,000 and 65,535, a limit of 67,781, and 16-bit
     amounts of 33,831, 7, 313, 2 inside 29,235, 34,000, 34,066, 33,944. Cyan gets 95.37% for 99.06%,
     and the middle of the patch's first five rows has no cyan. With the usual drops, the worst was 1.85.
2. **A shadow leaves a dark line in a pale tint that's far below it, across a solid color.**
   - Input: the usual drops, a limit of 170,391 (260%) and a width of 1,024. Push 64 rows of 255, 255,
     255, 255, then 1,000 rows of solid red (0, 255, 255, 0), then 64 rows of 0, 5, 5, 0.
   - Right: the pale rows get about the 3.9% that they ask for. NOTES.md lets a shadow spill only into
     the color after it, and not into one this pale. The red has no rounding errors of its own. With
     white in place of the shadow, or with no red between, no pale row gets over 7%.
   - Got: 46.7% in the first pale row, and 10.8% in the second. It's much the same after 3,000 rows of
     red. So dark shapes on a red panel leave a thin ghost along the panel's lower edge.
3. **A pale line on a darker tint gets from a ninth to over six times its ink.**
   - Input: the usual drops and a limit of 260%. A line of 0, 0, 0, 3 is one row high and 1,900 pixels
     long, at column 10 of row 10, on a background of 0, 0, 0, 222 that's 1,921 pixels wide.
   - Right: "from about half to 16/9 of what was asked", as NOTES.md says of any pale line that's one
     pixel wide. On white it gets 1.33 times.
   - Got: 6.4 times, and 0.11 times on 0, 0, 0, 141. That's hard to see beside the background, so the
     owner may prefer to say that the note is about lines on white.

### Known gaps, for the owner to decide
- **Resting nozzles fire, and nothing says so.** This is the open question in NOTES.md. With 180
  nozzles, a pitch of 4, a rest of 5 and an overlap of 1, they fired 4,000 of 72,000 solid drops. With
  an overlap of 2 and just nozzle 90 blocked, they fired 800. Both jobs were accepted and said that
  they could print every row, so the shop would first learn of it from blurred lettering.
- **Changing the list from the callback isn't refused, and can abort the print program.** README.md
  forbids it, but a report is a natural moment to clean the head. Take one ink, solid rows of 8
  pixels, 4 nozzles, a pitch of 1, an overlap of 2, and nozzles 1 and 3 blocked. Giving an empty list
  from the first report's callback aborts with `DivZero`.
- **A job that's too large for memory aborts** in `halftoner_Job_new`, unless it's made under
  `halftoner_TRY`. A 40 GB job did so on a 24 GB machine. A 20 GB job was accepted while using 1 MB,
  so being accepted doesn't show that the memory is there.
- **Heads other than the usual one have hard edges,** which the owner has accepted. With drops of
  4,000 and 65,535 and a limit of 200%, 255, 255, 15, 0 gets 142% and 255, 255, 16, 0 gets 200%.
