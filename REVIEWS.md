# Reviews

The bugs in these two reviews have since been fixed, and measure/looks.tests has their inputs. The
exception is the pale line on a darker tint, which the owner accepted, as they did resting nozzles
that fire. The other known gaps remain.

## 2027-01-09, at ae9a01a
Three bugs, all in how much ink is planned where two colors meet. None loses a drop, passes the
limit or inks white. Nothing was found in the passes, the reports, changes of the list or resting.

Colors below are CMYK in 8-bit levels, each multiplied by 257. The *usual drops* are 16,000, 36,000
and 65,535. Each picture was printed with one nozzle, a pitch of 1 and an overlap of 1.

### What was tried
All of it was through C callers of the release build.
- 200,000 drawn jobs, four at a time, with rests, changes, refused calls and different chunks, on a
  simulated printer. 600 of them gave the same passes under valgrind, with no leak or bad access.
- The largest width with 16 inks, the most nozzles, the largest pitch, 5 million rows, rests at and
  past both ends of their range, and README.md's first example. Memory matched its figures, and
  printing four inks took 1.4 to 2.2 times as long as its table says.
- Searches for the worst flat colors, alone and inside another, against a separate calculation of
  the due, and for the steepest steps. Lone colors kept rule 6, and the steps kept rule 7.
- Thin lines at 11 slopes, thin dark strokes, and bands of three colors.

### Bugs
1. **A flat color inside a shadow is off in hue by more than 2 points.**
   - Input: drops of 32,768 and 65,535, and a limit of 98,302 (150%). A patch of 1, 1, 1, 255 is 256
     by 256 pixels, with 32 pixels of 128, 178, 128, 3 above it and on both sides.
   - Right: black is within 2 points of the 98.84% of the ink that was asked, by rule 6 of NOTES.md.
     The patch isn't pale, and README.md says that the hue holds "with a shadow around it". With
     white around it, it gets 98.80%.
   - Got: 96.69%. Its first three rows get 40%, 29% and 34% of cyan, where 0.4% was asked.
   - The worst that was found is 3.7 points: drops of 34,000 and 65,535, a limit of 67,781, and 16-bit
     amounts of 33,831, 7, 313, 2 inside 29,235, 34,000, 34,066, 33,944. Cyan gets 95.37% for 99.06%,
     and the middle of the patch's first five rows has no cyan. With the usual drops, the worst was 1.85.
2. **A shadow leaves a dark line in a pale tint that's far below it, across a solid color.**
   - Input: the usual drops, a limit of 170,391 (260%) and a width of 1,024. Push 64 rows of 255, 255,
     255, 255, then 1,000 rows of solid red (0, 255, 255, 0), then 64 rows of 0, 5, 5, 0.
   - Right: the pale rows get about the 3.9% that they ask for. NOTES.md lets a shadow spill only into
     the color after it, and not into one this pale. The red has no rounding errors of its own. With
     white in place of the shadow, or with no red between, no pale row gets over 7%.
   - Got: 46.7% in the first pale row, and 10.8% in the second. It's much the same after 3,000 rows of
     red. So dark shapes on a red panel leave a thin ghost along the panel's lower edge.
3. **A pale line on a darker tint gets from a ninth to over six times its ink.**
   - Input: the usual drops and a limit of 260%. A line of 0, 0, 0, 3 is one row high and 1,900 pixels
     long, at column 10 of row 10, on a background of 0, 0, 0, 222 that's 1,921 pixels wide.
   - Right: "from about half to 16/9 of what was asked", as NOTES.md says of any pale line that's one
     pixel wide. On white it gets 1.33 times.
   - Got: 6.4 times, and 0.11 times on 0, 0, 0, 141. That's hard to see beside the background, so the
     owner may prefer to say that the note is about lines on white.

### Known gaps, for the owner to decide
- **Resting nozzles fire, and nothing says so.** This is the open question in NOTES.md. With 180
  nozzles, a pitch of 4, a rest of 5 and an overlap of 1, they fired 4,000 of 72,000 solid drops. With
  an overlap of 2 and just nozzle 90 blocked, they fired 800. Both jobs were accepted and said that
  they could print every row, so the shop would first learn of it from blurred lettering.
- **Changing the list from the callback isn't refused, and can abort the print program.** README.md
  forbids it, but a report is a natural moment to clean the head. Take one ink, solid rows of 8
  pixels, 4 nozzles, a pitch of 1, an overlap of 2, and nozzles 1 and 3 blocked. Giving an empty list
  from the first report's callback aborts with `DivZero`.
- **A job that's too large for memory aborts** in `halftoner_Job_new`, unless it's made under
  `halftoner_TRY`. A 40 GB job did so on a 24 GB machine. A 20 GB job was accepted while using 1 MB,
  so being accepted doesn't show that the memory is there.
- **Heads other than the usual one have hard edges,** which the owner has accepted. With drops of
  4,000 and 65,535 and a limit of 200%, 255, 255, 15, 0 gets 142% and 255, 255, 16, 0 gets 200%.

## 2027-01-09, at d7c795c
Three more bugs, all in where a dark color's drops go. The first two show in a single flat color,
whose totals are right. None loses a drop, passes the limit or inks white. The bugs and gaps above
weren't tried again, and the code hasn't changed since.

Colors, the usual drops and the head are as above. RGB is the paper as hosts/c/demo.c draws it.

### What was tried
All of it was through C callers of the release build.
- Evenness inside about 60,000 flat colors, on three heads: each row's ink, runs of like drops, grain,
  and which inks share a pixel. The worst were looked at as pictures. The heads with one size, and with
  21,845, 43,690 and 65,535, had nothing like bugs 1 and 2.
- 60,000 dark hairlines, and 9,500 patches that aren't pale inside drawn colors. With the usual drops,
  those patches kept their hue to 0.8 points.
- 20,000 drawn jobs against older commits. With the largest limit, the output is that of the first
  version (0741210). With any limit and changes of the list, it's that of 3e91710, before resting.
  That commit is no faster here, so resting isn't why the last review's times were over README.md's.
- Moving a job between pushes, overwriting its settings' arrays, empty slices with null pointers, rows
  that end at an unreadable page, pushing to a second job from the callback, and other floating-point
  modes. None changed a dot.

### Bugs
1. **A flat four-color black prints in red, green and blue stripes.**
   - Input: the usual drops and a limit of 131,070 (200%). Push 1,024 rows of 255, 255, 255, 255 that
     are 1,024 pixels wide.
   - Right: one even, neutral color, since a flat color "keeps its hue" by rule 6. The first version
     printed it as RGB 69, 69, 69 throughout.
   - Got: stripes across the whole width. Rows 32 to 39 average RGB 95, 17, 16, rows 168 to 175 average
     1, 111, 16, and rows 184 to 191 average 1, 0, 126. Each ink gets 50% in all three, so rule 6's
     figures are met. But 99% of the black drops in the last are on a yellow one, and 1% on a magenta.
   - It's the same at widths of 256 and 8,000, and after 4,000 rows. Among 8-row bands, R, G or B
     varies by 125 of 255 at this limit, 95 at 225% and 230%, 63 at 250%, and about 30 at 110% to 120%.
     At 260% and 300% it's 4 or less. At 200%, 160, 160, 160, 160 and 236, 234, 236, 238 are as bad.
   - At 225%, the first 32 rows are also a paler strip with a hard edge: 52, 52, 52, where the rest
     averages 32. NOTES.md allows a shadow "a few pixels" to reach its depth.
2. **A solid color with a trace of two other inks has pale lines across it, like scratches.**
   - Input: the usual drops and a limit of 78,642 (120%). Push 1,024 rows of 0, 1, 1, 255 that are
     1,024 pixels wide.
   - Right: an even black, with its few lighter pixels scattered. 0, 0, 1, 255 has just as many, and
     never more than 2 side by side. NOTES.md allows grain near the limit, and a line only in a gradient.
   - Got: a thin wavy line across the area about every 65 rows, with black down to 55%, and as many as
     43 rows of pure black between two. Row 593 has 164 such pixels in a run, from column 648. There are
     still runs of over 100 after 18,000 rows.
   - At 144,177 (220%), the blue 255, 255, 1, 1 has gray dashes of up to 53 pixels from about row 70 on.
     The longest for 255, 255, 1, 0 is 3.
3. **A dark hairline that runs along the paper loses a strong ink altogether.**
   - Input: one drop size and a limit of 98,302 (150%). A line of 255, 77, 0, 153 is one pixel wide
     and 2,000 rows long, in column 10 of a white picture that's 32 pixels wide.
   - Right: the same hue, if lighter, as NOTES.md says of a thin dark stroke. It only lets a pale line
     lose an ink, and only its faintest. A flat area gets 53%, 16%, 0 and 31%, and a line that's two
     pixels wide gets 45%, 10%, 0 and 22%.
   - Got: 57%, 4%, 0 and not one black drop, so a dark blue line prints cyan. Across the paper, it gets
     23% of black. From a limit of 200% up, the worst hue that was found is 16 points off, and with the
     usual drops from 150% up it's 10.

### Known gaps, for the owner to decide
- **Asking from the callback spoils the pass, with no sign of it.** README.md forbids any use of the job
  there, but it also says that asking changes nothing. Take one ink, ten solid rows of 8 pixels,
  4 nozzles, a pitch of 1 and an overlap of 4. If the callback asks about blocking all four before it
  reads each pass, the passes have 120 drops where 80 were planned. No call is refused.
- **A job that was made with a heap can't be dropped plainly,** as README.md warns. Doing so aborted
  with `free(): invalid pointer`.
- **The callback runs in the library's floating-point mode,** and README.md doesn't say so. A print
  program that has set its own rounding, traps or flushing to zero is without them until the call
  returns.
