# Inkjet row halftoner

This library helps a print program in C to print banners that are too long to hold in memory, on an
inkjet printer that has some blocked nozzles. Your program converts the colors and drives the
printer. It gives the library rows of pixels, each with an amount of every ink, and the library calls
it back with each *pass*, which is one sweep of the head across the paper.

The library chooses a drop size for each ink of each pixel, and keeps the pixel's total ink within a
limit. It shares each row's drops among the passes over that row, so that working nozzles can stand
in for blocked ones, and it reports any drop that no nozzle can print. The list of blocked nozzles can
change as it prints. It only keeps the rows that are under the head, so a banner can be any length.

## Print a banner

Make a *job* from your printer's settings, push the rows, finish the job and drop it. This program,
which is hosts/c/banner.c, prints ten rows of two pixels on a head with one blocked nozzle.

```c
#include "halftoner.h"
#include <stdio.h>

// The library calls this with each pass, and with each report of drops that it can't print.
static void receive(void *context, const halftoner_Output *output) {
  (void)context;
  if (output->kind == halftoner_Output_pass) {
    printf("advance %d rows, then fire %zu bytes\n", (int)output->pass.advance, output->pass.lines.size);
  } else {
    printf("can't print %d drops of row %d\n", (int)output->unprintable.drops, (int)output->unprintable.row);
  }
}

int main(void) {
  const uint16_t volumes[] = {16000, 36000, halftoner_solid};
  const halftoner_Nozzle blocked[] = {{.ink = 0, .number = 5}};
  halftoner_Settings settings = {
      .width = 2, .inks = 4, .drop_volumes = {volumes, 3}, .ink_limit = halftoner_solid * 250 / 100,
      .nozzles = 8, .pitch = 2, .overlap = 2, .blocked = {blocked, 1},
  };
  halftoner_JobOrBadSettings job = halftoner_Job_new(&settings);
  if (job.kind != halftoner_JobOrBadSettings_ok) return 1;

  // The first pixel is green, from cyan and yellow, and the second is white.
  const uint16_t row[] = {30000, 0, 65535, 0, 0, 0, 0, 0};
  halftoner_NothingOrRefusal done = {.kind = halftoner_NothingOrRefusal_ok};
  for (int y = 0; y < 10 && done.kind == halftoner_NothingOrRefusal_ok; y++) {
    done = halftoner_Job_push(&job.ok, (halftoner_U16Slice){row, 8}, receive, NULL);
  }
  if (done.kind == halftoner_NothingOrRefusal_ok) done = halftoner_Job_finish(&job.ok, receive, NULL);
  halftoner_drop_Job(&job.ok);
  return done.kind != halftoner_NothingOrRefusal_ok;
}
```

Build the library and run the program from this folder. You need `stet` and a C compiler.

```sh
stet release halftoner.stet --lib c -o dist/c
cc -O2 -iquote dist/c hosts/c/banner.c dist/c/halftoner_rt.c dist/c/libhalftoner.a \
  -pthread -lm -o dist/banner
dist/banner
```

The program prints six passes. It reports no lost drops, since another nozzle stands in for nozzle 5.

```text
advance 0 rows, then fire 32 bytes
advance 5 rows, then fire 32 bytes
advance 3 rows, then fire 32 bytes
advance 5 rows, then fire 32 bytes
advance 3 rows, then fire 32 bytes
advance 5 rows, then fire 32 bytes
```

For a larger example, compile hosts/c/demo.c in the same way, and run `dist/demo 4 > dist/paper.ppm`.
It prints a color chart on a simulated printer with three blocked nozzles and four passes over each
row, and saves the paper as a picture. With `1` in place of `4` there's no other pass to stand in,
and it reports the lost drops.

### The settings

An *amount* of ink runs from 0 to 65,535, which is called *solid* and asks for the largest drop on
every pixel. Drop volumes and the limit use the same scale, and 100% means solid. Multiply 8-bit
amounts by 257.

| Setting | What it says | What's accepted |
|-|-|-|
| `width` | How many pixels a row has | 1 to 16,777,216 |
| `inks` | How many amounts a pixel has | 1 to 16 |
| `drop_volumes` | The sizes of drop that the head fires, for every ink | 1 to 3 that rise from above 0 to 65,535 |
| `ink_limit` | The most that one pixel's drops may add up to | The smallest drop or more |
| `nozzles` | How many nozzles each ink has | 1 to 65,535 |
| `pitch` | How many rows it is from one nozzle to the next | 1 to 65,535 |
| `overlap` | The fewest passes that go over each row | 1 to `nozzles` |
| `blocked` | The nozzles that mustn't fire, each by its ink and number from 0 | Any that are on the head |
| `rest` | How many nozzles to spare at each end of the head, as described below | 0 to under half of `nozzles` |

A larger overlap takes more passes, but with an overlap of 1 nothing can stand in for a blocked
nozzle. Before you print, `halftoner_Job_can_print_every_row` says whether every row that's still to
arrive will have a working nozzle of each ink. dist/c/halftoner.h describes every field and error.

### Rows in, and passes out

- **Push the amounts in order:** each ink of the first pixel, then each of the second, and so on, row
  after row. One push takes a *chunk* of any size, which may end anywhere. Finishing inside a row is
  refused, and you may then push the rest of it.
- **Start with the banner's first row under nozzle 0,** which is the one that the paper reaches first.
  Nozzle n is `n * pitch` rows behind it. Move the paper by `advance` rows before each pass, even one
  that's marked blank.
- **A pass has a line for each nozzle of each ink,** with ink 0's first. A line has two bits for each
  pixel, starting at the top of its first byte. They're 0 for no drop, and 1 for the smallest.
- **A report has the drops of one ink in one row that no nozzle can print,** in the same kind of line.

### The callback

- **A pass or a report is only valid until your callback returns,** so copy what you need to keep.
- **The callback mustn't use the job,** and isn't stopped if it does. Even asking about a list of
  blocked nozzles from there can spoil the pass, and changing the list can abort the program.
- **The callback runs in the library's floating-point mode.** If you've set your own rounding, traps
  or flushing to zero, it's without them until the library's call returns.

### Memory and threads

- **`halftoner_Job_new` allocates all of a job's memory.** That's about
  `nozzles * (pitch + 1) * inks * (width / 4 + 2)` bytes, and under 150 more for each pixel of the
  width. Linux only supplies it as the first rows arrive, so check that it's free, or the process
  can be killed once the banner has begun.
- **If that allocation fails,** the process aborts, unless you make the call as
  `halftoner_TRY(NULL, job = halftoner_Job_new(&settings))`. A failure then leaks what it had taken.
  With a heap in place of `NULL` it doesn't, but every later call on the job needs that heap too,
  and a plain `halftoner_drop_Job` corrupts memory. dist/c/halftoner_rt.h has the details.
- **Jobs share nothing,** but each is for one thread at a time. To cancel one, drop it.

## Change the blocked nozzles

If nozzles block or clear while you print, you can give the job a whole new list of the blocked ones,
before or after any push. A push of one row or less sends at most one pass, so push that way to stop
between two passes. Then ask what the list would cost, and either give it or clean the head:

```c
// Returns false if the list would lose drops, so that the operator can clean the head first.
static bool carry_on_with(halftoner_Job *job, halftoner_NozzleSlice blocked) {
  halftoner_CostOrRefusal cost = halftoner_Job_cost_of_change(job, blocked);
  if (cost.kind != halftoner_CostOrRefusal_ok) return false;
  if (cost.ok.drops > 0 || !cost.ok.can_print_every_row) return false;

  return halftoner_Job_change_blocked(job, blocked, receive, NULL).kind == halftoner_NothingOrRefusal_ok;
}
```

Call it after `halftoner_Job_push` returns, and not from the callback.

- **Passes already sent count as printed,** so print any that you've queued as they are. The list
  governs all later ones. It replaces the old list, so a nozzle that's left off works again.
- **A begun row's unfired drops** go to the working nozzles that have yet to pass over it, and to
  resting ones only if there's no other. If there's none, the change reports them to your callback.
  It never sends a pass.
- **A report is final,** even if the nozzle comes back in time. So if you're going to clean, only
  ask now, and give the list that's left afterward.
- **Asking** changes and sends nothing. It says how many drops the change would report now, and
  whether the job would then say that it can print every row.
- **Both are refused** if the banner is finished, or else if a listed nozzle isn't on the head.
- `halftoner_Job_finish` sends the last passes in one call. To be able to change the list between
  those too, first push `(nozzles - 1) * pitch` white rows.

## Rest the ends of the head

The outermost nozzles throw their drops a little astray. For fine work, set `rest` to how many should
rest at each end, for every ink and the whole job. With `.nozzles = 180, .rest = 5`, nozzles 0 to 4
and 175 to 179 rest. An initializer that leaves it out makes it 0, which rests none.

- **A resting nozzle's drops** go to the other working nozzles of its ink that pass over the row,
  which share it evenly. The paper gets the same drops and advances, and a pass still has a line for
  every nozzle.
- **It still fires where a drop would otherwise be lost,** which is when all the others that have yet
  to pass over the row are blocked, or there are none. So the rest makes no difference to
  `halftoner_Job_can_print_every_row`. To keep a nozzle from firing at any cost, list it as blocked.
- **Leave enough overlap.** With none blocked, the resting nozzles never fire if
  `nozzles - 2 * rest` is at least `nozzles / overlap`, rounded down. With an overlap of 1, resting
  does nothing. It takes twice that many for every row to keep two nozzles, and where there's just
  one, it fires drops that are side by side in one pass.
- **It's separate from the blocked nozzles.** A resting nozzle may be listed, and leaving it off a
  new list doesn't end its rest. A change can cost other drops than it would with no rest, since
  other nozzles were to fire them.
- **It's refused,** as `halftoner_BadSettings_rest`, if it's below 0 or would rest every nozzle. Any
  other bad setting is named first.

## How colors print

The library rounds each amount to a drop, and passes the difference on to the pixels that follow, so
that an area averages out to its color. A color is a *tint* if the limit leaves room to round each
ink by itself. One that's too near the limit for that, or over it, is a *shadow*. A shadow is slower
to print and can be grainier, and it's lightened if the limit has no room for all of it.

A pixel's drops are *allowed* if they're within the limit, and none is larger than it takes to hold
its ink's amount. A color's *hue* is each ink's share of its total. The *reach* of a flat color is
the most of it, in its own hue and no more than was asked, that some mix of allowed pixels averages
to.

The reach jumps where an amount passes a drop's volume, so the next size is let in gradually, over
up to 18 8-bit levels. To leave room for that, a color's *due* is the lesser of two reaches: its
own, and the one that it has when each ink that's above a volume by less than a third is lowered to
that volume.

With up to four inks, a flat color gets at least 95% of its due, and each ink's share is within 2
percentage points of what was asked. That's tested and not proved, and leaves out some pale colors.
[Known limits](#known-limits) says where colors fall short.

## What's proved

These hold for any job that's accepted, any amounts, any chunks and any changes of the list, as long
as your callback doesn't use the job. They're about the bits in the passes and reports, on a printer
that moves its paper by each advance. The compiler checks them for every such input, and
promises.stet states them.

A drop is *planned* when the library chooses it for a pixel, before any nozzle is given it. A nozzle
is *working* unless it's listed as blocked, even if it rests. A row has a nozzle *left* if that had
yet to pass over it when the list was given.

- **Each planned drop is fired once or reported once,** by the time that the banner is finished, and
  never both. It's fired on its own pixel by a nozzle that's working in that pass, and nothing else is
  fired.
- **A drop is only given up when every nozzle that has yet to pass over it is blocked,** and the
  report counts its drops truly.
- **A row is only lost as it arrives if at least `overlap` nozzles of that ink are blocked,** and
  never while the job says that it can print every row. Its report comes before any pass over it.
  A later change can still lose drops of a row that has arrived, whatever the job says.
- **Asking tells the truth.** The change reports just as many drops as the answer said, and the job
  then says what the answer did about printing every row.
- **No pixel gets more than the limit,** adding up all that's fired at it in every pass.
- **White gets no ink.** No drop is larger than it takes to hold the amount that was pushed for it.
- **No drop is too small, if there's room.** Where rounding every ink of a pixel up fits the limit,
  an ink that asks for a drop's volume or more is planned at least that drop, so solid prints solid.
- **Chunks change no dot and no report.** With the same lists after the same amounts, each dot comes
  from the same nozzle in the same pass, and the same reports come in the same order.
- **Only the amounts, width, inks, drop volumes and limit decide which drops are planned.**
- **A resting nozzle only fires to save a drop,** when the row has no working nozzle of that ink left
  but resting ones. That can happen with none blocked, if the overlap is too small.
- **Resting changes neither the planned drops nor the advances.**
- **Drops of one ink that are side by side in a row go to different passes,** if the row has two
  working nozzles left that don't rest. If it only has resting ones, two of those are enough.
- The paper moves forward between passes, a pass's `row` is the sum of the advances, and one that's
  marked blank has no drops.

These are proved of the calls themselves, in halftoner.stet and proved.stet:

- A push takes all of its amounts, unless the banner is finished. A call that's refused changes
  nothing.
- Changing and asking are refused just when the banner is finished or a nozzle isn't on the head. A
  change sends no pass. Asking sends nothing, and leaves the list and the planned drops as they were.
- **No settings, amounts or lists can abort a call.** Every index and sum is in range, and the
  rounding errors stay within their bound. That leaves running out of memory in `halftoner_Job_new`,
  or out of stack. The counts of rows and passes are checked at run time, and abort past 2^56.
- Pushing, asking, changing and finishing always end and never allocate, with a callback that does
  nothing.

### Where the proofs stop

- They're about a record of what was sent, which outlet.stet keeps beside its two calls of your
  callback. That the callback gets just what's recorded, and nothing else, is only tested.
- They don't say that a color gets enough ink, or keeps its hue. They would all still hold if pale
  tints, and colors near the limit, were left blank. Nor do they say where in an area its drops go.
- They're about the Stet source. The C entry points and the built library are only tested.

## What's only tested

- Whole jobs print what they should, with 1 to 16 inks and any volumes. A simulated printer follows
  the advances, and every drop has to land once or be reported, as a plain version that holds the
  whole picture planned it (halftoner.tests).
- Enough ink is laid. Tints are as dark as was asked, and a flat color gets 95% of its due, in its
  own hue, alone or with a shadow around it. A dark color inside a shadow begins as it does on white.
  The tests draw random heads, limits and colors, and work out each reach by linear programming
  (measure/patch.tests).
- A flat color has no stripes or scratches, a dark line that's one pixel wide keeps its hue, and a
  shadow leaves no line in a pale tint below it (measure/looks.tests).
- Gradients don't step, with the example's drops and up to four inks. The tests draw limits and pairs
  of colors, and print a few whole gradients (measure/neighbors.tests).
- Where every ink can be rounded up, the limit changes no dot. With the largest limit, some sample
  pictures keep the dots that the first version gave them (dither.tests).
- After a change of the list, a row that no pass has reached prints as in a job that began with the
  new list, unless it's already reported for that ink. One whose nozzles still to come didn't change
  prints as it would have, so giving the same list again changes nothing (any_changes.tests).
- The nozzles that print a row share it evenly, with or without a rest, unless a change came after
  the row was begun (any_changes.tests).
- With none blocked, the overlap that's advised above keeps the resting nozzles from firing
  (rest.tests).
- Bad settings are refused, and good ones are accepted. Each refusal gives the right reason
  (setup.tests).
- A job only says that it can't print every row if some row has no working nozzle of an ink
  (halftoner.tests).
- Dropping a job frees all that it took (hosts/c/tests.c).

No test checks speed, which hosts/c/timing.c measures by hand.

## Known limits

The figures here are the worst that searches have found, so they aren't bounds. A *point* is a
hundredth of solid, or for an ink's share, a hundredth of the color's total.

### Depth and hue

Any number of inks is printed the same way. These are the worst over all drop volumes, limits and
colors, on lone patches of 256 by 256 pixels. The first row also holds for patches with a shadow
around them.

| Inks | Short of the due by | An ink's share of the total is off by |
|-|-|-|
| Up to 4 | 4.6% | 1.9 points |
| Up to 8 | 5.8% | 2.8 points |
| Up to 16 | 8.7% | 6.4 points |

All of those are where one strong ink and some faint ones, with tiny drops, compete for a limit of
about one large drop. Very pale colors, with under about 5% of a drop on the average pixel, are left
out.

So is a pale area beside a darker tint, whose rounding errors run on into it. With drops of 16,000,
36,000 and 65,535, that can put a 1% tint's hue off by 6 points. With drops of 8,430, 11,384 and
65,535 it can be 13% short, and with tiny drops it can vanish.

### Evenness and edges

These are for drops of 16,000, 36,000 and 65,535, up to four inks and a limit of 100% or more.
NOTES.md says just how each is measured.

| | Promised | The worst that was found |
|-|-|-|
| Bands of a flat color differ in red, green or blue by | 16 of 255 | 11 |
| A solid color with traces of other inks has lighter pixels in runs of | 32 | 3 |
| A shadow darkens a pale tint that's 16 rows below it by | 4 points | 2.9 below strokes, and none below a band |
| The strong inks of a dark line that's one pixel wide lose this much of their share, with one drop size too | Half | 35% |

A shadow is *dark* if both its total and the limit are at least 50%, and then it passes no ink on to
a tint. So a grainy area whose pixels are partly tints and partly shadows can be up to 3% lighter or
darker than it should be, or 8% with one drop size.

### Gradients

These are the steepest steps that were found between two flat colors whose amounts each differ by
at most 257, which is one 8-bit level, at any limit from 100% up. They're in points. Only the first
row has a promise, of 4 points in the total and 3 in an ink.

| Drop volumes | Inks | In the total | In one ink |
|-|-|-|-|
| 16,000, 36,000 and 65,535 | Up to 4 | 3.3 | 1.7 |
| The same | Up to 8 | 3.5 | 2.4 |
| The same | Up to 16 | 6.8 | 2.4 |
| 65,535 | Up to 4 | 1.7 | 1.3 |
| 21,845, 43,690 and 65,535 | Up to 4 | 2.1 | 1.3 |
| 32,768 and 65,535 | Up to 4 | 5.0 | 2.9 |
| 20,000 and 65,535 | Up to 4 | 6.3 | 3.0 |
| 43,690 and 65,535 | Up to 4 | 15 | 5.6 |
| 7,000, 20,000 and 65,535 | Up to 16 | 25 | 18 |
| 4,000 and 65,535 | Up to 16 | 68 | 44 |
| Any, where the worst have drops of a few units | Up to 4 | 76 | 51 |

The last four rows are hard edges that remain, since depth and hue come first. A small drop leaves
few levels to be gradual in, and two kinds of head get a larger drop all at once:

- Where a drop is more than 7 times the one below it.
- Where two sizes are close, and a color with one ink a little above a size is due more than a
  gradual start would give it.

A dark gradient can change quickly in grain. At a limit of 260%, no pixel of 255, 140, 140, 140 skips
an ink, and 99% of 255, 158, 158, 158 do. The demo's chart shows that as a band across its dark part.

A real gradient also carries ink from each color into the next. Where it gets lighter along the
paper by a level every 16 rows, and leaves the limit behind, one band can differ from the next by
more than flat colors do. With the first row's drops, that was over 4 points in a few of every 100
drawn gradients, and 6.2 at worst in a short search. Across the paper, the worst was 3.1. That faint
line is the ink that a shadow spills into the next one.

## Speed

A shadow takes a search for each pixel. These are nanoseconds for a pixel on one core, with three
drop sizes and a limit of 65% for each ink, as hosts/c/timing.c measures them.

| Inks | Amounts of 0 to 20% | 0 to 80% | 60 to 100%, nearly all over the limit |
|-|-|-|-|
| 4 | 12 | 19 | 130 |
| 8 | 16 | 26 | 300 |
| 16 | 28 | 55 | 1,250 |

So a CMYK banner of 1.6 by 3 meters at 720 dots per inch (3.9 billion pixels) takes about 75
seconds, or 8 minutes if it's all shadow, and 81 MB. On that banner, with 360 nozzles and a pitch of
4, blocking one nozzle takes under a millisecond, and blocking or asking about all of them takes 0.1
seconds.

## Work on the library

`stet prove --thorough` checks the proofs. `stet test --thorough --scripts` runs the tests, and then
test/hosts.sh, which builds the C callers in hosts/c/ and checks this page's example. NOTES.md has the
rules that a change has to keep.

| Files | What they do |
|-|-|
| halftoner.stet, setup.stet, outlet.stet | They have the calls, the settings and what's sent back. |
| dither.stet, leftovers.stet | They plan a row, and pass errors from pixel to pixel. |
| drops.stet, shadow.stet, ramp.stet, nearest.stet | They choose one pixel's drops. |
| band.stet, weave.stet, roster.stet, line.stet | They share the rows among passes and nozzles. |
| promises.stet, proved.stet, plan.stet, fate.stet, proofs/ | They state and prove the claims. |
| measure/sheet.stet, measure/colors.stet | They print and measure a picture for a test. |
| measure/worst.stet | It searches for the worst flat colors and steps. |
| heads.tests, press.tests, paper.tests | They run a job on a simulated printer for a test. |
| plain.tests | It's the slow, plain halftoner that the tests compare with. |
