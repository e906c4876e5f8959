# Inkjet row halftoner

A library for a print program in C. You push rows of ink amounts, in chunks of any size. It limits
the total ink, chooses drop sizes by error diffusion, and calls you back with each pass of the head
and the paper advance before it. A blocked nozzle's drops go to the other passes over that row, and
are reported if there's no working nozzle in any of them. The list of blocked nozzles can change as
it prints, and the nozzles at the ends of the head can rest. It only keeps the rows that are under
the head, so a banner can be any length.

## Try it

    stet release halftoner.stet --lib c -o dist/c
    cc -O2 -iquote dist/c hosts/c/demo.c dist/c/halftoner_rt.c dist/c/libhalftoner.a \
      -pthread -lm -o dist/demo
    dist/demo 4 > dist/paper.ppm

That prints a color chart on a simulated printer with three blocked nozzles, with four passes over
each row. With `1` in place of `4` there's no other pass to stand in, and it reports the lost drops.

## Call it

```c
#include "halftoner.h"
#include <stdio.h>

static void receive(void *context, const halftoner_Output *output) {
  (void)context;
  if (output->kind == halftoner_Output_pass) {
    printf("advance %d rows, then fire %zu bytes\n", (int)output->pass.advance, output->pass.lines.size);
  } else {
    printf("can't print %d drops of row %d\n", (int)output->unprintable.drops, (int)output->unprintable.row);
  }
}

int main(void) {
  const uint16_t volumes[] = {16000, 36000, halftoner_solid};
  const halftoner_Nozzle blocked[] = {{.ink = 0, .number = 5}};
  halftoner_Settings settings = {
      .width = 2, .inks = 4, .drop_volumes = {volumes, 3}, .ink_limit = halftoner_solid * 250 / 100,
      .nozzles = 8, .pitch = 2, .overlap = 2, .blocked = {blocked, 1},
  };
  halftoner_JobOrBadSettings job = halftoner_Job_new(&settings);
  if (job.kind != halftoner_JobOrBadSettings_ok) return 1;

  const uint16_t row[] = {30000, 0, 65535, 0, /* the second pixel is white */ 0, 0, 0, 0};
  halftoner_NothingOrRefusal done = {.kind = halftoner_NothingOrRefusal_ok};
  for (int y = 0; y < 10 && done.kind == halftoner_NothingOrRefusal_ok; y++) {
    done = halftoner_Job_push(&job.ok, (halftoner_U16Slice){row, 8}, receive, NULL);
  }
  if (done.kind == halftoner_NothingOrRefusal_ok) done = halftoner_Job_finish(&job.ok, receive, NULL);
  halftoner_drop_Job(&job.ok);
  return done.kind != halftoner_NothingOrRefusal_ok;
}
```

Compile it as the demo is. dist/c/halftoner.h describes every field and error.

- **Amounts** run from 0 to 65,535, which is the largest drop. Drop volumes and the limit use the
  same scale. Multiply 8-bit amounts by 257.
- **Paper.** Start with the banner's first row under nozzle 0, the one that the paper reaches first.
  Move it by `advance` rows before each pass, even a blank one. Nozzle n is `n * pitch` rows behind.
- **A pass** has a line for each nozzle of each ink, with two bits for each pixel. It's only valid
  until your callback returns.
- **The callback mustn't use the job,** and isn't stopped if it does. Even asking about a list from
  there can spoil the pass, and changing the list can abort the program.
- **The callback runs in the library's floating-point mode.** If you've set your own rounding, traps
  or flushing to zero, it's without them until the library's call returns.
- **Blocked nozzles.** `halftoner_Job_can_print_every_row` says whether the rows that are still to
  arrive can lose drops, with the current list.
- **Memory** is all allocated by `halftoner_Job_new`: about
  `nozzles * (pitch + 1) * inks * (width / 4 + 2)` bytes, and under 150 more for each pixel of the
  width. Linux only supplies it as the first rows arrive, so check that it's free, or the process
  can be killed once the banner has begun.
- **If that allocation fails,** the process aborts, unless you make the call as
  `halftoner_TRY(NULL, job = halftoner_Job_new(&settings))`. A failure then leaks what it had taken.
  With a heap in place of `NULL` it doesn't, but every later call on the job needs that heap too,
  and a plain `halftoner_drop_Job` corrupts memory. dist/c/halftoner_rt.h has the details.
- **Threads.** Jobs share nothing, but each is for one thread at a time. To cancel one, drop it.

## Change the blocked nozzles

You can give a job a whole new list before or after any push. A push of one row or less sends at most
one pass, so push that way to stop between two passes. Then ask what the list would cost, and either
give it or clean the head:

```c
// Returns false if the list would lose drops, so that the operator can clean the head first.
static bool carry_on_with(halftoner_Job *job, halftoner_NozzleSlice blocked) {
  halftoner_CostOrRefusal cost = halftoner_Job_cost_of_change(job, blocked);
  if (cost.kind != halftoner_CostOrRefusal_ok) return false;
  if (cost.ok.drops > 0 || !cost.ok.can_print_every_row) return false;

  return halftoner_Job_change_blocked(job, blocked, receive, NULL).kind == halftoner_NothingOrRefusal_ok;
}
```

Call it after `halftoner_Job_push` returns, and not from the callback.

- **Passes already sent count as printed,** so print any that you've queued as they are. The list
  governs all later ones. It replaces the old list, so a nozzle that's left off works again.
- **A begun row's unfired drops** go to the working nozzles that have yet to pass over it, and to
  resting ones only if there's no other. If there's none, the change reports them to your callback.
  It never sends a pass.
- **A report is final,** even if the nozzle comes back in time. So if you're going to clean, only
  ask now, and give the list that's left afterward.
- **Asking** changes and sends nothing. It says how many drops the change would report now, and
  whether the job would then say that it can print every row.
- **Both are refused** if the banner is finished, or else if a listed nozzle isn't on the head.
- `halftoner_Job_finish` sends the last passes in one call. To be able to change the list between
  those too, first push `(nozzles - 1) * pitch` white rows.

## Rest the ends of the head

The outermost nozzles throw their drops a little astray. For fine work, set `rest` to how many should
rest at each end, for every ink and the whole job. With `.nozzles = 180, .rest = 5`, nozzles 0 to 4
and 175 to 179 rest. An initializer that leaves it out makes it 0, which rests none.

- **A resting nozzle's drops** go to the other working nozzles of its ink that pass over the row,
  which share it evenly. The paper gets the same drops and advances, and a pass still has a line for
  every nozzle.
- **It still fires where a drop would otherwise be lost,** which is when all the others that have yet
  to pass over the row are blocked, or there are none. So the rest makes no difference to
  `halftoner_Job_can_print_every_row`. To keep a nozzle from firing at any cost, list it as blocked.
- **Leave enough overlap.** With none blocked, the resting nozzles never fire if
  `nozzles - 2 * rest` is at least `nozzles / overlap`, rounded down. With an overlap of 1, resting
  does nothing. It takes twice that many for every row to keep two nozzles, and where there's just
  one, it fires drops that are side by side in one pass.
- **It's separate from the blocked nozzles.** A resting nozzle may be listed, and leaving it off a
  new list doesn't end its rest. A change can cost other drops than it would with no rest, since
  other nozzles were to fire them.
- **It's refused,** as `halftoner_BadSettings_rest`, if it's below 0 or would rest every nozzle. Any
  other bad setting is named first.

## Dark colors

A pixel's drops are *allowed* if they're within the limit, and none is larger than it takes to hold
its ink's amount. A flat color's *reach* is the most of it, in its own hue and no more than was
asked, that some mix of allowed pixels averages to.

The reach jumps where an amount passes a drop's volume, so the next size is let in gradually, over
up to 18 8-bit levels. To leave room for that, a color's *due* is the lesser of two reaches: its
own, and the one that it has when each ink that's above a volume by less than a third is lowered to
that volume.

Any number of inks is printed the same way, and these are the worst that searches over drop volumes,
limits and colors have found, on lone patches of 256 by 256 pixels. measure/worst.stet runs such a
search. The first row also holds for patches with a shadow around them.

| Inks | Short of the due by | An ink's share of the total is off by |
|-|-|-|
| Up to 4 | 4.6% | 1.9 points |
| Up to 8 | 5.8% | 2.8 points |
| Up to 16 | 8.7% | 6.4 points |

All of those are where one strong ink and some faint ones, with tiny drops, compete for a limit of
about one large drop. Very pale colors are left out.

So is a pale area beside a darker tint, whose rounding errors run on into it. With drops of 16,000,
36,000 and 65,535, that can put a 1% tint's hue off by 6 points. With drops of 8,430, 11,384 and
65,535 it can be 13% short, and with tiny drops it can vanish.

### Evenness and edges

These are for drops of 16,000, 36,000 and 65,535, up to four inks and a limit of 100% or more.
NOTES.md says just how each is measured.

| | Promised | The worst that was found |
|-|-|-|
| Bands of a flat color differ in red, green or blue by | 16 of 255 | 11 |
| A solid color with traces of other inks has lighter pixels in runs of | 32 | 3 |
| A shadow darkens a pale tint that's 16 rows below it by | 4 points | 2.9 below strokes, and none below a band |
| A dark hairline's strong inks lose this much of their share, with one size too | Half | 35% |

A *shadow* is a color that's too near the limit for each ink to be rounded by itself, and any other
is a *tint*. A dark shadow passes no ink on to a tint. So a grainy area whose pixels fall on both
sides of that line can be up to 3% lighter or darker than it should be, or 8% with one drop size.

## Gradients

These are the steepest steps that were found between two flat colors whose amounts each differ by
at most 257, which is one 8-bit level, at any limit from 100% up. They're in points, or hundredths
of the largest drop. Only the first row has a promise, of 4 points in the total and 3 in an ink.

| Drop volumes | Inks | In the total | In one ink |
|-|-|-|-|
| 16,000, 36,000 and 65,535 | Up to 4 | 3.3 | 1.7 |
| The same | Up to 8 | 3.5 | 2.4 |
| The same | Up to 16 | 6.8 | 2.4 |
| 65,535 | Up to 4 | 1.7 | 1.3 |
| 21,845, 43,690 and 65,535 | Up to 4 | 2.1 | 1.3 |
| 32,768 and 65,535 | Up to 4 | 5.0 | 2.9 |
| 20,000 and 65,535 | Up to 4 | 6.3 | 3.0 |
| 43,690 and 65,535 | Up to 4 | 15 | 5.6 |
| 7,000, 20,000 and 65,535 | Up to 16 | 25 | 18 |
| 4,000 and 65,535 | Up to 16 | 68 | 44 |
| Any, where the worst have drops of a few units | Up to 4 | 76 | 51 |

The last four rows are hard edges that remain, since depth and hue come first. A small drop leaves
few levels to be gradual in, and two kinds of head get a larger drop all at once:

- Where a drop is more than 7 times the one below it.
- Where two sizes are close, and a color with one ink a little above a size is due more than a
  gradual start would give it.

A dark gradient can change quickly in grain. At a limit of 260%, no pixel of 255, 140, 140, 140 skips
an ink, and 99% of 255, 158, 158, 158 do. The demo's chart shows that as a band across its dark part.

A real gradient also carries ink from each color into the next. Where it gets lighter along the
paper by a level every 16 rows, and leaves the limit behind, one band can differ from the next by
more than flat colors do. With the first row's drops, that was over 4 points in a few of every 100
drawn gradients, and 6.2 at worst in a short search. Across the paper, the worst was 3.1. That faint
line is the ink that a shadow spills into the next one.

## Speed

A color near the limit takes a search for each pixel. These are nanoseconds for a pixel on one core,
with three drop sizes and a limit of 65% for each ink, as hosts/c/timing.c measures them.

| Inks | Amounts of 0 to 20% | 0 to 80% | 60 to 100%, nearly all over the limit |
|-|-|-|-|
| 4 | 12 | 19 | 130 |
| 8 | 16 | 26 | 300 |
| 16 | 28 | 55 | 1,250 |

So a CMYK banner of 1.6 by 3 meters at 720 dots per inch (3.9 billion pixels) takes about 75
seconds, or 8 minutes if it's all shadow, and 81 MB. On that banner, with 360 nozzles and a pitch of
4, blocking one nozzle takes under a millisecond, and blocking or asking about all of them takes 0.1
seconds.

## What's proved

These hold for any job that's accepted, any amounts, any chunks and any changes of the list, as long
as your callback doesn't use the job. They're about the bits in the passes and reports, on a printer
that moves its paper by each advance. promises.stet states them.

A drop is *planned* when the library chooses it for a pixel, before any nozzle is given it. A nozzle
is *working* unless it's listed as blocked, even if it rests. A row has a nozzle *left* if that had
yet to pass over it when the list was given.

- **Each planned drop is fired once or reported once,** by the time that the banner is finished, and
  never both. It's fired on its own pixel by a nozzle that's working in that pass, and nothing else is
  fired.
- **A drop is only given up when every nozzle that has yet to pass over it is blocked,** and the
  report counts its drops truly.
- **A row is only lost as it arrives if at least `overlap` nozzles of that ink are blocked,** and
  never while the job says that it can print every row. Its report comes before any pass over it.
  A later change can still lose drops of a row that has arrived, whatever the job says.
- **Asking tells the truth.** The change reports just as many drops as the answer said, and the job
  then says what the answer did about printing every row.
- **No pixel gets more than the limit,** adding up all that's fired at it in every pass.
- **White gets no ink.** No drop is larger than it takes to hold the amount that was pushed for it.
- **No drop is too small, if there's room.** Where rounding every ink of a pixel up fits the limit,
  an ink that asks for a drop's volume or more is planned at least that drop, so solid prints solid.
- **Chunks change no dot and no report.** With the same lists after the same amounts, each dot comes
  from the same nozzle in the same pass, and the same reports come in the same order.
- **Only the amounts, width, inks, drop volumes and limit decide which drops are planned.**
- **A resting nozzle only fires to save a drop,** when the row has no working nozzle of that ink left
  but resting ones. That can happen with none blocked, if the overlap is too small.
- **Resting changes neither the planned drops nor the advances.**
- **Drops of one ink that are side by side in a row go to different passes,** if the row has two
  working nozzles left that don't rest. If it only has resting ones, two of those are enough.
- The paper moves forward between passes, a pass's `row` is the sum of the advances, and one that's
  marked blank has no drops.

These are proved of the calls themselves, in halftoner.stet and proved.stet:

- A push takes all of its amounts, unless the banner is finished. A call that's refused changes
  nothing.
- Changing and asking are refused just when the banner is finished or a nozzle isn't on the head. A
  change sends no pass. Asking sends nothing, and leaves the list and the planned drops as they were.
- **No settings, amounts or lists can abort a call.** Every index and sum is in range, and the
  dither's errors stay within their bound. That leaves running out of memory in `halftoner_Job_new`,
  or out of stack. The counts of rows and passes are checked at run time, and abort past 2^56.
- Pushing, asking, changing and finishing always end and never allocate, with a callback that does
  nothing.

### Where the proofs stop

- They're about a record of what was sent, which outlet.stet keeps beside its two calls of your
  callback. That the callback gets just what's recorded, and nothing else, is only tested.
- They don't say that a color gets enough ink, or keeps its hue. They would all still hold if pale
  tints, and colors near the limit, were left blank. Nor do they say where in an area its drops go.
- They're about the Stet source. The C entry points and the built library are only tested.

## What's only tested

- Whole jobs, with 1 to 16 inks and any volumes. A simulated printer follows the advances, and every
  drop has to land once or be reported, as a plain version that holds the whole picture planned it.
- Enough ink is laid: tints are as dark as was asked, and a flat color gets 95% of its due, in its
  own hue, alone or with a shadow around it. The tests draw heads, limits and colors, and work out
  each reach by linear programming.
- A flat color has no stripes or scratches, a dark hairline keeps its hue, and a shadow leaves no line
  in a pale tint below it. A dark color inside a shadow begins as it does on white. The tests draw
  limits and colors, and measure/looks.tests has them.
- Gradients don't step. The tests draw limits and pairs of colors, and print a few whole gradients.
- Where every ink can be rounded up, the limit changes no dot. With the largest limit, some sample
  pictures keep the dots that the first version gave them.
- After a change, a row that no pass has reached prints as in a job that began with the new list,
  unless it's already reported for that ink. One whose nozzles still to come didn't change prints as
  it would have, so giving the same list again changes nothing. The tests draw heads, pictures and
  lists.
- The nozzles that print a row share it evenly, with or without a rest, unless a change came after
  the row was begun.
- With none blocked, the overlap that's advised above keeps the resting nozzles from firing.
- Bad settings are refused, and good ones are accepted. Each refusal gives the right reason.
- A job only says that it can't print every row if some row has no working nozzle of an ink.
- Dropping a job frees all that it took.

No test checks speed, which hosts/c/timing.c measures by hand.
The C callers are in hosts/c/, and test/hosts.sh builds them and runs the demo and the tests.
