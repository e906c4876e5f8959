// Turns rows of ink amounts into the passes of an inkjet head, for a print program in C.
// A panic would stop the print program in the middle of a banner, so each index and sum is proved.
must only panic explicitly

part promises, proofs/job, proofs/landing, proofs/wetness, proofs/chunks

import ./band { Band, Cost, counting_a_loss }
import ./dither { Dither, Run, is_safe, runs_safely }
import ./drops { DropSize, Drops }
import ./fate { Lane, Listing, fate_is_sound, neighbors_are_apart, past_is_final }
import ./line
import ./outlet { Output, SentPass, SentReport }
import ./plan { Loss, Plan, loss_in }
import ./roster { Crew, is_listed, on_duty_falls }
import ./setup { BadSettings, Nozzle, Settings }
import ./weave { Weave, is_sent_with_its_row, is_still_to_come, moves_forward, passes_over_once }

// A call that's refused changes nothing.
pub table Refusal | message: Str {
  finished        | "the banner is already finished"
  partial_row     | "the last row isn't complete"
  blocked         | "a blocked nozzle isn't on the head"
}

// Says what's wrong, in a sentence.
export fn Refusal.explain(self) -> Text { @message }

// One banner. It takes all of its memory when it's made, however long the banner turns out to be.
pub type Job {
  dither: Dither,
  band: Band,
  // The next row, of which the first `filled` amounts have arrived.
  amounts: List<u16>,
  filled: Size = 0,
  sizes: List<DropSize>,
  is_finished: Bool = false,
  // What the job was made with, for the claims.
  settings: ProofOnly<Settings>,
  // The amounts of all the rows that are complete, likewise.
  picture: ProofOnly<List<u16>> = proof_only([]),
}
  claim @settings.problem() is none
  claim is_head_of(@settings, @band.plan) and is_dither_of(@settings, @dither)
  claim @amounts.size == @settings.width * @settings.inks and @sizes.size == @amounts.size
  claim @filled < @amounts.size and @picture.size == @band.rows * @amounts.size
  claim run_of(@settings, @picture) == Run { dither: @dither, sizes: @sizes, rows: @band.plan.rows }
  claim every sizes in @band.plan.rows { sizes.size == @amounts.size }
  claim @band.is_sound() and if @is_finished { @band.is_done() } else { @band.is_open() }

// Every amount that has been pushed.
spec fn Job.received(self) -> [u16] { @picture + @amounts[..@filled] }

// Every list of blocked nozzles that it has been given, from the one in its settings on.
spec fn Job.lists(self) -> [Listing] { @band.plan.lists }

// Begins a banner. Load the paper with its first row under nozzle 0.
export fn Job.new(settings: Settings) -> Job fails BadSettings {
  claim fails == (settings.problem() is not none)
  claim if succeeds {
    result.settings == settings and result.received() == [] and not result.is_finished
  }

  claim if succeeds {
    result.lists() == [Listing { blocked: settings.blocked, rows: 0, passes: 0 }]
  }

  // No settings can stop the print program, unless it runs out of memory.
  claim never panics

  if settings.problem() is some(problem) { fail problem }

  (width, inks) = (settings.width, settings.inks)
  weave = Weave(settings.nozzles, settings.pitch, settings.overlap)
  Job {
    dither: Dither(Drops(settings.drop_volumes, settings.ink_limit), width, inks),
    band: Band(weave, inks, width, settings.blocked, settings.rest),
    amounts: List.filled(width * inks, 0),
    sizes: List.filled(width * inks, 0),
    settings: proof_only(settings),
  }
}

// Says whether, with the current list, a working nozzle of each ink passes over every row that's
// still to arrive. Ask before printing: if not, another overlap may get around the blocked nozzles.
export fn Job.can_print_every_row(self) -> Bool { @band.can_print_every_row() }

// Takes the banner's next amounts: each ink of the first pixel, then each of the second, and so on,
// row after row. 0 is no ink, and `solid` is the largest drop. A chunk may end anywhere, even
// inside a pixel. Each pass goes to `emit` as soon as its rows have arrived. `emit` mustn't use
// this job.
export fn Job.push(edit self, amounts: [u16], emit: fn(Output)) fails Refusal {
  claim fails == old @is_finished
  claim if fails { identical(self, old self) }
  claim @settings == old @settings and @lists() == (old self).lists()
  claim if succeeds {
    @received() == (old self).received() + amounts and not @is_finished
  }

  if @is_finished { fail :finished }

  var at = 0
  while at < amounts.size {
    invariant @band.is_sound() and @band.is_open() and @band.plan.lists == (old self).lists()
    invariant is_head_of(@settings, @band.plan) and is_dither_of(@settings, @dither)
    invariant @picture + @amounts[..@filled] == (old self).received() + amounts[..at]

    count = min(amounts.size - at, @amounts.size - @filled)
    @amounts[@filled..@filled + count].copy_from(amounts[at..at + count])
    @filled += count
    at += count
    if @filled < @amounts.size { break }

    spec before = Run { dither: @dither, sizes: @sizes, rows: @band.plan.rows }
    @dither.plan_row(@band.rows, @amounts, edit @sizes)
    prove before.then(@amounts)
      == Run { dither: @dither, sizes: @sizes, rows: before.rows + [@sizes] }
    proof one_more_row(@settings, @picture, @amounts, before)
    proof index_splits(@settings.width, 0, @settings.inks)
    @band.add_row(@sizes, emit)
    @picture = proof_only(@picture + @amounts)
    @filled = 0
  }
}

// Replaces the whole list of blocked nozzles, for every pass that hasn't been sent. A row's unfired
// drops go to the working nozzles that have yet to pass over it, and to resting ones only if
// there's no other. If there's none, they're reported to `emit` now, in order of row and then ink.
// It sends no pass. `emit` mustn't use this job.
export fn Job.change_blocked(edit self, blocked: [Nozzle], emit: fn(Output)) fails Refusal {
  spec rows = (old self).received().size / (old @settings.width * old @settings.inks)

  claim fails == (old self).refuses(blocked)
  claim if fails { identical(self, old self) }
  claim @settings == old @settings and @received() == (old self).received()
  claim @passes() == (old self).passes() and @is_finished == old @is_finished
  claim if succeeds {
    @lists() == (old self).lists() + [Listing { blocked, rows, passes: @passes().size }]
  }

  proof index_splits(@band.rows, @filled, @amounts.size)
  if @refusal_of(blocked) is some(refusal) { fail refusal }

  @band.change_blocked(blocked, emit)
}

// Says what `change_blocked` would cost now, and is refused whenever that would be. It sends
// nothing and changes no output, but works in the job's spare memory, so the job can't be const.
export fn Job.cost_of_change(edit self, blocked: [Nozzle]) -> Cost fails Refusal {
  claim fails == (old self).refuses(blocked)
  claim if fails { identical(self, old self) }
  claim identical(self, Job { ..old self, band: @band })
  claim @band.plan == old @band.plan and identical(@band.outlet, old @band.outlet)
  claim never panics

  if @refusal_of(blocked) is some(refusal) { fail refusal }

  @band.cost_of(blocked)
}

spec fn Job.refuses(self, blocked: [Nozzle]) -> Bool {
  @is_finished or any nozzle in blocked {
    not (0 <= nozzle.ink < @settings.inks and 0 <= nozzle.number < @settings.nozzles)
  }
}

fn Job.refusal_of(self, blocked: [Nozzle]) -> Refusal? {
  if @is_finished { :finished } else if not @band.has_nozzles(blocked) { :blocked } else { none }
}

// Ends the banner, and emits the passes that its last rows still need.
export fn Job.finish(edit self, emit: fn(Output)) fails Refusal {
  claim fails == old (@is_finished or @filled > 0)
  claim if fails { identical(self, old self) } else { @is_finished }
  claim @settings == old @settings and @received() == (old self).received()
  claim @lists() == (old self).lists()

  if @is_finished { fail :finished }
  if @filled > 0 { fail :partial_row }

  @is_finished = true
  @band.finish(emit)
}
