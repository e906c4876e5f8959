// What's proved of any job, after any calls, in terms of its settings, the amounts that it was
// pushed and the outputs that it has sent. The reasons are in proofs/.
part of halftoner

spec fn Job.passes(self) -> [SentPass] { @band.outlet.passes }

// The row under nozzle 0 in a pass, on a printer that moves its paper by each advance.
spec fn Job.paper_at(self, pass: Int) -> Int {
  require 0 <= pass < @passes().size

  @passes()[..pass + 1].sum(sent => sent.advance)
}

spec fn Job.is_over(self, pass: Int, nozzle: Int, row: Int) -> Bool {
  0 <= pass < @passes().size
    and 0 <= nozzle < @settings.nozzles
    and @paper_at(pass) - nozzle * @settings.pitch == row
}

spec fn Job.is_blocked(self, ink: Int, number: Int) -> Bool {
  any blocked in @settings.blocked { blocked.ink == ink and blocked.number == number }
}

spec fn Job.blocked_before(self, ink: Int, end: Int) -> Int {
  range_list(0, end).count(number => @is_blocked(ink, number))
}

// One ink of one pixel. It may be off the banner.
spec data Spot { row: Int, column: Int, ink: Int }

// The size of the drop that a nozzle puts on the spot in a pass, or 0.
spec fn Job.fired(self, pass: Int, nozzle: Int, spot: Spot) -> Int {
  if not (@is_over(pass, nozzle, spot.row) and 0 <= spot.ink < @settings.inks) { return 0 }
  sent = @passes()[pass]
  bytes = line.nth(sent.lines, spot.ink * @settings.nozzles + nozzle, sent.bytes_per_line)
  line.size_at(bytes, spot.column)
}

// The size of the drop that a report has for the spot, or 0.
spec fn Job.reported(self, report: Int, spot: Spot) -> Int {
  sent = @band.outlet.reports.get(report) else return 0
  if sent.row == spot.row and sent.ink == spot.ink {
    line.size_at(sent.line, spot.column)
  } else {
    0
  }
}

// The size of the drop that the dither chose for the spot, or 0.
spec fn Job.planned(self, spot: Spot) -> Int { @band.plan.size(spot.row, spot.ink, spot.column) }

// Whatever is fired is a planned drop, on its own pixel, from a nozzle that works.
pub proof fn only_planned_drops_are_fired(job: Job, pass: Int, nozzle: Int, spot: Spot) {
  require job.fired(pass, nozzle, spot) != 0
  claim job.fired(pass, nozzle, spot) == job.planned(spot)
  claim not job.is_blocked(spot.ink, nozzle)

  fires_in_turn(job, pass, nozzle, spot)
  turn_needs_working_nozzle(job, nozzle, spot)
}

pub proof fn no_drop_is_fired_twice(
  job: Job,
  pass: Int,
  nozzle: Int,
  other_pass: Int,
  other_nozzle: Int,
  spot: Spot,
) {
  require job.fired(pass, nozzle, spot) != 0, job.fired(other_pass, other_nozzle, spot) != 0
  claim pass == other_pass and nozzle == other_nozzle

  fires_in_turn(job, pass, nozzle, spot)
  fires_in_turn(job, other_pass, other_nozzle, spot)
  turn_is_unique(job.band.plan, pass, nozzle, other_pass, other_nozzle, spot)
}

// By the end of the banner, each planned drop has been fired or reported.
pub proof fn no_drop_goes_missing(job: Job, spot: Spot) {
  require job.is_finished, job.planned(spot) != 0
  claim (any pass in 0..job.passes().size {
    any nozzle in 0..job.settings.nozzles { job.fired(pass, nozzle, spot) == job.planned(spot) }
  })
    or any report in 0..job.band.outlet.reports.size {
      job.reported(report, spot) == job.planned(spot)
    }

  if job.band.plan.rosters[spot.ink].can_print(spot.row) {
    printable_drop_is_fired(job, spot)
  } else {
    lost_drop_is_reported(job, spot)
  }
}

// A drop is only given up when every nozzle that passes over its row is blocked, so it isn't fired
// as well. It's a planned drop, and it's reported once, before any pass over that row.
pub proof fn only_lost_drops_are_reported(job: Job, report: Int, spot: Spot) {
  require job.reported(report, spot) != 0
  claim job.reported(report, spot) == job.planned(spot)
  claim every other in 0..job.band.outlet.reports.size {
    other == report or job.reported(other, spot) == 0
  }

  claim every pass in 0..job.passes().size {
    every nozzle in 0..job.settings.nozzles {
      if job.is_over(pass, nozzle, spot.row) {
        job.is_blocked(spot.ink, nozzle) and job.band.outlet.reports[report].passes <= pass
      }
    }
  } by {
    lost_row_meets_blocked_nozzles(job, report, pass, nozzle)
  }

  unfold job.band.plan.are_right_reports(job.band.outlet.reports, job.band.rows, 0)
}

// The volume of a size, by the settings.
spec fn Job.volume(self, size: Int) -> Int { @settings.drop_volumes.get(size - 1) else 0 }

// All the ink that's fired at a spot, by any nozzle in any pass.
spec fn Job.wetness(self, spot: Spot) -> Int {
  range_list(0, @passes().size).sum(pass => @wetness_from(pass, spot))
}

spec fn Job.wetness_from(self, pass: Int, spot: Spot) -> Int {
  range_list(0, @settings.nozzles).sum(nozzle => @volume(@fired(pass, nozzle, spot)))
}

pub proof fn no_pixel_is_over_the_limit(job: Job, row: Int, column: Int) {
  claim range_list(0, job.settings.inks).sum(ink => job.wetness(Spot { row, column, ink }))
    <= job.settings.ink_limit

  prove every ink in 0..job.settings.inks {
    job.wetness(Spot { row, column, ink }) <= job.volume(job.planned(Spot { row, column, ink }))
  } by {
    no_wetter_than_planned(job, Spot { row, column, ink })
  }

  planned_pixel_is_within_limit(job, row, column)
}

// A drop lands on the banner, and has one of the head's sizes. The size below it is too small for
// the amount that was pushed for its spot, so an amount of 0 gets no ink.
pub proof fn no_drop_is_larger_than_needed(job: Job, pass: Int, nozzle: Int, spot: Spot) {
  spec size = job.fired(pass, nozzle, spot)
  spec at = (spot.row * job.settings.width + spot.column) * job.settings.inks + spot.ink

  require size != 0

  claim 0 <= spot.column < job.settings.width and 1 <= size <= job.settings.drop_volumes.size
  claim 0 <= at < job.received().size and job.volume(size - 1) < job.received()[at]

  only_planned_drops_are_fired(job, pass, nozzle, spot)
  planned_drop_is_needed(job, spot)
}

// The amount that was pushed for a spot on the banner.
spec fn Job.asked(self, spot: Spot) -> Int {
  @received().get((spot.row * @settings.width + spot.column) * @settings.inks + spot.ink) else 0
}

// The smallest volume that holds an amount, by the settings.
spec fn Job.rounded_up(self, amount: Int) -> Int {
  if amount == 0 {
    0
  } else {
    @settings.drop_volumes.first_where(volume => volume >= amount) else 0
  }
}

// Where rounding every ink of a pixel up fits the limit, an ink that asks for a drop's volume or
// more is planned at least that drop. So there, a solid ink prints solid.
pub proof fn no_drop_is_smaller_than_asked(job: Job, spot: Spot, size: Int) {
  require 0 <= spot.row < job.band.rows,
    0 <= spot.column < job.settings.width,
    0 <= spot.ink < job.settings.inks
  require range_list(0, job.settings.inks)
      .sum(ink => job.rounded_up(job.asked(Spot { ..spot, ink })))
    <= job.settings.ink_limit
  require 1 <= size <= job.settings.drop_volumes.size, job.volume(size) <= job.asked(spot)
  claim job.planned(spot) >= size

  (inks, row_size) = (job.settings.inks, job.amounts.size)
  planned_pixel_is_safe(job, spot.row, spot.column)
  row = job.picture[spot.row * row_size..spot.row * row_size + row_size]
  pixel = row[spot.column * inks..spot.column * inks + inks]
  prove every ink in 0..inks {
    job.rounded_up(job.asked(Spot { ..spot, ink })) == job.dither.drops.least_that_holds(pixel[ink])
  }
}

// The drops depend on the amounts, and not on how they were cut into chunks, or on the head and its
// blocked nozzles.
pub proof fn only_the_picture_decides_the_drops(one: Job, other: Job) {
  require one.received() == other.received()
  require one.settings.width == other.settings.width, one.settings.inks == other.settings.inks
  require one.settings.drop_volumes == other.settings.drop_volumes
  require one.settings.ink_limit == other.settings.ink_limit
  claim one.band.plan.rows == other.band.plan.rows

  row_size = one.amounts.size
  division_is_unique(one.received().size, row_size, one.band.rows, one.filled)
  division_is_unique(one.received().size, row_size, other.band.rows, other.filled)
}

// However their chunks were cut, two jobs with the same settings and amounts have sent as many
// passes, and fired each dot from the same nozzle in the same pass.
pub proof fn chunks_change_no_dot(one: Job, other: Job, pass: Int, nozzle: Int, spot: Spot) {
  require one.settings == other.settings, one.received() == other.received()
  require one.is_finished == other.is_finished
  claim one.passes().size == other.passes().size
  claim one.is_over(pass, nozzle, spot.row) == other.is_over(pass, nozzle, spot.row)
  claim one.fired(pass, nozzle, spot) == other.fired(pass, nozzle, spot)

  only_the_picture_decides_the_drops(one, other)
  no_more_passes(one, other)
  no_more_passes(other, one)
  fires_in_turn(one, pass, nozzle, spot)
  fires_in_turn(other, pass, nozzle, spot)
}

// A pass says truly where it is and how it's laid out. The paper moves forward before each but the
// first, and a printer that skips the blank ones misses no drop.
pub proof fn passes_tell_the_truth(job: Job, pass: Int, nozzle: Int, spot: Spot) {
  spec sent = job.passes()[pass]

  require 0 <= pass < job.passes().size

  claim sent.row == job.paper_at(pass)
    and if pass == 0 { sent.advance == 0 } else { sent.advance >= 1 }
  claim sent.bytes_per_line == job.settings.width.ceil_div(4)
  claim sent.lines.size == job.settings.nozzles * job.settings.inks * sent.bytes_per_line
  claim if sent.is_blank { job.fired(pass, nozzle, spot) == 0 }

  pass_is_right(job, pass)
  advances_add_up(job, pass)
  if pass > 0 { moves_forward(job.band.plan.weave, pass - 1, pass) }
  if sent.is_blank and 0 <= nozzle < job.settings.nozzles and 0 <= spot.ink < job.settings.inks {
    prove line.is_blank(job.band.plan.line_in(sent.lines, spot.ink, nozzle))
  }
}

// A report counts its drops truly. There's none from a job that says it can print every row, or for
// an ink with fewer blocked nozzles than the overlap.
pub proof fn reports_tell_the_truth(job: Job, report: Int) {
  spec sent = job.band.outlet.reports[report]

  require 0 <= report < job.band.outlet.reports.size

  claim sent.drops == line.drops_before(sent.line, 4 * sent.line.size)
  claim not job.can_print_every_row()
  claim job.blocked_before(sent.ink, job.settings.nozzles) >= job.settings.overlap

  unfold job.band.plan.are_right_reports(job.band.outlet.reports, job.band.rows, 0)
  unfold job.band.plan.is_right_report(sent)
  unfold job.band.plan.is_lost(sent.row, sent.ink)
  lost_row_has_overlap_blocked(job, sent.row, sent.ink)
}

// While another working nozzle passes over a row, no pass wets two pixels of it that are side by
// side with one ink.
pub proof fn neighbors_have_time_to_dry(
  job: Job,
  pass: Int,
  nozzle: Int,
  other_pass: Int,
  other: Int,
  spot: Spot,
) {
  spec next = Spot { ..spot, column: spot.column + 1 }

  require job.fired(pass, nozzle, spot) != 0
  require other != nozzle,
    job.is_over(other_pass, other, spot.row),
    not job.is_blocked(spot.ink, other)

  claim every any_nozzle in 0..job.settings.nozzles { job.fired(pass, any_nozzle, next) == 0 }

  plan = job.band.plan
  fires_in_turn(job, pass, nozzle, spot)
  fires_in_turn(job, pass, nozzle, next)
  fires_in_turn(job, other_pass, other, spot)
  passes_over_once(plan.weave, pass, nozzle, spot.row)
  passes_over_once(plan.weave, other_pass, other, spot.row)
  works_unless_blocked(job, spot.ink, other)
  neighbors_are_apart(
    plan.rosters[spot.ink],
    nozzle,
    other,
    spot.column,
    stagger(plan.weave, spot.row, spot.ink),
  )
}
