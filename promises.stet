// What's proved of any job, after any calls, in terms of its settings, the amounts and lists that
// it was given and the outputs that it has sent. The reasons are in proofs/.
part of halftoner

spec fn Job.passes(self) -> [SentPass] { @band.outlet.passes }

// The row under nozzle 0 in a pass, on a printer that moves its paper by each advance.
spec fn Job.paper_at(self, pass: Int) -> Int {
  require 0 <= pass < @passes().size

  @passes()[..pass + 1].sum(sent => sent.advance)
}

spec fn Job.is_over(self, pass: Int, nozzle: Int, row: Int) -> Bool {
  0 <= pass < @passes().size
    and 0 <= nozzle < @settings.nozzles
    and @paper_at(pass) - nozzle * @settings.pitch == row
}

// The list that governs a pass, which is the last that was given before it was sent.
spec fn Job.list_in(self, pass: Int) -> Int {
  @lists().find_last_where(list => list.passes <= pass) else 0
}

spec fn Job.is_blocked(self, list: Int, ink: Int, number: Int) -> Bool {
  @lists().get(list) is some(given) and is_listed(given.blocked, ink, number)
}

spec fn Job.rests(self, nozzle: Int) -> Bool {
  nozzle < @settings.rest or nozzle >= @settings.nozzles - @settings.rest
}

spec fn Job.blocked_before(self, list: Int, ink: Int, end: Int) -> Int {
  range_list(0, end).count(number => @is_blocked(list, ink, number))
}

// One ink of one pixel. It may be off the banner.
spec data Spot { row: Int, column: Int, ink: Int }

// The size of the drop that a nozzle puts on the spot in a pass, or 0.
spec fn Job.fired(self, pass: Int, nozzle: Int, spot: Spot) -> Int {
  if not (@is_over(pass, nozzle, spot.row) and 0 <= spot.ink < @settings.inks) { return 0 }
  sent = @passes()[pass]
  bytes = line.nth(sent.lines, spot.ink * @settings.nozzles + nozzle, sent.bytes_per_line)
  line.size_at(bytes, spot.column)
}

// The size of the drop that a report has for the spot, or 0.
spec fn Job.reported(self, report: Int, spot: Spot) -> Int {
  sent = @band.outlet.reports.get(report) else return 0
  if sent.row == spot.row and sent.ink == spot.ink {
    line.size_at(sent.line, spot.column)
  } else {
    0
  }
}

// The size of the drop that the dither chose for the spot, or 0.
spec fn Job.planned(self, spot: Spot) -> Int { @band.plan.size(spot.row, spot.ink, spot.column) }

// Whatever is fired is a planned drop, on its own pixel, from a nozzle that works in that pass.
pub proof fn only_planned_drops_are_fired(job: Job, pass: Int, nozzle: Int, spot: Spot) {
  require job.fired(pass, nozzle, spot) != 0
  claim job.fired(pass, nozzle, spot) == job.planned(spot)
  claim not job.is_blocked(job.list_in(pass), spot.ink, nozzle)

  fires_in_turn(job, pass, nozzle, spot)
  fired_under_its_list(job, pass, nozzle, spot)
}

pub proof fn no_drop_is_fired_twice(
  job: Job,
  pass: Int,
  nozzle: Int,
  other_pass: Int,
  other_nozzle: Int,
  spot: Spot,
) {
  require job.fired(pass, nozzle, spot) != 0, job.fired(other_pass, other_nozzle, spot) != 0
  claim pass == other_pass and nozzle == other_nozzle

  fires_in_turn(job, pass, nozzle, spot)
  fires_in_turn(job, other_pass, other_nozzle, spot)
  passes_over_once(job.band.plan.weave, pass, nozzle, spot.row)
  passes_over_once(job.band.plan.weave, other_pass, other_nozzle, spot.row)
}

// By the end of the banner, each planned drop has been fired or reported.
pub proof fn no_drop_goes_missing(job: Job, spot: Spot) {
  require job.is_finished, job.planned(spot) != 0
  claim (any pass in 0..job.passes().size {
    any nozzle in 0..job.settings.nozzles { job.fired(pass, nozzle, spot) == job.planned(spot) }
  })
    or any report in 0..job.band.outlet.reports.size {
      job.reported(report, spot) == job.planned(spot)
    }

  lane = job.band.plan.lane(spot.row, spot.ink)
  fate_is_sound(lane, job.lists(), spot.column)
  match lane.fate(job.lists(), spot.column) {
    :fired_by(nozzle) => {
      team_passes_over(job, nozzle, spot.row)
      fires_in_turn(job, lane.weave.pass_over(spot.row, nozzle), nozzle, spot)
    }
    :given_up(list) => lost_drop_is_reported(job, list, spot)
  }
}

// A drop is only given up when every nozzle that has yet to pass over it is blocked. It's a planned
// drop, it's reported once, and it's never fired, before or after.
pub proof fn only_lost_drops_are_reported(job: Job, report: Int, spot: Spot) {
  spec sent = job.band.outlet.reports[report]

  require job.reported(report, spot) != 0

  claim job.reported(report, spot) == job.planned(spot)
  claim every other in 0..job.band.outlet.reports.size {
    other == report or job.reported(other, spot) == 0
  } by {
    if job.reported(other, spot) != 0 { reported_is_given_up(job, other, spot) }
  }

  claim every pass in 0..job.passes().size {
    every nozzle in 0..job.settings.nozzles { job.fired(pass, nozzle, spot) == 0 }
  } by {
    fires_in_turn(job, pass, nozzle, spot)
  }

  claim every pass in sent.passes..job.passes().size {
    every nozzle in 0..job.settings.nozzles {
      if job.is_over(pass, nozzle, spot.row) { job.is_blocked(sent.list, spot.ink, nozzle) }
    }
  } by {
    lost_row_meets_blocked_nozzles(job, report, pass, nozzle)
  }

  reported_is_given_up(job, report, spot)
  unfold job.band.plan.are_right_reports(job.band.outlet.reports, job.band.rows, 0)
}

// The volume of a size, by the settings.
spec fn Job.volume(self, size: Int) -> Int { @settings.drop_volumes.get(size - 1) else 0 }

// All the ink that's fired at a spot, by any nozzle in any pass.
spec fn Job.wetness(self, spot: Spot) -> Int {
  range_list(0, @passes().size).sum(pass => @wetness_from(pass, spot))
}

spec fn Job.wetness_from(self, pass: Int, spot: Spot) -> Int {
  range_list(0, @settings.nozzles).sum(nozzle => @volume(@fired(pass, nozzle, spot)))
}

pub proof fn no_pixel_is_over_the_limit(job: Job, row: Int, column: Int) {
  claim range_list(0, job.settings.inks).sum(ink => job.wetness(Spot { row, column, ink }))
    <= job.settings.ink_limit

  prove every ink in 0..job.settings.inks {
    job.wetness(Spot { row, column, ink }) <= job.volume(job.planned(Spot { row, column, ink }))
  } by {
    no_wetter_than_planned(job, Spot { row, column, ink })
  }

  planned_pixel_is_within_limit(job, row, column)
}

// A drop lands on the banner, and has one of the head's sizes. The size below it is too small for
// the amount that was pushed for its spot, so an amount of 0 gets no ink.
pub proof fn no_drop_is_larger_than_needed(job: Job, pass: Int, nozzle: Int, spot: Spot) {
  spec size = job.fired(pass, nozzle, spot)
  spec at = (spot.row * job.settings.width + spot.column) * job.settings.inks + spot.ink

  require size != 0

  claim 0 <= spot.column < job.settings.width and 1 <= size <= job.settings.drop_volumes.size
  claim 0 <= at < job.received().size and job.volume(size - 1) < job.received()[at]

  only_planned_drops_are_fired(job, pass, nozzle, spot)
  planned_drop_is_needed(job, spot)
}

// The amount that was pushed for a spot on the banner.
spec fn Job.asked(self, spot: Spot) -> Int {
  @received().get((spot.row * @settings.width + spot.column) * @settings.inks + spot.ink) else 0
}

// The smallest volume that holds an amount, by the settings.
spec fn Job.rounded_up(self, amount: Int) -> Int {
  if amount == 0 {
    0
  } else {
    @settings.drop_volumes.first_where(volume => volume >= amount) else 0
  }
}

// Where rounding every ink of a pixel up fits the limit, an ink that asks for a drop's volume or
// more is planned at least that drop. So there, a solid ink prints solid.
pub proof fn no_drop_is_smaller_than_asked(job: Job, spot: Spot, size: Int) {
  require 0 <= spot.row < job.band.rows,
    0 <= spot.column < job.settings.width,
    0 <= spot.ink < job.settings.inks
  require range_list(0, job.settings.inks)
      .sum(ink => job.rounded_up(job.asked(Spot { ..spot, ink })))
    <= job.settings.ink_limit
  require 1 <= size <= job.settings.drop_volumes.size, job.volume(size) <= job.asked(spot)
  claim job.planned(spot) >= size

  (inks, row_size) = (job.settings.inks, job.amounts.size)
  planned_pixel_is_safe(job, spot.row, spot.column)
  row = job.picture[spot.row * row_size..spot.row * row_size + row_size]
  pixel = row[spot.column * inks..spot.column * inks + inks]
  prove every ink in 0..inks {
    job.rounded_up(job.asked(Spot { ..spot, ink })) == job.dither.drops.least_that_holds(pixel[ink])
  }
}

// The drops depend on the amounts, and not on how they were cut into chunks, or on the head and its
// blocked nozzles.
pub proof fn only_the_picture_decides_the_drops(one: Job, other: Job) {
  require one.received() == other.received()
  require one.settings.width == other.settings.width, one.settings.inks == other.settings.inks
  require one.settings.drop_volumes == other.settings.drop_volumes
  require one.settings.ink_limit == other.settings.ink_limit
  claim one.band.plan.rows == other.band.plan.rows

  row_size = one.amounts.size
  division_is_unique(one.received().size, row_size, one.band.rows, one.filled)
  division_is_unique(one.received().size, row_size, other.band.rows, other.filled)
}

// They have the same settings and amounts, and had the same lists after the same numbers of rows.
spec fn had_the_same_calls(one: Job, other: Job) -> Bool {
  one.settings == other.settings
    and one.received() == other.received()
    and one.is_finished == other.is_finished
    and one.lists().size == other.lists().size
    and every at, list in one.lists() {
      list.blocked == other.lists()[at].blocked and list.rows == other.lists()[at].rows
    }
}

// However their chunks were cut, two such jobs have sent as many passes, and fired each dot from
// the same nozzle in the same pass.
pub proof fn chunks_change_no_dot(one: Job, other: Job, pass: Int, nozzle: Int, spot: Spot) {
  require had_the_same_calls(one, other)
  claim one.passes().size == other.passes().size
  claim one.is_over(pass, nozzle, spot.row) == other.is_over(pass, nozzle, spot.row)
  claim one.fired(pass, nozzle, spot) == other.fired(pass, nozzle, spot)

  same_plan(one, other)
  no_more_passes(one, other)
  no_more_passes(other, one)
  fires_in_turn(one, pass, nozzle, spot)
  fires_in_turn(other, pass, nozzle, spot)
}

// They've also sent the same reports, in the same order and between the same passes.
pub proof fn chunks_change_no_report(one: Job, other: Job, report: Int, spot: Spot) {
  spec (ones, others) = (one.band.outlet.reports, other.band.outlet.reports)

  require had_the_same_calls(one, other)

  claim ones.size == others.size and one.reported(report, spot) == other.reported(report, spot)
  claim if 0 <= report < ones.size { ones[report].passes == others[report].passes }

  plan = one.band.plan
  same_plan(one, other)
  same_losses(plan, ones, others, max(ones.size, others.size))
  if 0 <= report < ones.size {
    report_is_right(one, report)
    report_is_right(other, report)
    rows = max(ones[report].row, plan.lists[ones[report].list].rows)
    as_many_passes(plan.weave, ones[report].passes, others[report].passes, rows)
  }
}

// A pass says truly where it is and how it's laid out. The paper moves forward before each but the
// first, and a printer that skips the blank ones misses no drop.
pub proof fn passes_tell_the_truth(job: Job, pass: Int, nozzle: Int, spot: Spot) {
  spec sent = job.passes()[pass]

  require 0 <= pass < job.passes().size

  claim sent.row == job.paper_at(pass)
    and if pass == 0 { sent.advance == 0 } else { sent.advance >= 1 }
  claim sent.bytes_per_line == job.settings.width.ceil_div(4)
  claim sent.lines.size == job.settings.nozzles * job.settings.inks * sent.bytes_per_line
  claim if sent.is_blank { job.fired(pass, nozzle, spot) == 0 }

  pass_is_right(job, pass)
  advances_add_up(job, pass)
  if pass > 0 { moves_forward(job.band.plan.weave, pass - 1, pass) }
  if sent.is_blank and 0 <= nozzle < job.settings.nozzles and 0 <= spot.ink < job.settings.inks {
    prove line.is_blank(job.band.plan.line_in(sent.lines, spot.ink, nozzle))
  }
}

// A report counts its drops truly. Where its row arrived after its list, it comes before any pass
// over that row, and its ink has at least as many blocked nozzles as the overlap. While that list
// lasts, the job doesn't say that it can print every row.
pub proof fn reports_tell_the_truth(job: Job, report: Int) {
  spec sent = job.band.outlet.reports[report]

  require 0 <= report < job.band.outlet.reports.size

  claim sent.drops == line.drops_before(sent.line, 4 * sent.line.size)
  claim 0 <= sent.list < job.lists().size
  claim if sent.row >= job.lists()[sent.list].rows {
    job.blocked_before(sent.list, sent.ink, job.settings.nozzles) >= job.settings.overlap
      and (sent.list < job.lists().size - 1 or not job.can_print_every_row())
  }

  claim every pass in 0..min(sent.passes, job.passes().size) {
    sent.row < job.lists()[sent.list].rows or job.paper_at(pass) < sent.row
  } by {
    advances_add_up(job, pass)
    moves_forward(job.band.plan.weave, pass, sent.passes - 1)
  }

  report_is_right(job, report)
  no_nozzle_was_left(job, report)
  if sent.row >= job.lists()[sent.list].rows {
    lost_row_has_overlap_blocked(job, sent.list, sent.row, sent.ink)
  }
}

// No pass wets two pixels that are side by side with one ink, if its list left another working
// nozzle to pass over their row. A resting one only counts beside another that rests.
pub proof fn neighbors_have_time_to_dry(
  job: Job,
  pass: Int,
  nozzle: Int,
  other_pass: Int,
  other: Int,
  spot: Spot,
) {
  spec next = Spot { ..spot, column: spot.column + 1 }
  spec list = job.list_in(pass)

  require job.fired(pass, nozzle, spot) != 0
  require other != nozzle, job.is_over(other_pass, other, spot.row)
  require other_pass >= job.lists()[list].passes, not job.is_blocked(list, spot.ink, other)
  require job.rests(nozzle) or not job.rests(other)

  claim every any_nozzle in 0..job.settings.nozzles { job.fired(pass, any_nozzle, next) == 0 }

  fires_in_turn(job, pass, nozzle, spot)
  fires_in_turn(job, pass, nozzle, next)
  fired_under_its_list(job, pass, nozzle, spot)
  if job.fired(pass, nozzle, next) != 0 {
    (lane, given) = (job.band.plan.lane(spot.row, spot.ink), job.lists()[list])
    fired_under_its_list(job, pass, nozzle, next)
    neighbors_are_apart(lane, job.lists()[..list + 1], spot.column)
    comes_after_list(job, list, other_pass, other, spot.row)
    on_duty_falls(lane.crew(given), lane.next(given), min(nozzle, other))
    on_duty_falls(lane.crew(given), min(nozzle, other), max(nozzle, other))
  }
}

// A resting nozzle only fires if its list blocked every nozzle that doesn't rest and had yet to
// pass over the row.
pub proof fn resting_nozzles_only_save_drops(
  job: Job,
  pass: Int,
  nozzle: Int,
  other_pass: Int,
  other: Int,
  spot: Spot,
) {
  spec list = job.list_in(pass)

  require job.fired(pass, nozzle, spot) != 0, job.rests(nozzle)
  require job.is_over(other_pass, other, spot.row), not job.rests(other)
  require other_pass >= job.lists()[list].passes

  claim job.is_blocked(list, spot.ink, other)

  fires_in_turn(job, pass, nozzle, spot)
  fired_under_its_list(job, pass, nozzle, spot)
  comes_after_list(job, list, other_pass, other, spot.row)
  (lane, given) = (job.band.plan.lane(spot.row, spot.ink), job.lists()[list])
  on_duty_falls(Crew { ..lane.working(given), resting: lane.rest }, lane.next(given), other)
}

// Whatever their rests and lists, two jobs that are otherwise alike plan the same drops, and move
// the paper in the same steps.
pub proof fn resting_changes_no_drop_or_advance(one: Job, other: Job, pass: Int, spot: Spot) {
  require one.settings
    == Settings { ..other.settings, blocked: one.settings.blocked, rest: one.settings.rest }
  require one.received() == other.received(), one.is_finished == other.is_finished

  claim one.planned(spot) == other.planned(spot)
  claim one.passes().size == other.passes().size
  claim if 0 <= pass < one.passes().size {
    one.passes()[pass].advance == other.passes()[pass].advance
  }

  only_the_picture_decides_the_drops(one, other)
  no_more_passes(one, other)
  no_more_passes(other, one)
  if 0 <= pass < one.passes().size {
    pass_is_right(one, pass)
    pass_is_right(other, pass)
  }
}

// Asks about a list, and then gives it. The change reports just as many drops as the answer said,
// and the job then says what the answer did about printing every row.
pub fn asking_tells_the_truth(edit job: Job, blocked: [Nozzle]) -> ProofOnly<Bool> fails Refusal {
  claim if succeeds { result }

  spec before = job.band.outlet.drops_reported()
  cost = job.cost_of_change(blocked)
  job.change_blocked(blocked, _ => {})
  can_print_every_row = job.can_print_every_row()
  proof_only(
    job.band.outlet.drops_reported() == before + cost.drops
      and can_print_every_row == cost.can_print_every_row
  )
}
