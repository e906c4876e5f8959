// Lemmas about where a job's drops land.
part of halftoner

proof fn pass_is_right(job: Job, pass: Int) {
  require 0 <= pass < job.passes().size
  claim job.band.plan.is_right_pass(job.passes()[pass], pass)
}

proof fn advances_add_up(job: Job, pass: Int) {
  require 0 <= pass < job.passes().size
  decreases pass
  claim job.paper_at(pass) == job.band.plan.weave.position(pass)

  pass_is_right(job, pass)
  if pass == 0 { moves_forward(job.band.plan.weave, 0, 0) } else { advances_add_up(job, pass - 1) }
}

// A planned drop is on the banner, and inside its line.
proof fn planned_is_inside(job: Job, spot: Spot) {
  require job.planned(spot) != 0
  claim 0 <= spot.row < job.band.rows and 0 <= spot.ink < job.settings.inks
  claim 0 <= spot.column < job.settings.width
}

proof fn fires_in_turn(job: Job, pass: Int, nozzle: Int, spot: Spot) {
  spec plan = job.band.plan
  spec is_over = 0 <= pass < job.passes().size
    and 0 <= nozzle < plan.weave.nozzles
    and plan.weave.row_at(pass, nozzle) == spot.row

  claim job.is_over(pass, nozzle, spot.row) == is_over
  claim job.fired(pass, nozzle, spot)
    == if is_over and plan.is_turn_of(nozzle, spot.row, spot.ink, spot.column) {
      job.planned(spot)
    } else {
      0
    }

  if 0 <= pass < job.passes().size { advances_add_up(job, pass) }
  if job.planned(spot) != 0 { planned_is_inside(job, spot) }
  if is_over and 0 <= spot.ink < job.settings.inks {
    pass_is_right(job, pass)
    unfold plan.is_right_pass(job.passes()[pass], pass)
    bytes = plan.line_in(job.passes()[pass].lines, spot.ink, nozzle)
    prove job.fired(pass, nozzle, spot) == line.size_at(bytes, spot.column)
  }
}

proof fn works_unless_blocked(job: Job, ink: Int, nozzle: Int) {
  require 0 <= ink < job.settings.inks, 0 <= nozzle < job.settings.nozzles
  claim job.band.plan.rosters[ink].works(nozzle) == not job.is_blocked(ink, nozzle)
}

proof fn turn_needs_working_nozzle(job: Job, nozzle: Int, spot: Spot) {
  require job.band.plan.is_turn_of(nozzle, spot.row, spot.ink, spot.column)
  claim not job.is_blocked(spot.ink, nozzle)

  // Only a nozzle that works has a turn.
  works_unless_blocked(job, spot.ink, nozzle)
}

proof fn turn_is_unique(
  plan: Plan,
  pass: Int,
  nozzle: Int,
  other_pass: Int,
  other_nozzle: Int,
  spot: Spot,
) {
  require every roster in plan.rosters { roster.weave == plan.weave }
  require 0 <= pass, plan.weave.row_at(pass, nozzle) == spot.row
  require 0 <= other_pass, plan.weave.row_at(other_pass, other_nozzle) == spot.row
  require plan.is_turn_of(nozzle, spot.row, spot.ink, spot.column)
  require plan.is_turn_of(other_nozzle, spot.row, spot.ink, spot.column)
  claim pass == other_pass and nozzle == other_nozzle

  passes_over_once(plan.weave, pass, nozzle, spot.row)
  passes_over_once(plan.weave, other_pass, other_nozzle, spot.row)
  (roster, shift) = (plan.rosters[spot.ink], stagger(plan.weave, spot.row, spot.ink))
  if nozzle < other_nozzle {
    no_pixel_is_shared(roster, nozzle, other_nozzle, spot.column, shift)
  }

  if other_nozzle < nozzle {
    no_pixel_is_shared(roster, other_nozzle, nozzle, spot.column, shift)
  }
}

// By the end, each nozzle of a row's team has passed over it.
proof fn team_passes_over(job: Job, nozzle: Size, row: Size) {
  spec weave = job.band.plan.weave

  require job.is_finished, row < job.band.rows, nozzle < weave.nozzles
  require weave.team_of_nozzle(nozzle) == weave.team_of_row(row)

  claim 0 <= weave.pass_over(row, nozzle) < job.passes().size
  claim weave.row_at(weave.pass_over(row, nozzle), nozzle) == row

  pass = weave.pass_over(row, nozzle)
  passes_over_once(weave, pass, nozzle, row)
  if pass >= job.passes().size {
    moves_forward(weave, job.passes().size, pass)
    mul_monotonic(nozzle, weave.nozzles - 1, weave.pitch)
  }
}

proof fn printable_drop_is_fired(job: Job, spot: Spot) {
  spec plan = job.band.plan

  require job.is_finished,
    job.planned(spot) != 0,
    0 <= spot.row < job.band.rows,
    0 <= spot.ink < plan.rosters.size
  require plan.rosters[spot.ink].can_print(spot.row)

  claim any pass in 0..job.passes().size {
    any nozzle in 0..job.settings.nozzles { job.fired(pass, nozzle, spot) == job.planned(spot) }
  }

  (weave, roster) = (plan.weave, plan.rosters[spot.ink])
  shift = stagger(weave, spot.row, spot.ink)
  no_pixel_is_missed(roster, spot.row, spot.column, shift)
  prove every nozzle in 0..weave.nozzles {
    if weave.team_of_nozzle(nozzle) == weave.team_of_row(spot.row)
        and roster.prints(nozzle, spot.column, shift) {
      0 <= weave.pass_over(spot.row, nozzle) < job.passes().size
        and job.fired(weave.pass_over(spot.row, nozzle), nozzle, spot) == job.planned(spot)
    }
  } by {
    team_passes_over(job, nozzle, spot.row)
    fires_in_turn(job, weave.pass_over(spot.row, nozzle), nozzle, spot)
  }
}

proof fn lost_drop_is_reported(job: Job, spot: Spot) {
  spec (plan, reports) = (job.band.plan, job.band.outlet.reports)

  require job.planned(spot) != 0, 0 <= spot.row < job.band.rows, 0 <= spot.ink < plan.rosters.size
  require not plan.rosters[spot.ink].can_print(spot.row)

  claim any report in 0..reports.size { job.reported(report, spot) == job.planned(spot) }

  planned_is_inside(job, spot)
  prove plan.is_lost(spot.row, spot.ink)
  unfold plan.are_right_reports(reports, job.band.rows, 0)
  prove every report, sent in reports {
    if sent.row == spot.row and sent.ink == spot.ink {
      job.reported(report, spot) == job.planned(spot)
    }
  }
}

proof fn lost_row_meets_blocked_nozzles(job: Job, report: Int, pass: Int, nozzle: Int) {
  spec (plan, reports) = (job.band.plan, job.band.outlet.reports)

  require 0 <= report < reports.size, job.is_over(pass, nozzle, reports[report].row)

  claim job.is_blocked(reports[report].ink, nozzle) and reports[report].passes <= pass

  sent = reports[report]
  unfold plan.are_right_reports(reports, job.band.rows, 0)
  unfold plan.is_right_report(sent)
  unfold plan.is_lost(sent.row, sent.ink)
  advances_add_up(job, pass)
  passes_over_once(plan.weave, pass, nozzle, sent.row)
  works_unless_blocked(job, sent.ink, nozzle)
  if pass < sent.passes { moves_forward(plan.weave, pass, sent.passes - 1) }
}

proof fn lost_row_has_overlap_blocked(job: Job, row: Size, ink: Int) {
  spec weave = job.band.plan.weave

  require 0 <= ink < job.settings.inks, not job.band.plan.rosters[ink].can_print(row)

  claim job.blocked_before(ink, weave.nozzles) >= job.settings.overlap

  prove every nozzle in 0..weave.nozzles {
    if nozzle % weave.teams == weave.team_of_row(row) { job.is_blocked(ink, nozzle) }
  } by {
    works_unless_blocked(job, ink, nozzle)
  }

  counts_a_team(job, ink, weave.team_of_row(row), weave.teams, job.settings.overlap, weave.nozzles)
}

proof fn counts_a_team(job: Job, ink: Int, team: Int, teams: Int, members: Int, end: Int) {
  require 0 <= team < teams, 0 <= members, members * teams <= end
  require every nozzle in 0..end {
    if nozzle % teams == team { job.is_blocked(ink, nozzle) }
  }

  decreases members
  claim job.blocked_before(ink, end) >= members

  if members > 0 {
    start = (members - 1) * teams
    index_splits(members - 1, team, teams)
    counts_a_team(job, ink, team, teams, members - 1, start)
    prove job.is_blocked(ink, start + team)
    prove job.blocked_before(ink, start + team + 1) > job.blocked_before(ink, start)
  }
}
