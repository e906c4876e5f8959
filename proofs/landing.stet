// Lemmas about where a job's drops land.
part of halftoner

proof fn pass_is_right(job: Job, pass: Int) {
  require 0 <= pass < job.passes().size
  claim job.band.plan.is_right_pass(job.passes()[pass], pass)
}

proof fn advances_add_up(job: Job, pass: Int) {
  require 0 <= pass < job.passes().size
  decreases pass
  claim job.paper_at(pass) == job.band.plan.weave.position(pass)

  pass_is_right(job, pass)
  if pass == 0 { moves_forward(job.band.plan.weave, 0, 0) } else { advances_add_up(job, pass - 1) }
}

// A planned drop is on the banner, and inside its line.
proof fn planned_is_inside(job: Job, spot: Spot) {
  require job.planned(spot) != 0
  claim 0 <= spot.row < job.band.rows and 0 <= spot.ink < job.settings.inks
  claim 0 <= spot.column < job.settings.width
}

proof fn fires_in_turn(job: Job, pass: Int, nozzle: Int, spot: Spot) {
  spec plan = job.band.plan
  spec is_over = 0 <= pass < job.passes().size
    and 0 <= nozzle < plan.weave.nozzles
    and plan.weave.row_at(pass, nozzle) == spot.row

  claim job.is_over(pass, nozzle, spot.row) == is_over
  claim job.fired(pass, nozzle, spot)
    == if is_over {
      plan.size_if(:fired_by(nozzle), spot.row, spot.ink, spot.column)
    } else {
      0
    }

  if 0 <= pass < job.passes().size { advances_add_up(job, pass) }
  if job.planned(spot) != 0 { planned_is_inside(job, spot) }
  if is_over and 0 <= spot.ink < job.settings.inks {
    pass_is_right(job, pass)
    unfold plan.is_right_pass(job.passes()[pass], pass)
    bytes = plan.line_in(job.passes()[pass].lines, spot.ink, nozzle)
    prove job.fired(pass, nozzle, spot) == line.size_at(bytes, spot.column)
  }
}

// A nozzle that passes over a row in a pass after a list had yet to when that list was given.
proof fn comes_after_list(job: Job, list: Int, pass: Int, nozzle: Int, row: Size) {
  spec (weave, given) = (job.band.plan.weave, job.lists()[list])

  require 0 <= list < job.lists().size, job.is_over(pass, nozzle, row)

  claim weave.team_of(nozzle) == weave.team_of_row(row)
  claim (nozzle >= weave.next_nozzle(row, given.rows)) == (pass >= given.passes)

  advances_add_up(job, pass)
  passes_over_once(weave, pass, nozzle, row)
  is_sent_with_its_row(weave, given.passes, given.rows, pass)
  is_still_to_come(weave, row, given.rows, nozzle)
}

// A drop's fate was already settled by the list that governs its pass.
proof fn fired_under_its_list(job: Job, pass: Int, nozzle: Int, spot: Spot) {
  spec (lane, list) = (job.band.plan.lane(spot.row, spot.ink), job.list_in(pass))

  require 0 <= spot.row < job.band.rows, job.is_over(pass, nozzle, spot.row)
  require lane.fate(job.lists(), spot.column) == :fired_by(nozzle)

  claim 0 <= list < job.lists().size
  claim lane.fate(job.lists()[..list + 1], spot.column) == :fired_by(nozzle)
  claim lane.weave.leads_to(lane.next(job.lists()[list]), nozzle)
  claim lane.crew(job.lists()[list]).is_on_duty(nozzle)

  comes_after_list(job, list, pass, nozzle, spot.row)
  if list + 1 < job.lists().size {
    comes_after_list(job, list + 1, pass, nozzle, spot.row)
    past_is_final(lane, job.lists(), list + 1, spot.column)
  }

  fate_is_sound(lane, job.lists()[..list + 1], spot.column)
}

// By the end, each nozzle of a row's team has passed over it.
proof fn team_passes_over(job: Job, nozzle: Size, row: Size) {
  spec weave = job.band.plan.weave

  require job.is_finished, row < job.band.rows, nozzle < weave.nozzles
  require weave.team_of_nozzle(nozzle) == weave.team_of_row(row)

  claim 0 <= weave.pass_over(row, nozzle) < job.passes().size
  claim weave.row_at(weave.pass_over(row, nozzle), nozzle) == row

  pass = weave.pass_over(row, nozzle)
  passes_over_once(weave, pass, nozzle, row)
  if pass >= job.passes().size {
    moves_forward(weave, job.passes().size, pass)
    mul_monotonic(nozzle, weave.nozzles - 1, weave.pitch)
  }
}

proof fn report_is_right(job: Job, report: Int) {
  spec (plan, sent) = (job.band.plan, job.band.outlet.reports[report])

  require 0 <= report < job.band.outlet.reports.size

  claim 0 <= sent.list < plan.lists.size
    and 0 <= sent.row < job.band.rows
    and 0 <= sent.ink < plan.inks
  claim plan.is_spelled_by(sent.line, :given_up(sent.list), sent.row, sent.ink)
  claim sent.drops == line.drops_before(sent.line, 4 * plan.bytes_per_line) and sent.drops > 0
  claim plan.weave.has_sent(sent.passes, max(sent.row, plan.lists[sent.list].rows))

  unfold plan.are_right_reports(job.band.outlet.reports, job.band.rows, 0)
}

proof fn reported_is_given_up(job: Job, report: Int, spot: Spot) {
  spec (plan, sent) = (job.band.plan, job.band.outlet.reports[report])

  require job.reported(report, spot) != 0

  claim 0 <= spot.row < job.band.rows and job.reported(report, spot) == job.planned(spot)
  claim plan.lane(spot.row, spot.ink).fate(plan.lists, spot.column) == :given_up(sent.list)

  report_is_right(job, report)
}

proof fn one_drop_is_a_loss(plan: Plan, loss: Loss, column: Int) {
  require 0 <= column < 4 * plan.bytes_per_line
  require plan.size_if(:given_up(loss.list), loss.row, loss.ink, column) > 0
  claim plan.drops_in(loss) > 0

  prove range_list(0, 4 * plan.bytes_per_line)[column] == column
}

proof fn lost_drop_is_reported(job: Job, list: Int, spot: Spot) {
  spec (plan, reports) = (job.band.plan, job.band.outlet.reports)

  require job.planned(spot) != 0, 0 <= spot.row < job.band.rows, list < plan.lists.size
  require plan.lane(spot.row, spot.ink).fate(plan.lists, spot.column) == :given_up(list)

  claim any report in 0..reports.size { job.reported(report, spot) == job.planned(spot) }

  planned_is_inside(job, spot)
  loss = Loss { list, row: spot.row, ink: spot.ink }
  prove plan.drops_in(loss) > 0 by { one_drop_is_a_loss(plan, loss, spot.column) }
  unfold plan.are_right_reports(reports, job.band.rows, 0)
  prove every report, sent in reports {
    if loss_in(sent) == loss { job.reported(report, spot) == job.planned(spot) }
  }
}

proof fn no_nozzle_was_left(job: Job, report: Int) {
  spec (plan, sent) = (job.band.plan, job.band.outlet.reports[report])

  require 0 <= report < job.band.outlet.reports.size

  claim 0 <= sent.list < plan.lists.size and 0 <= sent.row < job.band.rows
  claim plan.lane(sent.row, sent.ink).on_duty(plan.lists[sent.list]) == 0

  report_is_right(job, report)
  if range_list(0, 4 * plan.bytes_per_line).first_where(at => line.size_at(sent.line, at) > 0)
      is some(column) {
    fate_is_sound(plan.lane(sent.row, sent.ink), plan.lists, column)
  }
}

proof fn lost_row_meets_blocked_nozzles(job: Job, report: Int, pass: Int, nozzle: Int) {
  spec (plan, sent) = (job.band.plan, job.band.outlet.reports[report])

  require 0 <= report < job.band.outlet.reports.size
  require job.is_over(pass, nozzle, sent.row), sent.passes <= pass

  claim job.is_blocked(sent.list, sent.ink, nozzle)

  report_is_right(job, report)
  no_nozzle_was_left(job, report)
  (lane, given) = (plan.lane(sent.row, sent.ink), plan.lists[sent.list])
  is_sent_with_its_row(plan.weave, sent.passes, max(sent.row, given.rows), pass)
  is_sent_with_its_row(plan.weave, given.passes, given.rows, pass)
  comes_after_list(job, sent.list, pass, nozzle, sent.row)
  on_duty_falls(lane.crew(given), lane.next(given), nozzle)
}

proof fn lost_row_has_overlap_blocked(job: Job, list: Int, row: Size, ink: Int) {
  spec weave = job.band.plan.weave
  spec crew = job.band.plan.lane(row, ink).crew(job.lists()[list])

  require 0 <= list < job.lists().size, crew.on_duty_from(weave.team_of_row(row)) == 0

  claim job.blocked_before(list, ink, weave.nozzles) >= job.settings.overlap

  team = weave.team_of_row(row)
  on_duty_falls(crew, team, weave.next_nozzle(row, job.lists()[list].rows))

  // A crew that rests any nozzle has one left, so this one rests none.
  prove crew.resting == 0
  prove every nozzle in 0..weave.nozzles {
    if nozzle % weave.teams == team { job.is_blocked(list, ink, nozzle) }
  } by {
    on_duty_falls(crew, team, nozzle)
  }

  counts_a_team(job, list, ink, team, weave.teams, job.settings.overlap, weave.nozzles)
}

proof fn counts_a_team(
  job: Job,
  list: Int,
  ink: Int,
  team: Int,
  teams: Int,
  members: Int,
  end: Int,
) {
  require 0 <= team < teams, 0 <= members, members * teams <= end
  require every nozzle in 0..end {
    if nozzle % teams == team { job.is_blocked(list, ink, nozzle) }
  }

  decreases members
  claim job.blocked_before(list, ink, end) >= members

  if members > 0 {
    start = (members - 1) * teams
    index_splits(members - 1, team, teams)
    counts_a_team(job, list, ink, team, teams, members - 1, start)
    prove job.is_blocked(list, ink, start + team)
    prove job.blocked_before(list, ink, start + team + 1) > job.blocked_before(list, ink, start)
  }
}
