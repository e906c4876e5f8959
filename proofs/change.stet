// Lemmas about giving a Band a new list.
part of band

// The list comes after all of the plan's rows and lists.
spec fn is_next_list(plan: Plan, list: Listing) -> Bool {
  are_in_order(plan.weave, plan.lists)
    and are_in_order(plan.weave, plan.lists + [list])
    and plan.list().rows <= list.rows
    and list.rows == plan.rows.size
}

// The drafts are of this list, which is given now.
spec fn Band.is_drafted(self, list: Listing) -> Bool {
  is_next_list(@plan, list)
    and list.rows == @rows
    and @weave.has_sent(@outlet.passes.size, @rows)
    and are_rosters_for(@weave, @rosters, @plan.list())
    and are_rosters_for(@weave, @drafts, list)
}

// The list changes how many nozzles are left for a line, which has these bytes until then.
spec fn Handover.is_of(self, plan: Plan, list: Listing, bytes: [u8], row: Size, ink: Int) -> Bool {
  lane = plan.lane(row, ink)
  is_next_list(plan, list)
    and row < list.rows
    and @deal.stagger == lane.stagger()
    and is_dealt(plan, bytes, @deal.period, row, ink)
    and @before == lane.crew(plan.list()).on_duty_from(lane.next(list))
    and @before <= @deal.period
    and @after == lane.on_duty(list)
    and @after != @before
}

// The ring's lines before this row and ink follow the new list, and the rest follow the old one.
spec fn are_dealt_again(
  plan: Plan,
  list: Listing,
  ring: [u8],
  periods: [u16],
  row: Int,
  ink: Int,
) -> Bool {
  every r in max(0, list.rows - plan.weave.span())..list.rows {
    every i in 0..plan.inks {
      if r < row or (r == row and i < ink) {
        is_in_ring(plan.with_list(list), ring, periods, r, i)
      } else {
        is_in_ring(plan, ring, periods, r, i)
      }
    }
  }
}

proof fn dealing_a_line_again(
  plan: Plan,
  list: Listing,
  ring: [u8],
  periods: [u16],
  new_ring: [u8],
  new_periods: [u16],
  row: Int,
  ink: Int,
) {
  spec (changed, oldest) = (plan.with_list(list), max(0, list.rows - plan.weave.span()))

  require oldest <= row < list.rows, 0 <= ink < plan.inks
  require are_dealt_again(plan, list, ring, periods, row, ink)
  require differ_only_in_line(plan, ring, periods, new_ring, new_periods, row, ink)
  require is_in_ring(changed, new_ring, new_periods, row, ink)

  claim are_dealt_again(plan, list, new_ring, new_periods, row, ink + 1)

  prove every r in oldest..list.rows {
    every i in 0..plan.inks {
      if r < row or (r == row and i < ink) { is_in_ring(changed, new_ring, new_periods, r, i) }
    }
  } by {
    line_stays_in_ring(changed, ring, periods, new_ring, new_periods, row, ink, r, i)
  }

  prove every r in oldest..list.rows {
    every i in 0..plan.inks {
      if r > row or (r == row and i > ink) { is_in_ring(plan, new_ring, new_periods, r, i) }
    }
  } by {
    line_stays_in_ring(plan, ring, periods, new_ring, new_periods, row, ink, r, i)
  }
}

// What a new list does to one drop of a row that has arrived. `size` is what the ring has for it.
proof fn changing_a_drop(
  plan: Plan,
  list: Listing,
  size: Int,
  deal: Deal,
  row: Size,
  ink: Int,
  column: Int,
) {
  spec (changed, lane) = (plan.with_list(list), plan.lane(row, ink))
  spec (before, after) = (lane.crew(plan.list()).on_duty_from(lane.next(list)), lane.on_duty(list))
  spec kept = if deal.is_waiting(column, before) { size } else { 0 }

  require is_next_list(plan, list), row < list.rows, deal.stagger == lane.stagger()
  require is_dealt_at(plan, size, deal.period, row, ink, column)

  claim if after == before {
    is_dealt_at(changed, size, deal.period, row, ink, column)
  } else {
    is_dealt_at(changed, kept, after, row, ink, column)
  }

  claim changed.size_if(:given_up(plan.lists.size), row, ink, column)
    == if after == 0 { kept } else { 0 }

  (last, next) = (plan.list(), lane.next(list))
  unfold is_dealt_at(plan, size, deal.period, row, ink, column)
  fate_is_sound(lane, plan.lists, column)
  next_moves_on(lane, last, list)
  on_duty_falls(lane.crew(last), lane.next(last), next)
  fate = lane.fate(plan.lists, column)
  if fate is :fired_by(nozzle) {
    on_duty_falls(lane.crew(last), min(next, nozzle), max(next, nozzle))
  }
}

// Only a line that had a nozzle left, and now has none, loses drops.
proof fn changing_a_line(plan: Plan, list: Listing, bytes: [u8], deal: Deal, row: Size, ink: Int) {
  spec (changed, lane) = (plan.with_list(list), plan.lane(row, ink))
  spec (before, after) = (lane.crew(plan.list()).on_duty_from(lane.next(list)), lane.on_duty(list))

  require is_next_list(plan, list), row < list.rows, deal.stagger == lane.stagger()
  require is_dealt(plan, bytes, deal.period, row, ink)

  claim before <= deal.period
  claim if after == before { is_dealt(changed, bytes, deal.period, row, ink) }
  claim if before == 0 or after > 0 {
    changed.drops_in(Loss { list: plan.lists.size, row, ink }) == 0
  }

  next_moves_on(lane, plan.list(), list)
  on_duty_falls(lane.crew(plan.list()), lane.next(plan.list()), lane.next(list))
  prove every column in 0..4 * plan.bytes_per_line {
    (after != before
        or is_dealt_at(changed, line.size_at(bytes, column), deal.period, row, ink, column))
      and ((before > 0 and after == 0)
        or changed.size_if(:given_up(plan.lists.size), row, ink, column) == 0)
  } by {
    changing_a_drop(plan, list, line.size_at(bytes, column), deal, row, ink, column)
  }
}

// The drops that were waiting are dealt among the nozzles that are left, or else given up.
proof fn keeping_what_waits(
  plan: Plan,
  list: Listing,
  bytes: [u8],
  kept: [u8],
  deal: Deal,
  row: Size,
  ink: Int,
) {
  spec (changed, lane) = (plan.with_list(list), plan.lane(row, ink))
  spec (before, after) = (lane.crew(plan.list()).on_duty_from(lane.next(list)), lane.on_duty(list))

  require is_next_list(plan, list), row < list.rows, deal.stagger == lane.stagger()
  require is_dealt(plan, bytes, deal.period, row, ink), after != before, kept.size == bytes.size
  require every column in 0..4 * bytes.size {
    line.size_at(kept, column)
      == if deal.is_waiting(column, before) { line.size_at(bytes, column) } else { 0 }
  }

  claim is_dealt(changed, kept, after, row, ink)
  claim if after == 0 {
    changed.is_spelled_by(kept, :given_up(plan.lists.size), row, ink)
  }

  prove every column in 0..4 * plan.bytes_per_line {
    is_dealt_at(changed, line.size_at(kept, column), after, row, ink, column)
      and (after > 0
        or changed.size_if(:given_up(plan.lists.size), row, ink, column)
          == line.size_at(kept, column))
  } by {
    changing_a_drop(plan, list, line.size_at(bytes, column), deal, row, ink, column)
  }
}

// A new list leaves what has been sent right, and loses nothing of the rows that have left the
// ring.
proof fn adding_a_list(
  plan: Plan,
  list: Listing,
  passes: [SentPass],
  reports: [SentReport],
  oldest: Int,
) {
  spec changed = plan.with_list(list)

  require is_next_list(plan, list),
    list.passes == passes.size,
    oldest == max(0, list.rows - plan.weave.span())
  require plan.are_right_passes(passes), plan.are_right_reports(reports, list.rows, 0)

  claim changed.are_right_passes(passes) and changed.are_right_reports(reports, oldest, 0)
  claim changed.drops_lost_before(oldest) == 0

  prove every pass, sent in passes { changed.is_right_pass(sent, pass) } by {
    is_sent_with_its_row(plan.weave, passes.size, list.rows, pass)
    pass_outlasts_list(plan, list, sent, pass)
  }

  reports_outlast_list(plan, list, reports, oldest)
  prove every row in 0..oldest { changed.drops_lost_in(row, plan.inks) == 0 }
}

proof fn pass_outlasts_list(plan: Plan, list: Listing, sent: SentPass, pass: Int) {
  require is_next_list(plan, list), plan.is_right_pass(sent, pass)
  require 0 <= pass, plan.weave.position(pass) < list.rows
  claim plan.with_list(list).is_right_pass(sent, pass)

  changed = plan.with_list(list)
  prove every ink in 0..plan.inks {
    every nozzle in 0..plan.weave.nozzles {
      changed.is_due(changed.line_in(sent.lines, ink, nozzle), pass, ink, nozzle)
    }
  } by {
    line_outlasts_list(plan, list, plan.line_in(sent.lines, ink, nozzle), pass, ink, nozzle)
  }
}

proof fn line_outlasts_list(
  plan: Plan,
  list: Listing,
  bytes: [u8],
  pass: Int,
  ink: Int,
  nozzle: Int,
) {
  require is_next_list(plan, list), plan.is_due(bytes, pass, ink, nozzle)
  require 0 <= pass, plan.weave.position(pass) < list.rows, 0 <= nozzle < plan.weave.nozzles
  claim plan.with_list(list).is_due(bytes, pass, ink, nozzle)

  (changed, row) = (plan.with_list(list), plan.weave.row_at(pass, nozzle))
  if 0 <= row <= 1 << 56 {
    passes_over_once(plan.weave, pass, nozzle, row)
    is_still_to_come(plan.weave, row, list.rows, nozzle)
  }
}

proof fn reports_outlast_list(plan: Plan, list: Listing, reports: [SentReport], oldest: Int) {
  spec changed = plan.with_list(list)

  require is_next_list(plan, list), oldest == max(0, list.rows - plan.weave.span())
  require plan.are_right_reports(reports, list.rows, 0)

  claim changed.are_right_reports(reports, oldest, 0)

  prove every sent in reports { changed.is_right_report(sent) } by {
    prove plan.is_right_report(sent)
  }

  prove every loss: Loss {
    if loss.comes_before(Loss { list: plan.lists.size, row: oldest, ink: 0 })
        and changed.drops_in(loss) > 0 {
      loss.list < plan.lists.size and loss.row < list.rows and plan.drops_in(loss) > 0
    }
  } by {
    loss_is_inside(changed, loss)
    if loss.list < plan.lists.size {
      loss_outlasts_list(plan, list, loss)
    } else {
      old_row_loses_nothing(plan, list, loss.row, loss.ink)
    }
  }
}

proof fn loss_outlasts_list(plan: Plan, list: Listing, loss: Loss) {
  spec (changed, fate) = (plan.with_list(list), Fate.given_up(loss.list))

  require is_next_list(plan, list), loss.list < plan.lists.size, 0 <= loss.row < list.rows

  claim every column in 0..4 * plan.bytes_per_line {
    changed.size_if(fate, loss.row, loss.ink, column)
      == plan.size_if(fate, loss.row, loss.ink, column)
  }

  claim changed.drops_in(loss) == plan.drops_in(loss)
}

proof fn old_row_loses_nothing(plan: Plan, list: Listing, row: Size, ink: Int) {
  require is_next_list(plan, list), row < list.rows - plan.weave.span()
  claim plan.with_list(list).drops_in(Loss { list: plan.lists.size, row, ink }) == 0

  (changed, lane) = (plan.with_list(list), plan.lane(row, ink))
  prove every column in 0..4 * plan.bytes_per_line {
    changed.size_if(:given_up(plan.lists.size), row, ink, column) == 0
  } by {
    fate_is_sound(lane, plan.lists, column)
    if lane.fate(plan.lists, column) is :fired_by(nozzle) {
      is_still_to_come(plan.weave, row, list.rows, nozzle)
    }
  }
}
