// Lemmas about where a Band keeps its lines.
part of band

// The two have the same bytes, apart from those of one line.
spec fn differ_only_in(before: [u8], after: [u8], index: Int, size: Int) -> Bool {
  start = index * size
  0 <= start <= start + size <= after.size
    and before.size == after.size
    and before[..start] == after[..start]
    and before[start + size..] == after[start + size..]
}

proof fn other_line_stays(before: [u8], after: [u8], index: Int, size: Int, other: Int) {
  require differ_only_in(before, after, index, size), other != index
  claim line.nth(after, other, size) == line.nth(before, other, size)
}

// A table's cells are `size` bytes each.
proof fn cell_is_inside(row: Int, column: Int, height: Int, width: Int, size: Int) {
  require 0 <= row < height, 0 <= column < width, 0 < size
  claim 0 <= row * width and row * width + column <= (row * width + column) * size
  claim (row * width + column) * size + size <= height * width * size
}

spec fn place_in_ring(plan: Plan, row: Int, ink: Int) -> Int {
  row % plan.weave.span() * plan.inks + ink
}

spec fn Band.line_at(self, row: Int, ink: Int) -> [u8] {
  line.nth(@ring, place_in_ring(@plan, row, ink), @bytes_per_line)
}

spec fn are_rosters_for(weave: Weave, rosters: [Roster], list: Listing) -> Bool {
  every ink, roster in rosters {
    roster.is_of(Crew { weave, ink, blocked: list.blocked }) and roster.listed_at == list.rows
  }
}

proof fn rosters_cover(plan: Plan, rosters: [Roster], list: Listing) {
  require rosters.size == plan.inks
  claim if are_rosters_for(plan.weave, rosters, list) {
    plan.covers_every_row(list.blocked) == every roster in rosters {
      every team in 0..plan.weave.teams { roster.working_from(team) > 0 }
    }
  }
}

// A roster knows how many rest for a lane, and how many are then on duty from any nozzle on.
proof fn counting_a_lane(lane: Lane, list: Listing, roster: Roster, nozzle: Int) {
  require roster.is_of(lane.working(list)), roster.rest == lane.rest, roster.listed_at == list.rows
  require 0 <= nozzle
  claim roster.resting_for(lane.row) == lane.crew(list).resting
  claim roster.on_duty_from(nozzle, lane.crew(list).resting) == lane.crew(list).on_duty_from(nozzle)
  claim (lane.on_duty(list) > 0) == (roster.working_from(lane.next(list)) > 0)

  counts_on_duty(roster, Crew { ..lane.working(list), resting: lane.rest }, lane.next(list))
  rest_adds_none(lane.crew(list), lane.next(list))
}

// The line has each drop that waited when the current list was given, in the turn of the nozzle
// that's to fire it. Any other drop's turn had passed by then.
spec fn is_dealt(plan: Plan, bytes: [u8], period: Int, row: Size, ink: Int) -> Bool {
  opaque

  bytes.size == plan.bytes_per_line
    and plan.lane(row, ink).on_duty(plan.list()) <= period
    and every column in 0..4 * plan.bytes_per_line {
      is_dealt_at(plan, line.size_at(bytes, column), period, row, ink, column)
    }
}

spec fn is_dealt_at(plan: Plan, size: Int, period: Int, row: Size, ink: Int, column: Int) -> Bool {
  opaque

  (lane, list) = (plan.lane(row, ink), plan.list())
  turn = turn_at(period, lane.stagger(), column)
  if lane.fate(plan.lists, column) is :fired_by(nozzle) and nozzle >= lane.next(list) {
    size == plan.size(row, ink, column) and turn == lane.crew(list).on_duty_from(nozzle)
  } else {
    size == 0 or not 1 <= turn <= lane.on_duty(list)
  }
}

spec fn is_in_ring(plan: Plan, ring: [u8], periods: [u16], row: Int, ink: Int) -> Bool {
  opaque

  place = place_in_ring(plan, row, ink)
  0 <= row <= 1 << 56
    and 0 <= place < periods.size
    and is_dealt(plan, line.nth(ring, place, plan.bytes_per_line), periods[place], row, ink)
}

spec fn are_in_ring(plan: Plan, ring: [u8], periods: [u16], from: Int, to: Int) -> Bool {
  every row in max(0, from)..to {
    every ink in 0..plan.inks { is_in_ring(plan, ring, periods, row, ink) }
  }
}

spec fn differ_only_in_line(
  plan: Plan,
  ring: [u8],
  periods: [u16],
  new_ring: [u8],
  new_periods: [u16],
  row: Int,
  ink: Int,
) -> Bool {
  place = place_in_ring(plan, row, ink)
  differ_only_in(ring, new_ring, place, plan.bytes_per_line)
    and periods.size == new_periods.size
    and every other in 0..periods.size { other == place or periods[other] == new_periods[other] }
}

proof fn line_stays_in_ring(
  plan: Plan,
  ring: [u8],
  periods: [u16],
  new_ring: [u8],
  new_periods: [u16],
  row: Int,
  ink: Int,
  other_row: Int,
  other_ink: Int,
) {
  spec span = plan.weave.span()

  require differ_only_in_line(plan, ring, periods, new_ring, new_periods, row, ink)
  require 0 <= row, 0 <= ink < plan.inks, 0 <= other_row, 0 <= other_ink < plan.inks
  require row - span < other_row < row + span, other_row != row or other_ink != ink
  require is_in_ring(plan, ring, periods, other_row, other_ink)

  claim is_in_ring(plan, new_ring, new_periods, other_row, other_ink)

  (place, other) = (place_in_ring(plan, row, ink), place_in_ring(plan, other_row, other_ink))
  other_line_stays(ring, new_ring, place, plan.bytes_per_line, other)
}

// A row that has just arrived is dealt among all of its team that are on duty, or else given up.
proof fn dealing_a_new_line(plan: Plan, bytes: [u8], period: Int, row: Size, ink: Int) {
  spec (lane, last) = (plan.lane(row, ink), plan.lists.size - 1)

  require last >= 0, plan.list().rows <= row, bytes.size == plan.bytes_per_line
  require period == lane.crew(plan.list()).on_duty_from(plan.weave.team_of_row(row))
  require every column in 0..4 * bytes.size {
    line.size_at(bytes, column) == plan.size(row, ink, column)
  }

  claim is_dealt(plan, bytes, period, row, ink)
  claim if period == 0 {
    plan.is_spelled_by(bytes, :given_up(last), row, ink)
  } else {
    plan.drops_in(Loss { list: last, row, ink }) == 0
  }
}

// A line takes the place of one that's no longer under the head.
proof fn storing_a_line(
  plan: Plan,
  ring: [u8],
  periods: [u16],
  stored: [u8],
  new_ring: [u8],
  new_periods: [u16],
  row: Size,
  ink: Int,
) {
  spec (place, size, span) = (place_in_ring(plan, row, ink), plan.bytes_per_line, plan.weave.span())

  require 0 <= ink < plan.inks, 0 <= place < periods.size
  require differ_only_in_line(plan, ring, periods, new_ring, new_periods, row, ink)
  require stored == new_ring[place * size..place * size + size]
  require is_dealt(plan, stored, new_periods[place], row, ink)
  require are_in_ring(plan, ring, periods, row + 1 - span, row)
  require every done in 0..ink { is_in_ring(plan, ring, periods, row, done) }

  claim are_in_ring(plan, new_ring, new_periods, row + 1 - span, row)
  claim every done in 0..ink + 1 { is_in_ring(plan, new_ring, new_periods, row, done) }

  prove every earlier in max(0, row + 1 - span)..row {
    every other in 0..plan.inks { is_in_ring(plan, new_ring, new_periods, earlier, other) }
  } by {
    line_stays_in_ring(plan, ring, periods, new_ring, new_periods, row, ink, earlier, other)
  }
}

proof fn line_stays_dealt(
  plan: Plan,
  sizes: [DropSize],
  bytes: [u8],
  period: Int,
  row: Size,
  ink: Int,
) {
  require row < plan.rows.size, is_dealt(plan, bytes, period, row, ink)
  claim is_dealt(plan.with_row(sizes), bytes, period, row, ink)
}

// In the next pass, a nozzle is due just the drops of its row that have its turn.
proof fn passing_over(band: Band, row: Size, ink: Size, nozzle: Size) {
  spec (plan, roster) = (band.plan, band.rosters[ink])
  spec place = place_in_ring(plan, row, ink)
  spec (bytes, period) = (line.nth(band.ring, place, band.bytes_per_line), band.periods[place])
  spec resting = roster.resting_for(row)
  spec turn = roster.on_duty_from(nozzle, resting)

  require band.is_sound(), ink < band.rosters.size, nozzle < band.weave.nozzles
  require row == band.weave.row_at(band.passes, nozzle), row < band.rows

  claim 0 <= place < band.periods.size and turn <= period
  claim band.weave.leads_to(band.weave.next_nozzle(row, roster.listed_at), nozzle)
  claim every column in 0..4 * band.bytes_per_line {
    plan.size_if(:fired_by(nozzle), row, ink, column)
      == if turn > roster.on_duty_from(nozzle + band.weave.teams, resting)
          and turn_at(period, plan.lane(row, ink).stagger(), column) == turn {
            line.size_at(bytes, column)
          } else {
            0
          }
  } by {
    fired_in_turn(plan, line.size_at(bytes, column), period, row, ink, column, nozzle)
  }

  (lane, list) = (plan.lane(row, ink), plan.list())
  prove is_in_ring(plan, band.ring, band.periods, row, ink)
  passes_over_once(band.weave, band.passes, nozzle, row)
  is_still_to_come(band.weave, row, list.rows, nozzle)
  on_duty_falls(lane.crew(list), lane.next(list), nozzle)
  counting_a_lane(lane, list, roster, nozzle)
  counting_a_lane(lane, list, roster, nozzle + band.weave.teams)
}

proof fn fired_in_turn(
  plan: Plan,
  size: Int,
  period: Int,
  row: Size,
  ink: Int,
  column: Int,
  nozzle: Int,
) {
  spec (lane, list) = (plan.lane(row, ink), plan.list())
  spec crew = lane.crew(list)

  require are_in_order(plan.weave, plan.lists), is_dealt_at(plan, size, period, row, ink, column)
  require plan.weave.leads_to(lane.next(list), nozzle)

  claim plan.size_if(:fired_by(nozzle), row, ink, column)
    == if crew.is_on_duty(nozzle)
        and turn_at(period, lane.stagger(), column) == crew.on_duty_from(nozzle) {
          size
        } else {
          0
        }

  fate_is_sound(lane, plan.lists, column)
  on_duty_falls(crew, lane.next(list), nozzle)
  if lane.fate(plan.lists, column) is :fired_by(other) {
    on_duty_falls(crew, min(nozzle, other), max(nozzle, other))
  }
}

// A new row changes nothing about the earlier ones, or about the passes that never reached it.
proof fn adding_a_row(
  plan: Plan,
  sizes: [DropSize],
  ring: [u8],
  periods: [u16],
  passes: [SentPass],
) {
  spec rows = plan.rows.size

  require are_in_ring(plan, ring, periods, rows - plan.weave.span(), rows),
    plan.are_right_passes(passes)
  require passes.size == 0 or plan.weave.position(passes.size - 1) < rows

  claim are_in_ring(plan.with_row(sizes), ring, periods, rows - plan.weave.span(), rows)
  claim plan.with_row(sizes).are_right_passes(passes)

  longer = plan.with_row(sizes)
  prove every row in max(0, rows - plan.weave.span())..rows {
    every ink in 0..plan.inks { is_in_ring(longer, ring, periods, row, ink) }
  } by {
    prove is_in_ring(plan, ring, periods, row, ink)
    place = place_in_ring(plan, row, ink)
    line_stays_dealt(
      plan,
      sizes,
      line.nth(ring, place, plan.bytes_per_line),
      periods[place],
      row,
      ink,
    )
  }

  prove every pass, sent in passes { longer.is_right_pass(sent, pass) } by {
    moves_forward(plan.weave, pass, passes.size - 1)
    pass_stays_right(plan, sizes, sent, pass)
  }
}

proof fn pass_stays_right(plan: Plan, sizes: [DropSize], sent: SentPass, pass: Int) {
  require plan.is_right_pass(sent, pass), plan.weave.position(pass) < plan.rows.size
  claim plan.with_row(sizes).is_right_pass(sent, pass)

  longer = plan.with_row(sizes)
  prove every ink in 0..plan.inks {
    every nozzle in 0..plan.weave.nozzles {
      longer.is_due(longer.line_in(sent.lines, ink, nozzle), pass, ink, nozzle)
    }
  } by {
    line_stays_due(plan, sizes, plan.line_in(sent.lines, ink, nozzle), pass, ink, nozzle)
  }
}

proof fn line_stays_due(
  plan: Plan,
  sizes: [DropSize],
  bytes: [u8],
  pass: Int,
  ink: Int,
  nozzle: Int,
) {
  require plan.is_due(bytes, pass, ink, nozzle),
    0 <= nozzle,
    plan.weave.position(pass) < plan.rows.size
  claim plan.with_row(sizes).is_due(bytes, pass, ink, nozzle)
}

// The lines before this ink and nozzle are right, and `is_blank` says whether they all are.
spec fn are_filled(
  plan: Plan,
  lines: [u8],
  pass: Int,
  ink: Int,
  nozzle: Int,
  is_blank: Bool,
) -> Bool {
  (every i in 0..plan.inks {
    every n in 0..plan.weave.nozzles {
      if i < ink or (i == ink and n < nozzle) { plan.is_due(plan.line_in(lines, i, n), pass, i, n) }
    }
  })
    and is_blank == every i in 0..plan.inks {
      every n in 0..plan.weave.nozzles {
        if i < ink or (i == ink and n < nozzle) { line.is_blank(plan.line_in(lines, i, n)) }
      }
    }
}

proof fn filling_a_line(
  plan: Plan,
  before: [u8],
  after: [u8],
  pass: Int,
  ink: Int,
  nozzle: Int,
  was_blank: Bool,
) {
  spec (nozzles, filled) = (plan.weave.nozzles, plan.line_in(after, ink, nozzle))

  require 0 <= ink < plan.inks, 0 <= nozzle < nozzles
  require are_filled(plan, before, pass, ink, nozzle, was_blank),
    plan.is_due(filled, pass, ink, nozzle)
  require differ_only_in(before, after, ink * nozzles + nozzle, plan.bytes_per_line)

  claim are_filled(plan, after, pass, ink, nozzle + 1, was_blank and line.is_blank(filled))

  prove every i in 0..plan.inks {
    every n in 0..nozzles {
      if i != ink or n != nozzle { plan.line_in(after, i, n) == plan.line_in(before, i, n) }
    }
  }
}
