// Keeps the planned rows that are still under the head, and makes the passes from them.
part proofs/band, proofs/reports, proofs/change

import ./drops { DropSize }
import ./fate { Fate, Lane, Listing, are_in_order, fate_is_sound, next_moves_on, past_is_final }
import ./line
import ./outlet { Outlet, Output, Pass, SentPass, SentReport, Unprintable }
import ./plan { Loss, Plan, loss_in }
import ./roster { Crew, Deal, Roster, counts_on_duty, on_duty_falls, rest_adds_none, turn_at }
import ./setup { Nozzle, are_on_head }
import ./weave {
  Weave, furthest, is_sent_with_its_row, is_still_to_come, moves_forward, moves_on,
  passes_over_once,
}

// What a new list of blocked nozzles would cost.
pub data Cost {
  // How many drops the change itself would report.
  drops: Int,
  // What the job would then say of the rows that are still to arrive.
  can_print_every_row: Bool,
}

pub type Band {
  weave: Weave,
  rosters: List<Roster>,
  // Room for the rosters of a new list, which only mean anything during a call.
  drafts: List<Roster>,
  bytes_per_line: Size,
  // A ring of as many rows as the head spans, with a line for each ink. A line's fired drops are
  // only cleared when it's dealt again.
  ring: List<u8>,
  // How many nozzles each of those lines is dealt among.
  periods: List<u16>,
  pass_lines: List<u8>,
  pub readonly rows: Size = 0,
  passes: Size = 0,
  pub readonly outlet: Outlet,
  // Every row and list that has been added, for the claims.
  pub readonly plan: ProofOnly<Plan>,
}
  claim @plan.weave == @weave
    and @plan.inks == @rosters.size
    and @plan.bytes_per_line == @bytes_per_line
  claim 2 * @plan.rest < @weave.nozzles
  claim @bytes_per_line > 0
    and every roster in @rosters { roster.weave == @weave and roster.rest == @plan.rest }
  claim @drafts.size == @rosters.size
    and every roster in @drafts { roster.weave == @weave and roster.rest == @plan.rest }
  claim @ring.size == @weave.span() * @rosters.size * @bytes_per_line
  claim @periods.size == @weave.span() * @rosters.size
  claim @pass_lines.size == @weave.nozzles * @rosters.size * @bytes_per_line

// The ring has the newest rows of the plan, and every pass and report so far has been right.
pub spec fn Band.is_sound(self) -> Bool {
  @plan.rows.size == @rows
    and @outlet.passes.size == @passes
    and are_in_order(@weave, @plan.lists)
    and @plan.list().rows <= min(@rows, @weave.position(@passes))
    and are_rosters_for(@weave, @rosters, @plan.list())
    and are_in_ring(@plan, @ring, @periods, @rows - @weave.span(), @rows)
    and @plan.are_right_passes(@outlet.passes)
    and @plan.are_right_reports(@outlet.reports, @rows, 0)
    and @rows - 1 <= @weave.position(@passes) <= furthest
    and (@passes == 0 or @weave.row_at(@passes - 1, @weave.nozzles - 1) < @rows)
}

// The passes so far are just those whose rows have all arrived.
pub spec fn Band.is_open(self) -> Bool { @weave.has_sent(@passes, @rows) }

// No later pass would be over any of the rows.
pub spec fn Band.is_done(self) -> Bool {
  if @rows == 0 { @passes == 0 } else { @rows <= @weave.row_at(@passes, @weave.nozzles - 1) }
}

// The list, as it would be given now.
pub spec fn Band.listing(self, blocked: [Nozzle]) -> Listing {
  Listing { blocked, rows: @rows, passes: @outlet.passes.size }
}

pub fn Band.new(weave: Weave, inks: Size, width: Size, blocked: [Nozzle], rest: Size) -> Band {
  proved require are_on_head(blocked, inks, weave.nozzles) and 2 * rest < weave.nozzles
  proved require width > 0 and weave.span() * inks * width.ceil_div(4) <= Size.max_items()
  claim result.is_sound() and result.is_open()
  claim result.plan == Plan {
    weave,
    rest,
    inks,
    bytes_per_line: width.ceil_div(4),
    lists: [Listing { blocked, rows: 0, passes: 0 }],
    rows: [],
  }

  rosters = List.filled_by(inks, ink => Roster(weave, rest, ink, blocked))
  bytes_per_line = line.bytes_for(width)
  ring = List.filled(weave.span() * inks * bytes_per_line, u8(0))
  periods = List.filled(weave.span() * inks, u16(0))
  pass_lines = List.filled(weave.nozzles * inks * bytes_per_line, u8(0))
  spec lists = [Listing { blocked, rows: 0, passes: 0 }]
  plan: ProofOnly<Plan> = proof_only(Plan { weave, rest, inks, bytes_per_line, lists, rows: [] })
  proof nothing_to_report(plan)
  Band {
    weave,
    rosters,
    drafts: rosters,
    bytes_per_line,
    ring,
    periods,
    pass_lines,
    outlet: Outlet(),
    plan,
  }
}

pub fn Band.can_print_every_row(self) -> Bool {
  claim if @is_sound() { result == @plan.covers_every_row(@plan.list().blocked) }

  can_print_every_row_with(@rosters)
}

fn can_print_every_row_with(rosters: [Roster]) -> Bool {
  rosters.all(roster => roster.can_print_every_row())
}

pub fn Band.has_nozzles(self, nozzles: [Nozzle]) -> Bool {
  are_on_head(nozzles, @rosters.size, @weave.nozzles)
}

// Takes the next row, and emits the pass that was waiting for it, if there is one.
pub fn Band.add_row(edit self, sizes: [DropSize], emit: fn(Output)) {
  proved require @is_sound() and @is_open()
  proved require @rosters.size > 0 and line.bytes_for(sizes.size / @rosters.size) == @bytes_per_line
  claim @is_sound() and @is_open()
  claim @plan == (old @plan).with_row(sizes)

  row = @rows
  proof adding_a_row(@plan, sizes, @ring, @periods, @outlet.passes)
  proof reports_stay_right(@plan, sizes, @outlet.reports)
  @plan = proof_only(@plan.with_row(sizes))
  for ink in 0..@rosters.size {
    invariant are_in_ring(@plan, @ring, @periods, row + 1 - @weave.span(), row)
    invariant @plan.are_right_reports(@outlet.reports, row, ink)

    spec (before, periods_before) = (@ring, @periods)
    spec loss = Loss { list: @plan.lists.size - 1, row, ink }
    proof counting_a_lane(
      @plan.lane(row, ink),
      @plan.list(),
      @rosters[ink],
      @weave.team_of_row(row),
    )
    period = @rosters[ink].on_duty_for(row, @weave.team_of_row(row))
    @periods[@place(row, ink)] = period
    start = @start_in_ring(row, ink)
    edit planned = @ring[start..start + @bytes_per_line]
    line.pack(sizes, ink, @rosters.size, edit planned)
    proof dealing_a_new_line(@plan, planned, period, row, ink)
    proof storing_a_line(@plan, before, periods_before, planned, @ring, @periods, row, ink)
    proof if @plan.drops_in(loss) == 0 { skipping_a_line(@plan, @outlet.reports, row, ink) }
    if not @rosters[ink].can_print(row) { @give_up(row, ink, @plan, emit) }
  }

  proof ending_a_row(@plan, @outlet.reports, row)

  @rows += 1
  proof moves_on(@weave, @passes)
  if @weave.row_under(@passes, 0) == row { @emit_pass(emit) }
}

// Emits the passes that run the banner's end out from under the head.
pub fn Band.finish(edit self, emit: fn(Output)) {
  proved require @is_sound() and @is_open()
  claim @is_sound() and @is_done() and @plan == old @plan

  if @rows == 0 { return }
  while @weave.row_under(@passes, @weave.nozzles - 1) < @rows {
    decreases @rows - @weave.row_at(@passes, @weave.nozzles - 1)

    proof moves_on(@weave, @passes)
    @emit_pass(emit)
  }
}

// Replaces the list of blocked nozzles, and reports the drops that no nozzle is left to fire.
pub fn Band.change_blocked(edit self, blocked: [Nozzle], emit: fn(Output)) {
  spec changed = (old @plan).with_list((old self).listing(blocked))

  proved require @is_sound() and @is_open() and @has_nozzles(blocked)
  claim @is_sound() and @is_open() and @plan == changed
  claim @outlet.passes == old @outlet.passes
  claim @outlet.drops_reported()
    == (old @outlet).drops_reported() + changed.drops_lost_before(@rows)

  list: ProofOnly<Listing> = proof_only(@listing(blocked))
  @draft(blocked)
  oldest = @oldest_row()
  proof adding_a_list(@plan, list, @outlet.passes, @outlet.reports, oldest)
  for row in oldest..@rows {
    invariant @outlet.drops_reported()
      == (old @outlet).drops_reported() + changed.drops_lost_before(row)

    for ink in 0..@rosters.size {
      invariant are_dealt_again(@plan, list, @ring, @periods, row, ink)
      invariant @outlet.drops_reported()
        == (old @outlet).drops_reported()
          + changed.drops_lost_before(row)
          + changed.drops_lost_in(row, ink)

      spec (ring, periods) = (@ring, @periods)
      @deal_again(row, ink, list, emit)
      proof dealing_a_line_again(@plan, list, ring, periods, @ring, @periods, row, ink)
    }

    proof ending_a_row(changed, @outlet.reports, row)
  }

  swap(edit @rosters, edit @drafts)
  @plan = proof_only(changed)
}

// Counts the drops that `change_blocked` would report.
pub fn Band.cost_of(edit self, blocked: [Nozzle]) -> Cost {
  spec changed = (old @plan).with_list((old self).listing(blocked))

  proved require @is_sound() and @is_open() and @has_nozzles(blocked)
  claim identical(self, Band { ..old self, drafts: @drafts, pass_lines: @pass_lines })
  claim result.drops == changed.drops_lost_before(@rows)
  claim result.can_print_every_row == changed.covers_every_row(blocked)

  list: ProofOnly<Listing> = proof_only(@listing(blocked))
  @draft(blocked)
  oldest = @oldest_row()
  proof adding_a_list(@plan, list, @outlet.passes, @outlet.reports, oldest)
  var drops = 0
  for row in oldest..@rows {
    invariant @is_drafted(list) and drops == changed.drops_lost_before(row)

    for ink in 0..@rosters.size {
      invariant drops == changed.drops_lost_before(row) + changed.drops_lost_in(row, ink)
      invariant 0 <= drops <= 4 * ((row - oldest) * @rosters.size + ink) * @bytes_per_line

      proof cell_is_inside(row - oldest, ink, @weave.span(), @rosters.size, @bytes_per_line)
      drops += @count_stranded(row, ink, list)
    }
  }

  proof rosters_cover(changed, @drafts, list)
  Cost { drops, can_print_every_row: can_print_every_row_with(@drafts) }
}

fn Band.draft(edit self, blocked: [Nozzle]) {
  proved require @has_nozzles(blocked)
  claim identical(self, Band { ..old self, drafts: @drafts })
  claim are_rosters_for(@weave, @drafts, @listing(blocked))

  for ink, edit roster in @drafts { roster.set_blocked(ink, blocked, @rows) }
}

// The first row that's still in the ring.
fn Band.oldest_row(self) -> Size { max(0, @rows - @weave.span()) }

// How the draft changes the nozzles on duty for one line.
data Handover {
  // How the line is dealt now.
  deal: Deal,
  // How many have yet to pass over it, by the current list and by the draft.
  before: u16,
  after: u16,
}

// There's none if as many nozzles are left as before. Turns are counted from the team's end, so
// those can take them over as they are.
inline fn Band.handover(self, row: Size, ink: Size, list: ProofOnly<Listing>) -> Handover? {
  spec changed = @plan.with_list(list)
  spec loss = Loss { list: @plan.lists.size, row, ink }

  proved require @is_drafted(list) and row < @rows and ink < @rosters.size
  proved require is_in_ring(@plan, @ring, @periods, row, ink)
  claim if result is some(handover) {
    handover.is_of(@plan, list, @line_at(row, ink), row, ink)
      and (handover.after == 0 or changed.drops_in(loss) == 0)
  } else {
    is_in_ring(changed, @ring, @periods, row, ink) and changed.drops_in(loss) == 0
  }

  next = @weave.next_nozzle(row, @rows)
  proof next_moves_on(@plan.lane(row, ink), @plan.list(), list)
  proof counting_a_lane(@plan.lane(row, ink), @plan.list(), @rosters[ink], next)
  proof counting_a_lane(@plan.lane(row, ink), list, @drafts[ink], next)
  (before, after) = (@rosters[ink].on_duty_for(row, next), @drafts[ink].on_duty_for(row, next))
  proof changing_a_line(@plan, list, @line_at(row, ink), @deal(row, ink), row, ink)
  if after == before { none } else { Handover { deal: @deal(row, ink), before, after } }
}

// Clears the drops that have been fired from the line, or from a copy of it.
fn Handover.keep_waiting(
  self,
  edit bytes: [u8],
  plan: ProofOnly<Plan>,
  list: ProofOnly<Listing>,
  row: Size,
  ink: Size,
) {
  spec changed = plan.with_list(list)

  proved require @is_of(plan, list, bytes, row, ink)
  claim is_dealt(changed, bytes, @after, row, ink)
  claim if @after == 0 {
    changed.is_spelled_by(bytes, :given_up(plan.lists.size), row, ink)
  }

  line.keep_waiting(edit bytes, @deal, @before)
  proof keeping_what_waits(plan, list, old bytes, bytes, @deal, row, ink)
}

// Deals a line's unfired drops among the draft's nozzles that have yet to pass over it.
fn Band.deal_again(edit self, row: Size, ink: Size, list: ProofOnly<Listing>, emit: fn(Output)) {
  spec changed = (old @plan).with_list(list)
  spec loss = Loss { list: old @plan.lists.size, row, ink }

  proved require @is_drafted(list) and row < @rows and ink < @rosters.size
  proved require is_in_ring(@plan, @ring, @periods, row, ink)
  proved require changed.are_right_reports(@outlet.reports, row, ink)
  claim identical(self, Band { ..old self, ring: @ring, periods: @periods, outlet: @outlet })
  claim differ_only_in_line(@plan, old @ring, old @periods, @ring, @periods, row, ink)
  claim is_in_ring(changed, @ring, @periods, row, ink)
  claim changed.are_right_reports(@outlet.reports, row, ink + 1)
  claim @outlet.passes == old @outlet.passes
  claim @outlet.drops_reported() == (old @outlet).drops_reported() + changed.drops_in(loss)

  proof if changed.drops_in(loss) == 0 { skipping_a_line(changed, @outlet.reports, row, ink) }
  handover = @handover(row, ink, list) else return
  @periods[@place(row, ink)] = handover.after
  start = @start_in_ring(row, ink)
  edit waiting = @ring[start..start + @bytes_per_line]
  handover.keep_waiting(edit waiting, @plan, list, row, ink)
  prove @line_at(row, ink) == waiting
  if handover.after == 0 { @give_up(row, ink, proof_only(changed), emit) }
}

// Counts the drops that `deal_again` would give up.
fn Band.count_stranded(edit self, row: Size, ink: Size, list: ProofOnly<Listing>) -> Int {
  spec changed = (old @plan).with_list(list)
  spec loss = Loss { list: old @plan.lists.size, row, ink }

  proved require @is_drafted(list) and row < @rows and ink < @rosters.size
  proved require is_in_ring(@plan, @ring, @periods, row, ink)
  claim identical(self, Band { ..old self, pass_lines: @pass_lines })
  claim result == changed.drops_in(loss) and 0 <= result <= 4 * @bytes_per_line

  handover = @handover(row, ink, list) else return 0
  if handover.after > 0 { return 0 }

  // The room for a pass is free between passes.
  start = @start_in_ring(row, ink)
  proof cell_is_inside(0, 0, @weave.nozzles, @rosters.size, @bytes_per_line)
  edit waiting = @pass_lines[..@bytes_per_line]
  waiting.copy_from(@ring[start..start + @bytes_per_line])
  handover.keep_waiting(edit waiting, @plan, list, row, ink)
  line.count_drops(waiting)
}

// Reports the drops that the ring has for a line, if there are any, since no nozzle is left to fire
// them. The plan is the one whose newest list loses them.
fn Band.give_up(edit self, row: Size, ink: Size, plan: ProofOnly<Plan>, emit: fn(Output)) {
  spec loss = Loss { list: plan.lists.size - 1, row, ink }

  proved require ink < @rosters.size
    and ink < plan.inks
    and row < plan.rows.size
    and plan.lists.size > 0
  proved require plan.is_spelled_by(@line_at(row, ink), :given_up(loss.list), row, ink)
  proved require plan.are_right_reports(@outlet.reports, row, ink)
  proved require plan.weave.has_sent(@outlet.passes.size, max(row, plan.list().rows))
  claim identical(self, Band { ..old self, outlet: @outlet })
    and @outlet.passes == old @outlet.passes
  claim plan.are_right_reports(@outlet.reports, row, ink + 1)
  claim @outlet.drops_reported() == (old @outlet).drops_reported() + plan.drops_in(loss)

  start = @start_in_ring(row, ink)
  lost = @ring[start..start + @bytes_per_line]
  drops = line.count_drops(lost)
  proof counting_a_loss(plan, lost, loss)
  proof if drops == 0 { skipping_a_line(plan, @outlet.reports, row, ink) }
  if drops > 0 {
    @outlet.report(Unprintable { row, ink, drops, line: lost }, proof_only(plan.lists), emit)
    proof reporting_a_line(plan, old @outlet.reports, @outlet.reports[old @outlet.reports.size])
  }
}

fn Band.place(self, row: Size, ink: Size) -> Size {
  proved require ink < @rosters.size
  claim result == place_in_ring(@plan, row, ink) and result < @periods.size

  row % @weave.span() * @rosters.size + ink
}

fn Band.start_in_ring(self, row: Size, ink: Size) -> Size {
  proved require ink < @rosters.size
  claim result == place_in_ring(@plan, row, ink) * @bytes_per_line
  claim result + @bytes_per_line <= @ring.size

  @place(row, ink) * @bytes_per_line
}

fn Band.emit_pass(edit self, emit: fn(Output)) {
  proved require @is_sound() and @weave.row_at(@passes, @weave.nozzles - 1) < @rows
  claim @is_sound() and @passes == old @passes + 1 and @plan == old @plan

  var is_blank = true
  for ink in 0..@rosters.size {
    for nozzle in 0..@weave.nozzles {
      // The lines so far are right, and filling this one leaves them alone.
      invariant are_filled(@plan, @pass_lines, @passes, ink, nozzle, is_blank)

      spec before = @pass_lines
      spec was_blank = is_blank
      if @fill_line(ink, nozzle) { is_blank = false }
      proof filling_a_line(@plan, before, @pass_lines, @passes, ink, nozzle, was_blank)
    }
  }

  pass = Pass {
    advance: @weave.advance(@passes),
    row: @weave.row_under(@passes, 0),
    is_blank,
    bytes_per_line: @bytes_per_line,
    lines: @pass_lines,
  }

  @outlet.send_pass(pass, emit)
  prove @plan.is_right_pass(@outlet.passes[@passes], @passes)
  proof moves_on(@weave, @passes)
  @passes += 1
}

// Writes what a nozzle fires in the next pass, and says whether it fires at all.
fn Band.fill_line(edit self, ink: Size, nozzle: Size) -> Bool {
  spec index = ink * old @weave.nozzles + nozzle

  proved require @is_sound() and ink < @rosters.size and nozzle < @weave.nozzles
  claim identical(self, Band { ..old self, pass_lines: @pass_lines })
  claim differ_only_in(old @pass_lines, @pass_lines, index, @bytes_per_line)
  claim @plan.is_due(@plan.line_in(@pass_lines, ink, nozzle), @passes, ink, nozzle)
  claim result == not line.is_blank(@plan.line_in(@pass_lines, ink, nozzle))

  row = @weave.row_under(@passes, nozzle)
  to = (ink * @weave.nozzles + nozzle) * @bytes_per_line
  proof if 0 <= row < @rows { passing_over(self, row, ink, nozzle) }
  if 0 <= row < @rows and @rosters[ink].share(row, nozzle, @deal(row, ink)) is some(share) {
    from = @start_in_ring(row, ink)
    planned = @ring[from..from + @bytes_per_line]
    prove planned == line.nth(@ring, place_in_ring(@plan, row, ink), @bytes_per_line)
    prove every column in 0..4 * @bytes_per_line {
      @plan.size_if(:fired_by(nozzle), row, ink, column)
        == if share.has(column) { line.size_at(planned, column) } else { 0 }
    }

    fires = line.copy_share(planned, share, edit @pass_lines[to..to + @bytes_per_line])
    prove @plan.line_in(@pass_lines, ink, nozzle) == @pass_lines[to..to + @bytes_per_line]
    return fires
  }

  prove every column in 0..4 * @bytes_per_line {
    @plan.size_if(:fired_by(nozzle), row, ink, column) == 0
  }

  @pass_lines[to..to + @bytes_per_line].fill(0)
  prove @plan.line_in(@pass_lines, ink, nozzle) == @pass_lines[to..to + @bytes_per_line]
  false
}

// The stagger shifts each nozzle's pixels one column from those of the next nozzle and the next
// ink, so that a pass doesn't wet whole columns, or all the inks of one pixel.
fn Band.deal(self, row: Size, ink: Size) -> Deal {
  proved require ink < @rosters.size
  claim result.stagger == @plan.lane(row, ink).stagger()
  claim result.period == @periods[place_in_ring(@plan, row, ink)]

  stagger = @weave.first_cycle(row) + row / @weave.pitch + ink
  Deal { period: @periods[@place(row, ink)], stagger }
}
