// Keeps the planned rows that are still under the head, and makes the passes from them.
part proofs/band, proofs/reports

import ./drops { DropSize }
import ./line
import ./outlet { Outlet, Output, Pass, SentPass, SentReport, Unprintable }
import ./plan { Plan }
import ./roster { Deal, Roster }
import ./setup { Nozzle, are_on_head }
import ./weave { Weave, furthest, moves_forward, moves_on }

// What a new list of blocked nozzles would cost.
pub data Cost {
  // How many drops the change itself would report.
  drops: Int,
  // What the job would then say of the rows that are still to arrive.
  can_print_every_row: Bool,
}

pub type Band {
  weave: Weave,
  rosters: List<Roster>,
  // Room for the rosters of a new list, which only mean anything during a call.
  drafts: List<Roster>,
  bytes_per_line: Size,
  // A ring of as many rows as the head spans, with a line for each ink. A line's fired drops are
  // only cleared when it's dealt again.
  ring: List<u8>,
  // How many nozzles each of those lines is dealt among.
  periods: List<u16>,
  pass_lines: List<u8>,
  pub readonly rows: Size = 0,
  passes: Size = 0,
  pub readonly outlet: Outlet,
  // Every row that has been added, for the claims.
  pub readonly plan: ProofOnly<Plan>,
}
  claim @plan.weave == @weave
    and @plan.rosters == @rosters
    and @plan.bytes_per_line == @bytes_per_line
  claim @bytes_per_line > 0 and every roster in @rosters { roster.weave == @weave }
  claim @ring.size == @weave.span() * @rosters.size * @bytes_per_line
  claim @periods.size == @weave.span() * @rosters.size
  claim @pass_lines.size == @weave.nozzles * @rosters.size * @bytes_per_line

// The ring has the newest rows of the plan, and every pass and report so far has been right.
pub spec fn Band.is_sound(self) -> Bool {
  @plan.rows.size == @rows
    and @outlet.passes.size == @passes
    and are_in_ring(@plan, @ring, @rows - @weave.span(), @rows)
    and @plan.are_right_passes(@outlet.passes)
    and @plan.are_right_reports(@outlet.reports, @rows, 0)
    and @rows - 1 <= @weave.position(@passes) <= furthest
    and (@passes == 0 or @weave.row_at(@passes - 1, @weave.nozzles - 1) < @rows)
}

// The passes so far are just those whose rows have all arrived.
pub spec fn Band.is_open(self) -> Bool {
  @rows <= @weave.position(@passes) and (@passes == 0 or @weave.position(@passes - 1) < @rows)
}

// No later pass would be over any of the rows.
pub spec fn Band.is_done(self) -> Bool {
  if @rows == 0 { @passes == 0 } else { @rows <= @weave.row_at(@passes, @weave.nozzles - 1) }
}

// There's a roster for each ink.
pub fn Band.new(weave: Weave, take rosters: List<Roster>, width: Size) -> Band {
  proved require every roster in rosters { roster.weave == weave }
  proved require width > 0 and weave.span() * rosters.size * width.ceil_div(4) <= Size.max_items()
  claim result.is_sound() and result.is_open()
  claim result.plan == Plan { weave, rosters, bytes_per_line: width.ceil_div(4), rows: [] }

  bytes_per_line = line.bytes_for(width)
  ring = List.filled(weave.span() * rosters.size * bytes_per_line, u8(0))
  periods = List.filled(weave.span() * rosters.size, u16(0))
  pass_lines = List.filled(weave.nozzles * rosters.size * bytes_per_line, u8(0))
  plan: ProofOnly<Plan> = proof_only(Plan { weave, rosters, bytes_per_line, rows: [] })
  Band {
    weave,
    rosters,
    drafts: rosters,
    bytes_per_line,
    ring,
    periods,
    pass_lines,
    outlet: Outlet(),
    plan,
  }
}

pub fn Band.can_print_every_row(self) -> Bool { can_print_every_row_with(@rosters) }

fn can_print_every_row_with(rosters: [Roster]) -> Bool {
  rosters.all(roster => roster.can_print_every_row())
}

pub fn Band.has_nozzles(self, nozzles: [Nozzle]) -> Bool {
  are_on_head(nozzles, @rosters.size, @weave.nozzles)
}

// Takes the next row, and emits the pass that was waiting for it, if there is one.
pub fn Band.add_row(edit self, sizes: [DropSize], emit: fn(Output)) {
  proved require @is_sound() and @is_open()
  proved require @rosters.size > 0 and line.bytes_for(sizes.size / @rosters.size) == @bytes_per_line
  claim @is_sound() and @is_open()
  claim @plan == (old @plan).with_row(sizes)

  row = @rows
  proof adding_a_row(@plan, sizes, @ring, @outlet.passes)
  proof reports_stay_right(@plan, sizes, @outlet.reports)
  @plan = proof_only(@plan.with_row(sizes))
  for ink in 0..@rosters.size {
    invariant are_in_ring(@plan, @ring, row + 1 - @weave.span(), row)
    invariant every done in 0..ink { is_in_ring(@plan, @ring, row, done) }
    invariant @outlet.passes == old @outlet.passes
    invariant @plan.are_right_reports(@outlet.reports, row, ink)

    spec before = @ring
    @periods[@place(row, ink)] = @rosters[ink].left(@weave.team_of_row(row))
    start = @start_in_ring(row, ink)
    edit planned = @ring[start..start + @bytes_per_line]
    line.pack(sizes, ink, @rosters.size, edit planned)
    proof storing_a_line(@plan, before, planned, @ring, row, ink)
    proof if not @plan.is_lost(row, ink) { skipping_a_line(@plan, @outlet.reports, row, ink) }
    if @rosters[ink].can_print(row) { continue }

    drops = line.count_drops(planned)
    prove (drops > 0) == @plan.is_lost(row, ink)
    if drops > 0 {
      spec earlier = @outlet.reports
      @outlet.report(Unprintable { row, ink, drops, line: planned }, emit)
      proof reporting_a_line(@plan, earlier, @outlet.reports[earlier.size])
    }
  }

  proof ending_a_row(@plan, @outlet.reports, row)

  @rows += 1
  proof moves_on(@weave, @passes)
  if @weave.row_under(@passes, 0) == row { @emit_pass(emit) }
}

// Emits the passes that run the banner's end out from under the head.
pub fn Band.finish(edit self, emit: fn(Output)) {
  proved require @is_sound() and @is_open()
  claim @is_sound() and @is_done() and @plan == old @plan

  if @rows == 0 { return }
  while @weave.row_under(@passes, @weave.nozzles - 1) < @rows {
    decreases @rows - @weave.row_at(@passes, @weave.nozzles - 1)

    proof moves_on(@weave, @passes)
    @emit_pass(emit)
  }
}

// Replaces the list of blocked nozzles, and reports the drops that no nozzle is left to fire.
pub fn Band.change_blocked(edit self, blocked: [Nozzle], emit: fn(Output)) {
  proved require @has_nozzles(blocked)

  @draft(blocked)
  for row in @oldest_row()..@rows {
    for ink in 0..@rosters.size { @deal_again(row, ink, emit) }
  }

  swap(edit @rosters, edit @drafts)
}

// Counts the drops that `change_blocked` would report.
pub fn Band.cost_of(edit self, blocked: [Nozzle]) -> Cost {
  proved require @has_nozzles(blocked)

  @draft(blocked)
  var drops = 0
  for row in @oldest_row()..@rows {
    for ink in 0..@rosters.size { drops += @count_stranded(row, ink) }
  }

  Cost { drops, can_print_every_row: can_print_every_row_with(@drafts) }
}

// Counts a line's unfired drops, if the draft has no nozzle left for them.
fn Band.count_stranded(edit self, row: Size, ink: Size) -> Int {
  next = @weave.next_nozzle(row, @rows)
  (before, after) = (@rosters[ink].left(next), @drafts[ink].left(next))
  if before == 0 or after > 0 { return 0 }

  // The room for a pass is free between passes.
  (deal, start) = (@deal(row, ink), @start_in_ring(row, ink))
  edit waiting = @pass_lines[..@bytes_per_line]
  waiting.copy_from(@ring[start..start + @bytes_per_line])
  line.keep_waiting(edit waiting, deal, before)
  line.count_drops(waiting)
}

fn Band.draft(edit self, blocked: [Nozzle]) {
  for ink, edit roster in @drafts { roster.set_blocked(ink, blocked) }
}

// No later pass will be over a row before this one.
fn Band.oldest_row(self) -> Size { max(0, @rows + 1 - @weave.span()) }

// Deals a line's unfired drops among the draft's nozzles that have yet to pass over it.
fn Band.deal_again(edit self, row: Size, ink: Size, emit: fn(Output)) {
  next = @weave.next_nozzle(row, @rows)
  (before, after) = (@rosters[ink].left(next), @drafts[ink].left(next))

  // Turns are counted from the team's end, so as many nozzles can take them over as they are.
  if after == before { return }

  (deal, start) = (@deal(row, ink), @start_in_ring(row, ink))
  @periods[@place(row, ink)] = after
  edit waiting = @ring[start..start + @bytes_per_line]
  line.keep_waiting(edit waiting, deal, before)
  if after > 0 { return }

  drops = line.count_drops(waiting)
  if drops > 0 {
    @outlet.report(Unprintable { row, ink, drops, line: waiting }, emit)
  }
}

fn Band.place(self, row: Size, ink: Size) -> Size {
  proved require ink < @rosters.size
  claim result == place_in_ring(@plan, row, ink) and result < @periods.size

  row % @weave.span() * @rosters.size + ink
}

fn Band.start_in_ring(self, row: Size, ink: Size) -> Size {
  proved require ink < @rosters.size
  claim result == place_in_ring(@plan, row, ink) * @bytes_per_line
  claim result + @bytes_per_line <= @ring.size

  @place(row, ink) * @bytes_per_line
}

fn Band.emit_pass(edit self, emit: fn(Output)) {
  proved require @is_sound() and @weave.row_at(@passes, @weave.nozzles - 1) < @rows
  claim @is_sound() and @passes == old @passes + 1 and @plan == old @plan

  var is_blank = true
  for ink in 0..@rosters.size {
    for nozzle in 0..@weave.nozzles {
      // The lines so far are right, and filling this one leaves them alone.
      invariant are_filled(@plan, @pass_lines, @passes, ink, nozzle, is_blank)

      spec before = @pass_lines
      spec was_blank = is_blank
      if @fill_line(ink, nozzle) { is_blank = false }
      proof filling_a_line(@plan, before, @pass_lines, @passes, ink, nozzle, was_blank)
    }
  }

  pass = Pass {
    advance: @weave.advance(@passes),
    row: @weave.row_under(@passes, 0),
    is_blank,
    bytes_per_line: @bytes_per_line,
    lines: @pass_lines,
  }

  @outlet.send_pass(pass, emit)
  prove @plan.is_right_pass(@outlet.passes[@passes], @passes)
  proof moves_on(@weave, @passes)
  @passes += 1
}

// Writes what a nozzle fires in the next pass, and says whether it fires at all.
fn Band.fill_line(edit self, ink: Size, nozzle: Size) -> Bool {
  spec index = ink * old @weave.nozzles + nozzle

  proved require @is_sound() and ink < @rosters.size and nozzle < @weave.nozzles
  claim identical(self, Band { ..old self, pass_lines: @pass_lines })
  claim differ_only_in(old @pass_lines, @pass_lines, index, @bytes_per_line)
  claim @plan.is_due(@plan.line_in(@pass_lines, ink, nozzle), @passes, ink, nozzle)
  claim result == not line.is_blank(@plan.line_in(@pass_lines, ink, nozzle))

  row = @weave.row_under(@passes, nozzle)
  proof cell_is_inside(ink, nozzle, @rosters.size, @weave.nozzles, @bytes_per_line)
  to = (ink * @weave.nozzles + nozzle) * @bytes_per_line
  if 0 <= row < @rows and @rosters[ink].share(nozzle, @deal(row, ink)) is some(share) {
    from = @start_in_ring(row, ink)
    planned = @ring[from..from + @bytes_per_line]
    prove is_in_ring(@plan, @ring, row, ink) by {
      mul_monotonic(nozzle, @weave.nozzles - 1, @weave.pitch)
    }

    prove planned == line.nth(@ring, place_in_ring(@plan, row, ink), @bytes_per_line)
    prove @plan.is_spelled_by(planned, row, ink)
    prove every column in 0..4 * @bytes_per_line {
      @plan.is_turn_of(nozzle, row, ink, column) == share.has(column)
    }

    fires = line.copy_share(planned, share, edit @pass_lines[to..to + @bytes_per_line])
    prove @plan.line_in(@pass_lines, ink, nozzle) == @pass_lines[to..to + @bytes_per_line]
    return fires
  }

  prove every column in 0..4 * @bytes_per_line {
    not @plan.is_turn_of(nozzle, row, ink, column) or @plan.size(row, ink, column) == 0
  }

  @pass_lines[to..to + @bytes_per_line].fill(0)
  prove @plan.line_in(@pass_lines, ink, nozzle) == @pass_lines[to..to + @bytes_per_line]
  false
}

// The stagger shifts each nozzle's pixels one column from those of the next nozzle and the next
// ink, so that a pass doesn't wet whole columns, or all the inks of one pixel.
fn Band.deal(self, row: Size, ink: Size) -> Deal {
  proved require ink < @rosters.size
  claim result.stagger == plan.stagger(@weave, row, ink)

  stagger = @weave.first_cycle(row) + row / @weave.pitch + ink
  Deal { period: @periods[@place(row, ink)], stagger }
}
