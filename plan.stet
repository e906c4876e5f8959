// Says what a banner's outputs have to be, given its planned rows and its lists of blocked nozzles.
// Only claims use this.
import ./drops { DropSize }
import ./fate { Fate, Lane, Listing }
import ./line
import ./outlet { SentPass, SentReport }
import ./roster { Crew }
import ./setup { Nozzle }
import ./weave { Weave }

pub spec data Plan {
  weave: Weave,
  rest: Size,
  inks: Int,
  bytes_per_line: Int,
  lists: List<Listing>,
  rows: List<List<DropSize>>,
}

pub spec fn Plan.with_row(self, sizes: [DropSize]) -> Plan {
  Plan { ..self, rows: @rows + [sizes] }
}

pub spec fn Plan.with_list(self, list: Listing) -> Plan { Plan { ..self, lists: @lists + [list] } }

// The current list.
pub spec fn Plan.list(self) -> Listing {
  @lists.last() else Listing { blocked: [], rows: 0, passes: 0 }
}

pub spec fn Plan.lane(self, row: Size, ink: Int) -> Lane {
  Lane { weave: @weave, rest: @rest, row, ink }
}

// With this list, each team of each ink has a working nozzle.
pub spec fn Plan.covers_every_row(self, blocked: [Nozzle]) -> Bool {
  every ink in 0..@inks {
    every team in 0..@weave.teams { Crew { weave: @weave, ink, blocked }.on_duty_from(team) > 0 }
  }
}

// The size that's planned for a spot on the paper. There's none outside the banner.
pub spec fn Plan.size(self, row: Int, ink: Int, column: Int) -> Int {
  if 0 <= row < @rows.size { line.size_of_ink(@rows[row], ink, @inks, column) } else { 0 }
}

// That size, if the drop has this fate, and otherwise 0.
pub spec fn Plan.size_if(self, fate: Fate, row: Int, ink: Int, column: Int) -> Int {
  if 0 <= row <= 1 << 56 and @lane(row, ink).fate(@lists, column) == fate {
    @size(row, ink, column)
  } else {
    0
  }
}

// The line has just the drops of this row and ink that have this fate.
pub spec fn Plan.is_spelled_by(self, bytes: [u8], fate: Fate, row: Int, ink: Int) -> Bool {
  bytes.size == @bytes_per_line and every column in 0..4 * @bytes_per_line {
    line.size_at(bytes, column) == @size_if(fate, row, ink, column)
  }
}

// The line has just the drops that this nozzle is to fire in this pass.
pub spec fn Plan.is_due(self, bytes: [u8], pass: Int, ink: Int, nozzle: Int) -> Bool {
  opaque

  @is_spelled_by(bytes, :fired_by(nozzle), @weave.row_at(pass, nozzle), ink)
}

// The line of one nozzle, among those of a pass.
pub spec fn Plan.line_in(self, lines: [u8], ink: Int, nozzle: Int) -> [u8] {
  line.nth(lines, ink * @weave.nozzles + nozzle, @bytes_per_line)
}

pub spec fn Plan.is_right_pass(self, sent: SentPass, pass: Int) -> Bool {
  opaque

  sent.row == @weave.position(pass)
    and sent.advance == (if pass == 0 { 0 } else { sent.row - @weave.position(pass - 1) })
    and sent.bytes_per_line == @bytes_per_line
    and sent.lines.size == @weave.nozzles * @inks * @bytes_per_line
    and (every ink in 0..@inks {
      every nozzle in 0..@weave.nozzles {
        @is_due(@line_in(sent.lines, ink, nozzle), pass, ink, nozzle)
      }
    })
    and sent.is_blank == every ink in 0..@inks {
      every nozzle in 0..@weave.nozzles { line.is_blank(@line_in(sent.lines, ink, nozzle)) }
    }
}

pub spec fn Plan.are_right_passes(self, passes: [SentPass]) -> Bool {
  opaque

  every pass, sent in passes { @is_right_pass(sent, pass) }
}

// A line of the banner, under one of the lists. Reports come in the order of these.
pub spec data Loss { list: Int, row: Int, ink: Int }

pub spec fn Loss.comes_before(self, later: Loss) -> Bool {
  @list < later.list
    or (@list == later.list and (@row < later.row or (@row == later.row and @ink < later.ink)))
}

pub spec fn loss_in(sent: SentReport) -> Loss {
  Loss { list: sent.list, row: sent.row, ink: sent.ink }
}

// How many of the line's drops are given up under that list.
pub spec fn Plan.drops_in(self, loss: Loss) -> Int {
  opaque

  claim result >= 0

  range_list(0, 4 * @bytes_per_line).count(column => {
    @size_if(:given_up(loss.list), loss.row, loss.ink, column) > 0
  })
}

pub spec fn Plan.drops_lost_in(self, row: Int, inks: Int) -> Int {
  range_list(0, inks).sum(ink => @drops_in(Loss { list: @lists.size - 1, row, ink }))
}

// How many drops of the first rows are given up under the current list.
pub spec fn Plan.drops_lost_before(self, rows: Int) -> Int {
  range_list(0, rows).sum(row => @drops_lost_in(row, @inks))
}

// It has the drops that are given up, and came as soon as both its row and its list had.
pub spec fn Plan.is_right_report(self, sent: SentReport) -> Bool {
  opaque

  0 <= sent.list < @lists.size
    and 0 <= sent.row < @rows.size
    and 0 <= sent.ink < @inks
    and @is_spelled_by(sent.line, :given_up(sent.list), sent.row, sent.ink)
    and sent.drops == line.drops_before(sent.line, 4 * @bytes_per_line)
    and sent.drops > 0
    and @weave.has_sent(sent.passes, max(sent.row, @lists[sent.list].rows))
}

// There's one report for each loss before this row and ink of the current list, in order, and no
// other.
pub spec fn Plan.are_right_reports(self, reports: [SentReport], row: Int, ink: Int) -> Bool {
  opaque

  end = Loss { list: @lists.size - 1, row, ink }
  (every sent in reports { @is_right_report(sent) and loss_in(sent).comes_before(end) })
    and (every b in 0..reports.size {
      every a in 0..b { loss_in(reports[a]).comes_before(loss_in(reports[b])) }
    })
    and every loss: Loss {
      if loss.comes_before(end) and @drops_in(loss) > 0 {
        any sent in reports { loss_in(sent) == loss }
      }
    }
}
