// Says what a banner's outputs have to be, given its planned rows. Only claims use this.
import ./drops { DropSize }
import ./line
import ./outlet { SentPass, SentReport }
import ./roster { Roster }
import ./weave { Weave }

// There's a roster for each ink.
pub spec data Plan {
  weave: Weave,
  rosters: List<Roster>,
  bytes_per_line: Int,
  rows: List<List<DropSize>>,
}

pub spec fn Plan.with_row(self, sizes: [DropSize]) -> Plan {
  Plan { ..self, rows: @rows + [sizes] }
}

// The size that's planned for a spot on the paper. There's none outside the banner.
pub spec fn Plan.size(self, row: Int, ink: Int, column: Int) -> Int {
  if 0 <= row < @rows.size { line.size_of_ink(@rows[row], ink, @rosters.size, column) } else { 0 }
}

// The line has just the drops that are planned for this row and ink.
pub spec fn Plan.is_spelled_by(self, bytes: [u8], row: Int, ink: Int) -> Bool {
  bytes.size == @bytes_per_line and every column in 0..4 * @bytes_per_line {
    line.size_at(bytes, column) == @size(row, ink, column)
  }
}

pub spec fn stagger(weave: Weave, row: Size, ink: Int) -> Int {
  weave.first_cycle(row) + row / weave.pitch + ink
}

// It's this nozzle's turn at the column, if it's over the row.
pub spec fn Plan.is_turn_of(self, nozzle: Int, row: Int, ink: Int, column: Int) -> Bool {
  opaque

  0 <= ink < @rosters.size
    and 0 <= nozzle < @rosters[ink].weave.nozzles
    and 0 <= row <= 1 << 56
    and @rosters[ink].prints(nozzle, column, stagger(@weave, row, ink))
}

// The line has just the drops that this nozzle is to fire in this pass.
pub spec fn Plan.is_due(self, bytes: [u8], pass: Int, ink: Int, nozzle: Int) -> Bool {
  opaque

  row = @weave.row_at(pass, nozzle)
  bytes.size == @bytes_per_line and every column in 0..4 * @bytes_per_line {
    line.size_at(bytes, column)
      == if @is_turn_of(nozzle, row, ink, column) { @size(row, ink, column) } else { 0 }
  }
}

// The line of one nozzle, among those of a pass.
pub spec fn Plan.line_in(self, lines: [u8], ink: Int, nozzle: Int) -> [u8] {
  line.nth(lines, ink * @weave.nozzles + nozzle, @bytes_per_line)
}

pub spec fn Plan.is_right_pass(self, sent: SentPass, pass: Int) -> Bool {
  opaque

  sent.row == @weave.position(pass)
    and sent.advance == (if pass == 0 { 0 } else { sent.row - @weave.position(pass - 1) })
    and sent.bytes_per_line == @bytes_per_line
    and sent.lines.size == @weave.nozzles * @rosters.size * @bytes_per_line
    and (every ink in 0..@rosters.size {
      every nozzle in 0..@weave.nozzles {
        @is_due(@line_in(sent.lines, ink, nozzle), pass, ink, nozzle)
      }
    })
    and sent.is_blank == every ink in 0..@rosters.size {
      every nozzle in 0..@weave.nozzles { line.is_blank(@line_in(sent.lines, ink, nozzle)) }
    }
}

pub spec fn Plan.are_right_passes(self, passes: [SentPass]) -> Bool {
  opaque

  every pass, sent in passes { @is_right_pass(sent, pass) }
}

// The row has drops of this ink, and no working nozzle to print them.
pub spec fn Plan.is_lost(self, row: Int, ink: Int) -> Bool {
  opaque

  0 <= row <= 1 << 56
    and 0 <= ink < @rosters.size
    and not @rosters[ink].can_print(row)
    and any column in 0..4 * @bytes_per_line { @size(row, ink, column) > 0 }
}

// It has the drops of a lost line, and came before any pass had reached that row.
pub spec fn Plan.is_right_report(self, sent: SentReport) -> Bool {
  opaque

  @is_lost(sent.row, sent.ink)
    and @is_spelled_by(sent.line, sent.row, sent.ink)
    and sent.drops == line.drops_before(sent.line, 4 * @bytes_per_line)
    and (sent.passes == 0 or @weave.position(sent.passes - 1) < sent.row)
}

pub spec fn comes_before(row: Int, ink: Int, later_row: Int, later_ink: Int) -> Bool {
  row < later_row or (row == later_row and ink < later_ink)
}

// There's one report for each line that's lost before this row and ink, in order, and no other.
pub spec fn Plan.are_right_reports(self, reports: [SentReport], row: Int, ink: Int) -> Bool {
  opaque

  (every sent in reports {
    @is_right_report(sent) and comes_before(sent.row, sent.ink, row, ink)
  })
    and (every b in 0..reports.size {
      every a in 0..b {
        comes_before(reports[a].row, reports[a].ink, reports[b].row, reports[b].ink)
      }
    })
    and every r in 0..row + 1 {
      every i in 0..@rosters.size {
        if comes_before(r, i, row, ink) and @is_lost(r, i) {
          any sent in reports { sent.row == r and sent.ink == i }
        }
      }
    }
}
