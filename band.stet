// Keeps the planned rows that are still under the head, and makes the passes from them.
import ./drops { DropSize }
import ./line
import ./roster { Roster }
import ./weave { Weave }

// One sweep of the head. `lines` is only lent until the callback returns.
pub data Pass {
  // Rows to move the paper before this pass. It's 0 for the first pass, and at least 1 after that.
  advance: Int,
  // The row that's now under nozzle 0. Nozzle n is over `row - n * pitch`.
  row: Int,
  // No nozzle fires, so the head needn't sweep. The paper still has to move.
  is_blank: Bool,
  bytes_per_line: Int,
  // A line for each nozzle of ink 0, then for each of ink 1, and so on. A line has two bits for
  // each pixel, with the first pixel in the top bits. 0 is no drop, and 1 is the smallest.
  lines: [u8],
}

// The drops of one ink in one row, which no working nozzle passes over. It's reported before any
// pass over that row. `line` is packed as in a Pass, and is only lent until the callback returns.
pub data Unprintable { row: Int, ink: Int, drops: Int, line: [u8] }

pub type Output = pass(Pass) | unprintable(Unprintable)

pub type Band {
  weave: Weave,
  rosters: List<Roster>,
  bytes_per_line: Size,
  // A ring of as many rows as the head spans, with a line for each ink.
  ring: List<u8>,
  pass_lines: List<u8>,
  pub readonly rows: Size = 0,
  passes: Size = 0,
}

// There's a roster for each ink.
pub fn Band.new(weave: Weave, take rosters: List<Roster>, width: Size) -> Band {
  bytes_per_line = line.bytes_for(width)
  ring = List.filled(weave.span() * rosters.size * bytes_per_line, u8(0))
  pass_lines = List.filled(weave.nozzles * rosters.size * bytes_per_line, u8(0))
  Band { weave, rosters, bytes_per_line, ring, pass_lines }
}

pub fn Band.can_print_every_row(self) -> Bool {
  @rosters.all(roster => roster.can_print_every_row())
}

// Takes the next row, and emits the pass that was waiting for it, if there is one.
pub fn Band.add_row(edit self, sizes: [DropSize], emit: fn(Output)) {
  row = @rows
  for ink in 0..@rosters.size {
    start = @start_in_ring(row, ink)
    edit planned = @ring[start..start + @bytes_per_line]
    line.pack(sizes, ink, @rosters.size, edit planned)
    if @rosters[ink].can_print(row) { continue }

    drops = line.count_drops(planned)
    if drops > 0 {
      emit(:unprintable(Unprintable { row, ink, drops, line: planned }))
    }
  }

  @rows += 1
  if @weave.row_under(@passes, 0) == row { @emit_pass(emit) }
}

// Emits the passes that run the banner's end out from under the head.
pub fn Band.finish(edit self, emit: fn(Output)) {
  if @rows == 0 { return }
  while @weave.row_under(@passes, @weave.nozzles - 1) < @rows { @emit_pass(emit) }
}

fn Band.start_in_ring(self, row: Size, ink: Size) -> Size {
  (row % @weave.span() * @rosters.size + ink) * @bytes_per_line
}

fn Band.emit_pass(edit self, emit: fn(Output)) {
  var is_blank = true
  for ink in 0..@rosters.size {
    for nozzle in 0..@weave.nozzles {
      if @fill_line(ink, nozzle) { is_blank = false }
    }
  }

  pass = Pass {
    advance: @weave.advance(@passes),
    row: @weave.row_under(@passes, 0),
    is_blank,
    bytes_per_line: @bytes_per_line,
    lines: @pass_lines,
  }

  emit(:pass(pass))
  @passes += 1
}

// Writes what a nozzle fires in the next pass, and says whether it fires at all.
fn Band.fill_line(edit self, ink: Size, nozzle: Size) -> Bool {
  row = @weave.row_under(@passes, nozzle)
  to = (ink * @weave.nozzles + nozzle) * @bytes_per_line
  if 0 <= row < @rows and @rosters[ink].share(nozzle, @stagger(row, ink)) is some(share) {
    from = @start_in_ring(row, ink)
    planned = @ring[from..from + @bytes_per_line]
    return line.copy_share(planned, share, edit @pass_lines[to..to + @bytes_per_line])
  }

  @pass_lines[to..to + @bytes_per_line].fill(0)
  false
}

// Shifts each nozzle's pixels one column from those of the next nozzle and the next ink, so that a
// pass doesn't wet whole columns, or all the inks of one pixel.
fn Band.stagger(self, row: Size, ink: Size) -> Size {
  @weave.first_cycle(row) + row / @weave.pitch + ink
}
