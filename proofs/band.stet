// Lemmas about where a Band keeps its lines.
part of band

// The two have the same bytes, apart from those of one line.
spec fn differ_only_in(before: [u8], after: [u8], index: Int, size: Int) -> Bool {
  start = index * size
  0 <= start <= start + size <= after.size
    and before.size == after.size
    and before[..start] == after[..start]
    and before[start + size..] == after[start + size..]
}

proof fn other_line_stays(before: [u8], after: [u8], index: Int, size: Int, other: Int) {
  require differ_only_in(before, after, index, size), other != index
  claim line.nth(after, other, size) == line.nth(before, other, size)
}

// A table's cells are `size` bytes each.
proof fn cell_is_inside(row: Int, column: Int, height: Int, width: Int, size: Int) {
  require 0 <= row < height, 0 <= column < width, 0 < size
  claim 0 <= row * width and row * width + column <= (row * width + column) * size
  claim (row * width + column) * size + size <= height * width * size
}

spec fn place_in_ring(plan: Plan, row: Int, ink: Int) -> Int {
  row % plan.weave.span() * plan.rosters.size + ink
}

spec fn is_in_ring(plan: Plan, ring: [u8], row: Int, ink: Int) -> Bool {
  opaque

  plan.is_spelled_by(line.nth(ring, place_in_ring(plan, row, ink), plan.bytes_per_line), row, ink)
}

spec fn are_in_ring(plan: Plan, ring: [u8], from: Int, to: Int) -> Bool {
  every row in max(0, from)..to {
    every ink in 0..plan.rosters.size { is_in_ring(plan, ring, row, ink) }
  }
}

proof fn near_rows_differ(earlier: Int, later: Int, span: Int) {
  require 0 <= earlier < later < earlier + span
  claim earlier % span != later % span
}

// A line takes the place of one that's no longer under the head.
proof fn storing_a_line(plan: Plan, before: [u8], stored: [u8], after: [u8], row: Int, ink: Int) {
  spec (place, size, span) = (place_in_ring(plan, row, ink), plan.bytes_per_line, plan.weave.span())

  require 0 <= row, 0 <= ink < plan.rosters.size, differ_only_in(before, after, place, size)
  require stored == after[place * size..place * size + size], plan.is_spelled_by(stored, row, ink)
  require are_in_ring(plan, before, row + 1 - span, row)
  require every done in 0..ink { is_in_ring(plan, before, row, done) }

  claim are_in_ring(plan, after, row + 1 - span, row)
  claim every done in 0..ink + 1 { is_in_ring(plan, after, row, done) }

  prove every done in 0..ink { is_in_ring(plan, after, row, done) } by {
    other_line_stays(before, after, place, size, place_in_ring(plan, row, done))
  }

  prove every earlier in max(0, row + 1 - span)..row {
    every other in 0..plan.rosters.size { is_in_ring(plan, after, earlier, other) }
  } by {
    near_rows_differ(earlier, row, span)
    prove is_in_ring(plan, before, earlier, other)
  }
}

// A new row changes nothing about the earlier ones, or about the passes that never reached it.
proof fn adding_a_row(plan: Plan, sizes: [DropSize], ring: [u8], passes: [SentPass]) {
  spec rows = plan.rows.size

  require are_in_ring(plan, ring, rows - plan.weave.span(), rows), plan.are_right_passes(passes)
  require passes.size == 0 or plan.weave.position(passes.size - 1) < rows

  claim are_in_ring(plan.with_row(sizes), ring, rows - plan.weave.span(), rows)
  claim plan.with_row(sizes).are_right_passes(passes)

  longer = plan.with_row(sizes)
  prove every row in max(0, rows - plan.weave.span())..rows {
    every ink in 0..plan.rosters.size { is_in_ring(longer, ring, row, ink) }
  } by {
    prove is_in_ring(plan, ring, row, ink)
  }

  prove every pass, sent in passes { longer.is_right_pass(sent, pass) } by {
    moves_forward(plan.weave, pass, passes.size - 1)
    pass_stays_right(plan, sizes, sent, pass)
  }
}

proof fn pass_stays_right(plan: Plan, sizes: [DropSize], sent: SentPass, pass: Int) {
  require plan.is_right_pass(sent, pass), plan.weave.position(pass) < plan.rows.size
  claim plan.with_row(sizes).is_right_pass(sent, pass)

  longer = plan.with_row(sizes)
  prove every ink in 0..plan.rosters.size {
    every nozzle in 0..plan.weave.nozzles {
      longer.is_due(longer.line_in(sent.lines, ink, nozzle), pass, ink, nozzle)
    }
  } by {
    line_stays_due(plan, sizes, plan.line_in(sent.lines, ink, nozzle), pass, ink, nozzle)
  }
}

proof fn line_stays_due(
  plan: Plan,
  sizes: [DropSize],
  bytes: [u8],
  pass: Int,
  ink: Int,
  nozzle: Int,
) {
  require plan.is_due(bytes, pass, ink, nozzle),
    0 <= nozzle,
    plan.weave.position(pass) < plan.rows.size
  claim plan.with_row(sizes).is_due(bytes, pass, ink, nozzle)
}

// The lines before this ink and nozzle are right, and `is_blank` says whether they all are.
spec fn are_filled(
  plan: Plan,
  lines: [u8],
  pass: Int,
  ink: Int,
  nozzle: Int,
  is_blank: Bool,
) -> Bool {
  (every i in 0..plan.rosters.size {
    every n in 0..plan.weave.nozzles {
      if i < ink or (i == ink and n < nozzle) { plan.is_due(plan.line_in(lines, i, n), pass, i, n) }
    }
  })
    and is_blank == every i in 0..plan.rosters.size {
      every n in 0..plan.weave.nozzles {
        if i < ink or (i == ink and n < nozzle) { line.is_blank(plan.line_in(lines, i, n)) }
      }
    }
}

proof fn filling_a_line(
  plan: Plan,
  before: [u8],
  after: [u8],
  pass: Int,
  ink: Int,
  nozzle: Int,
  was_blank: Bool,
) {
  spec (nozzles, filled) = (plan.weave.nozzles, plan.line_in(after, ink, nozzle))

  require 0 <= ink < plan.rosters.size, 0 <= nozzle < nozzles
  require are_filled(plan, before, pass, ink, nozzle, was_blank),
    plan.is_due(filled, pass, ink, nozzle)
  require differ_only_in(before, after, ink * nozzles + nozzle, plan.bytes_per_line)

  claim are_filled(plan, after, pass, ink, nozzle + 1, was_blank and line.is_blank(filled))

  prove every i in 0..plan.rosters.size {
    every n in 0..nozzles {
      if i != ink or n != nozzle { plan.line_in(after, i, n) == plan.line_in(before, i, n) }
    }
  }
}
