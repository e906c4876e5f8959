// Says what a Dither plans for a whole picture.
part of dither

// A dither that has planned some rows. `sizes` is where it wrote the last of them.
pub spec data Run { dither: Dither, sizes: List<DropSize>, rows: List<List<DropSize>> }

// Plans each row of a picture in turn, or is none if it ends inside a row. It has no chunks.
pub spec fn Dither.run(self, picture: [u16]) -> Run? {
  opaque

  decreases picture.size

  row_size = @width * @inks
  if picture.size == 0 {
    return Run { dither: self, sizes: range_list(0, row_size).map(_ => DropSize(0)), rows: [] }
  }

  if not 0 < row_size <= picture.size { return none }
  earlier = try @run(picture[..picture.size - row_size])
  earlier.then(picture[picture.size - row_size..])
}

pub spec fn Run.then(self, amounts: [u16]) -> Run? {
  if @rows.size > 1 << 56 or amounts.size > Size.max_items() or @sizes.size > Size.max_items() {
    return none
  }

  (dither, sizes) = try planned(@dither, @rows.size, amounts, @sizes)
  Run { dither, sizes, rows: @rows + [sizes] }
}

// A claim can't make a call that edits, so this makes it on copies.
fn planned(
  dither: Dither,
  y: Size,
  amounts: [u16],
  sizes: [DropSize],
) -> (Dither, List<DropSize>)? {
  claim if result is some((next, row)) {
    next.drops == dither.drops
      and next.width == dither.width
      and next.inks == dither.inks
      and row.size == amounts.size
      and every x in 0..dither.width {
        is_safe(dither.drops, amounts, row, x * dither.inks, dither.inks)
      }
  }

  if amounts.size != sizes.size or sizes.size != i128(dither.width) * dither.inks { return none }
  var next = dither, row = copy sizes
  next.plan_row(y, amounts, edit row)
  (next, row)
}

// Each pixel of each row that's planned is safe for the amounts that it has in the picture.
pub proof fn runs_safely(start: Dither, picture: [u16], run: Run, y: Int, x: Int) {
  spec row_size = start.width * start.inks

  require start.run(picture) == run, 0 <= x < start.width
  decreases picture.size

  claim run.dither.drops == start.drops
    and run.dither.width == start.width
    and run.dither.inks == start.inks
  claim picture.size == run.rows.size * row_size
  claim if 0 <= y < run.rows.size {
    y * row_size + row_size <= picture.size
      and is_safe(
        start.drops,
        picture[y * row_size..y * row_size + row_size],
        run.rows[y],
        x * start.inks,
        start.inks,
      )
  }

  unfold start.run(picture)
  if picture.size > 0 and start.run(picture[..picture.size - row_size]) is some(earlier) {
    runs_safely(start, picture[..picture.size - row_size], earlier, y, x)
    if 0 <= y < earlier.rows.size {
      prove picture[..picture.size - row_size][y * row_size..y * row_size + row_size]
        == picture[y * row_size..y * row_size + row_size]
    }
  }
}
