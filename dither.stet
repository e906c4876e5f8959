// Turns rows of amounts into rows of drop sizes, and spreads each pixel's rounding error to its
// neighbors by Floyd and Steinberg's weights.
import ./drops { DropSize, Drops, max_inks }

// A row has the inks of its first pixel, then those of its second, and so on.
pub type Dither {
  drops: Drops,
  width: Size,
  inks: Size,
  // What each pixel of the last row left over, with a pixel of zeros at each end.
  errors: List<i32>,
  // What the row above passes down to each pixel, in sixteenths.
  inherited: List<i32>,
  needs: List<i32>,
  pixel_errors: List<i32>,
}

pub fn Dither.new(drops: Drops, width: Size, inks: Size) -> Dither {
  require 1 <= inks <= max_inks

  Dither {
    drops,
    width,
    inks,
    errors: List.filled((width + 2) * inks, 0),
    inherited: List.filled(width * inks, 0),
    needs: List.filled(inks, 0),
    pixel_errors: List.filled(inks, 0),
  }
}

// The thresholds follow the R2 sequence across the page. With a fixed threshold, a pale tint would
// start late and form worms, and a pale hairline would never print at all.
const noise_per_column: u32 = 0xC13F_A9A9
const noise_per_row: u32 = 0x91E1_0DA5

// Plans row `y`. Rows have to come in order, from 0.
pub fn Dither.plan_row(edit self, y: Size, amounts: [u16], edit sizes: [DropSize]) {
  require amounts.size == @width * @inks, sizes.size == amounts.size

  // Rows run in turn to the right and to the left, so that errors don't drift to one side.
  is_rightward = y % 2 == 0
  inks = @inks
  (left, right) = (@errors[..amounts.size], @errors[2 * inks..])
  above = @errors[inks..inks + amounts.size]
  if is_rightward {
    inherit(left, above, right, edit @inherited)
  } else {
    inherit(right, above, left, edit @inherited)
  }

  @pixel_errors.fill(0)
  for done in 0..@width {
    x = if is_rightward { done } else { @width - 1 - done }
    (from, to) = (x * inks, (x + 1) * inks)
    for ink in 0..inks {
      @pixel_errors[ink] = (7 * @pixel_errors[ink] + @inherited[from + ink] + 8) >> 4
    }

    noise = u32.wrap(x) *% noise_per_column +% u32.wrap(y) *% noise_per_row
    @drops.choose(amounts[from..to], noise, edit @pixel_errors, edit @needs, edit sizes[from..to])
    @errors[from + inks..to + inks].copy_from(@pixel_errors)
  }
}

// `behind` and `ahead` are the row above, as seen in the direction of the new row.
simd fn inherit(behind: [i32], above: [i32], ahead: [i32], edit inherited: [i32]) {
  require behind.size == above.size, ahead.size == above.size, inherited.size == above.size

  for at in 0..above.size { inherited[at] = 3 * behind[at] + 5 * above[at] + ahead[at] }
}
