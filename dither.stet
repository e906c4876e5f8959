// Turns rows of amounts into rows of drop sizes, and spreads each pixel's rounding error to its
// neighbors by Floyd and Steinberg's weights.
part leftovers, proofs/run

import ./drops { Color, Depth, DropSize, Drops, Error, max_inks, solid }

// A row has the inks of its first pixel, then those of its second, and so on.
pub type Dither {
  pub readonly drops: Drops,
  pub readonly width: Size,
  pub readonly inks: Size,
  // What each pixel of the row above left over, in `lanes_for(inks)` places each, with a pixel of
  // zeros at each end.
  errors: List<Error>,
  // The depth of each of those pixels that was a shadow, and 0 for the rest.
  shadow_depths: List<Depth>,
  // What that row asked for.
  amounts_above: List<u16>,
}
  claim 1 <= @inks <= max_inks and @errors.size == (@width + 2) * lanes_for(@inks)
  claim @shadow_depths.size == @width + 2 and @amounts_above.size == @width * @inks

fn lanes_for(inks: Size) -> Size {
  if inks <= 4 { 4 } else if inks <= 8 { 8 } else { 16 }
}

pub fn Dither.new(drops: Drops, width: Size, inks: Size) -> Dither {
  require 1 <= inks <= max_inks

  Dither {
    drops,
    width,
    inks,
    errors: List.filled((width + 2) * lanes_for(inks), 0),
    shadow_depths: List.filled(width + 2, 0),
    amounts_above: List.filled(width * inks, 0),
  }
}

// A pixel's drops are within the limit, and none is larger than it takes to hold its ink's amount.
// Where there's room to round every ink up, none is left out or made too small either.
pub spec fn is_safe(drops: Drops, amounts: [u16], sizes: [DropSize], from: Int, inks: Int) -> Bool {
  0 <= from
    and 0 <= inks
    and from + inks <= sizes.size
    and sizes.size == amounts.size
    and sizes[from..from + inks].sum(size => drops.volume(size)) <= drops.limit
    and (every at in from..from + inks { drops.is_needed(sizes[at], amounts[at]) })
    and if drops.has_room_for(amounts[from..from + inks]) {
      every at in from..from + inks { drops.is_enough(drops.volume(sizes[at]), amounts[at]) }
    }
}

// Plans row `y`. Rows have to come in order, from 0.
pub fn Dither.plan_row(edit self, y: Size, amounts: [u16], edit sizes: [DropSize]) {
  require amounts.size == @width * @inks, sizes.size == amounts.size
  claim every x in 0..@width { is_safe(@drops, amounts, sizes, x * @inks, @inks) }

  // No picture can stop the print program. In particular, no error ever passes its bound.
  claim never panics
  claim terminates

  match lanes_for(@inks) {
    4 => @diffuse<4>(y, amounts, edit sizes)
    8 => @diffuse<8>(y, amounts, edit sizes)
    else => @diffuse<16>(y, amounts, edit sizes)
  }

  @amounts_above.copy_from(amounts)
}

// The thresholds follow the R2 sequence across the page. With a fixed threshold, a pale tint would
// start late and form worms, and a pale hairline would never print at all.
const noise_per_column: u32 = 0xC13F_A9A9
const noise_per_row: u32 = 0x91E1_0DA5

simd fn Dither.diffuse<lanes>(edit self, y: Size, amounts: [u16], edit sizes: [DropSize]) {
  require lanes == lanes_for(@inks), amounts.size == @width * @inks, sizes.size == amounts.size

  // The type claims these too, but here they take the guards out of the loop.
  require @errors.size == (@width + 2) * lanes, @shadow_depths.size == @width + 2, @inks <= lanes

  claim every x in 0..@width { is_safe(@drops, amounts, sizes, x * @inks, @inks) }

  (drops, inks, width) = (@drops, @inks, @width)

  // Rows run in turn to the right and to the left, so that errors don't drift to one side.
  direction = if y % 2 == 0 { 1 } else { -1 }

  // What was left by the pixel behind, and by the one above that, which it has overwritten.
  var behind = Leftover<lanes> {}, above_behind = Leftover<lanes> {}
  for done in 0..width {
    invariant every x in 0..width {
      if (direction == 1 and x < done) or (direction == -1 and x >= width - done) {
        is_safe(drops, amounts, sizes, x * inks, inks)
      }
    }

    x = if direction == 1 { done } else { width - 1 - done }
    color = Color(spread<lanes>(amounts, x * inks, inks))
    (above, above_ahead) = (@leftover_above<lanes>(x), @leftover_above<lanes>(x + direction))
    neighbors = Around {
      behind: Neighbor { leftover: behind, row: amounts, x: x - direction },
      above: Neighbor { leftover: above, row: @amounts_above, x },
      above_behind: Neighbor { leftover: above_behind, row: @amounts_above, x: x - direction },
      above_ahead: Neighbor { leftover: above_ahead, row: @amounts_above, x: x + direction },
    }

    errors = errors_for(color, neighbors, drops, inks)
    noise = u32.wrap(x) *% noise_per_column +% u32.wrap(y) *% noise_per_row
    choice = drops.choose(color, errors, noise)
    sizes[x * inks..x * inks + inks].copy_from(choice.sizes[..inks])
    prove choice.sizes[..inks].sum(size => drops.volume(size)) <= drops.limit
    prove drops.has_room_for(color.amounts) == drops.has_room_for(color.amounts[..inks])

    shadow_depth = if drops.is_tint(color) { 0 } else { drops.depth_of(color) }
    behind = Leftover { errors: choice.errors, shadow_depth }
    above_behind = above

    edit place = @errors[(x + 1) * lanes..(x + 2) * lanes]
    for ink in 0..lanes { place[ink] = behind.errors[ink] }
    @shadow_depths[x + 1] = shadow_depth
  }
}

// What the row above left in column `x`.
inline fn Dither.leftover_above<lanes>(self, x: Column) -> Leftover<lanes> {
  require x <= @width
  require @errors.size == (@width + 2) * lanes, @shadow_depths.size == @width + 2

  Leftover { errors: load<lanes>(@errors, x + 1), shadow_depth: @shadow_depths[x + 1] }
}

inline fn load<lanes>(errors: [Error], pixel: Size) -> [Error; lanes] {
  place = errors[pixel * lanes..(pixel + 1) * lanes]
  var loaded: [Error; lanes] = [0; lanes]
  for ink in 0..lanes { loaded[ink] = place[ink] }
  loaded
}

// Puts the pixel that starts at `from` in a vector.
inline fn spread<lanes>(amounts: [u16], from: Size, inks: Size) -> [u16; lanes] {
  require inks <= lanes, from + inks <= amounts.size
  claim every ink in 0..inks { result[ink] == amounts[from + ink] }
  claim every ink in inks..lanes { result[ink] == 0 }

  var pixel = [u16(0); lanes]
  if from + lanes <= amounts.size {
    for ink in 0..lanes { pixel[ink] = amounts[from + ink] }
    for ink in 0..lanes {
      pixel[ink] = if ink < inks { pixel[ink] } else { 0 }
    }
  } else {
    for ink in 0..inks { pixel[ink] = amounts[from + ink] }
  }

  pixel
}
