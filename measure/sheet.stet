// Prints a picture through the dither, and measures its ink. Every test and measurement of how a
// picture prints goes through here. Ink is measured in points, which are hundredths of solid.
import ../dither { Dither }
import ../drops { DropSize, Drops, solid }

// The width and height of a flat area, as the rules measure one.
const side = 256

pub type Sheet {
  drops: Drops,
  pub readonly width: Size,
  pub readonly height: Size,
  inks: Size,
  // Each ink of each pixel, row after row.
  pub readonly sizes: List<DropSize>,
}

// `picture` gives the color at a column and a row.
pub fn print(drops: Drops, width: Size, height: Size, picture: fn(Int, Int) -> [u16]) -> Sheet {
  inks = picture(0, 0).size
  var dither = Dither(drops, width, inks), sizes = List<DropSize>.filled(height * width * inks, 0)
  var amounts = List.filled(width * inks, u16(0))
  for y in 0..height {
    for x in 0..width { amounts[x * inks..(x + 1) * inks].copy_from(picture(x, y)) }
    dither.plan_row(y, amounts, edit sizes[y * amounts.size..(y + 1) * amounts.size])
  }

  Sheet { drops, width, height, inks, sizes }
}

pub fn print_flat(drops: Drops, color: [u16], width: Size = side, height: Size = side) -> Sheet {
  print(drops, width, height, (_, _) => color)
}

// A flat area that was printed with another color above it and on both sides.
pub fn print_inside(drops: Drops, color: [u16], surround: [u16]) -> Sheet {
  (start, end) = (32, 32 + side)
  whole = print(drops, end + start, end, (x, y) => {
    if y >= start and start <= x < end { color } else { surround }
  })

  whole.rows(start, end).columns(start, end)
}

pub fn Sheet.rows(self, from: Size, to: Size) -> Sheet {
  sizes = copy @sizes[from * @width * @inks..to * @width * @inks]
  Sheet { drops: @drops, width: @width, height: to - from, inks: @inks, sizes }
}

pub fn Sheet.columns(self, from: Size, to: Size) -> Sheet {
  var sizes = List<DropSize>()
  for row in @sizes.chunks(@width * @inks) { sizes.extend(row[from * @inks..to * @inks]) }
  Sheet { drops: @drops, width: to - from, height: @height, inks: @inks, sizes }
}

// Cuts the sheet into bands of this many rows.
pub fn Sheet.bands(self, rows: Size) -> List<Sheet> {
  require @height % rows == 0

  List.filled_by(@height / rows, band => @rows(band * rows, (band + 1) * rows))
}

// The volume of the drop that a pixel has of one ink, or 0.
pub fn Sheet.volume(self, x: Size, y: Size, ink: Size) -> Int {
  @drops.volume(@sizes[(y * @width + x) * @inks + ink])
}

// How much of each ink the average pixel has, in points.
pub fn Sheet.coverage(self) -> List<F64> {
  var laid = List.filled(@inks, 0)
  for at, size in @sizes { laid[at % @inks] += @drops.volume(size) }
  laid.map(volume => points(volume) / F64(@width * @height))
}

// The same, for all inks together.
pub fn Sheet.total(self) -> F64 { @coverage().sum() }

// Each ink's share of that total, in points.
pub fn Sheet.shares(self) -> List<F64> { shares_of(@coverage()) }

// The most points by which an ink's share is off from the one that it has in the color.
pub fn Sheet.hue_error(self, color: [u16]) -> F64 { widest_gap(@shares(), asked_shares(color)) }

pub fn asked_shares(color: [u16]) -> List<F64> { shares_of(color.map(amount => F64(amount))) }

fn shares_of(inks: [F64]) -> List<F64> { inks.map(ink => 100.0 * ink / inks.sum()) }

// The most that any ink differs between two measurements.
pub fn widest_gap(one: [F64], other: [F64]) -> F64 {
  List.filled_by(one.size, ink => (one[ink] - other[ink]).abs()).max() else 0.0
}

pub fn points(amount: Int) -> F64 { 100.0 * F64(amount) / F64(solid) }
