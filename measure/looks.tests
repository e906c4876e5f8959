// Prints pictures in four inks, and looks for lines, stripes and changes of color on the paper.
import ../dither { Dither }
import ../drops { DropSize, Drops, solid }

const usual_drops: List<u16> = [16_000, 36_000, solid]

// Cyan, magenta, yellow and black. A printed pixel has its drops' volumes.
type Color = [u16; 4]
type Row = List<Color>

const white: Color = [0; 4]

fn levels(cyan: Int, magenta: Int, yellow: Int, black: Int) -> Color {
  [u16(257 * cyan), u16(257 * magenta), u16(257 * yellow), u16(257 * black)]
}

fn percent(share: Int) -> Int { solid * share / 100 }

fn total(color: Color) -> Int { color.sum(amount => Int(amount)) }

// `picture` gives the color at a column and a row.
fn print(drops: Drops, width: Size, rows: Size, picture: fn(Int, Int) -> Color) -> List<Row> {
  var dither = Dither(drops, width, 4), paper = List<Row>()
  var amounts = List.filled(4 * width, u16(0)), sizes = List<DropSize>.filled(4 * width, 0)
  for y in 0..rows {
    for x in 0..width { amounts[4 * x..4 * x + 4].copy_from(picture(x, y)) }
    dither.plan_row(y, amounts, edit sizes)
    var row = List.filled(width, white)
    for at, size in sizes { row[at / 4][at % 4] = u16(drops.volume(size)) }
    paper.push(row)
  }

  paper
}

// The most ink on any of these rows, in points.
fn darkest(rows: [Row]) -> F64 {
  100.0 * F64(rows.map(row => row.sum(total)).max() else 0) / F64(solid * rows[0].size)
}

test "a shadow leaves no line in a pale tint below a red panel" {
  (red, rows, most) =
    each((levels(0, 255, 255, 0), 1_000, 10.0), (levels(0, 253, 250, 0), 16, 15.1))
  paper = print(Drops(usual_drops, percent(260)), 1_024, 64 + rows + 64, (_, y) => {
    if y < 64 {
      levels(255, 255, 255, 255)
    } else if y < 64 + rows {
      red
    } else {
      levels(0, 5, 5, 0)
    }
  })

  expect darkest(paper[64 + rows..]) <= most
}
