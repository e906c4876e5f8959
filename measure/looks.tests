// Prints pictures in four inks, and looks for lines, stripes and changes of color on the paper.
import random { Rng }
import ../dither { Dither }
import ../drops { DropSize, Drops, solid }
import ../heads { draw_volumes }
import ./colors { percent, usual_drops }

// Cyan, magenta, yellow and black. A printed pixel has its drops' volumes.
type Color = [u16; 4]
type Row = List<Color>

const white: Color = [0; 4]

fn levels(cyan: Int, magenta: Int, yellow: Int, black: Int) -> Color {
  [u16(257 * cyan), u16(257 * magenta), u16(257 * yellow), u16(257 * black)]
}

fn total(color: Color) -> Int { color.sum(amount => Int(amount)) }

// `picture` gives the color at a column and a row.
fn print(drops: Drops, width: Size, rows: Size, picture: fn(Int, Int) -> Color) -> List<Row> {
  var dither = Dither(drops, width, 4), paper = List<Row>()
  var amounts = List.filled(4 * width, u16(0)), sizes = List<DropSize>.filled(4 * width, 0)
  for y in 0..rows {
    for x in 0..width { amounts[4 * x..4 * x + 4].copy_from(picture(x, y)) }
    dither.plan_row(y, amounts, edit sizes)
    var row = List.filled(width, white)
    for at, size in sizes { row[at / 4][at % 4] = u16(drops.volume(size)) }
    paper.push(row)
  }

  paper
}

// The most ink on any of these rows, in points.
fn darkest(rows: [Row]) -> F64 {
  100.0 * F64(rows.map(row => row.sum(total)).max() else 0) / F64(solid * rows[0].size)
}

test "a shadow leaves no line in a pale tint below a red panel" {
  (red, rows, most) =
    each((levels(0, 255, 255, 0), 1_000, 10.0), (levels(0, 253, 250, 0), 16, 15.1))
  paper = print(Drops(usual_drops, percent(260)), 1_024, 64 + rows + 64, (_, y) => {
    if y < 64 {
      levels(255, 255, 255, 255)
    } else if y < 64 + rows {
      red
    } else {
      levels(0, 5, 5, 0)
    }
  })

  expect darkest(paper[64 + rows..]) <= most
}

// It leans toward amounts that are solid, faint, alike, or at or near a drop's volume.
fn draw_color(edit rng: Rng, volumes: [u16]) -> Color {
  var color = white
  (gray, is_gray) = (rng.below(solid), rng.below(4) == 0)
  for edit amount in color {
    drop = Int(volumes[rng.below(volumes.size)])
    near = min(solid, max(0, drop + rng.between(-999, 999)))
    any_amount = [0, solid, gray, drop, near, rng.below(999), rng.below(solid)][rng.below(7)]
    amount = u16(if is_gray { gray } else { any_amount })
  }

  color
}

// A limit of at least 100%, which whole drops may just meet or just miss, and a color that's near
// it.
fn draw_shadow(edit rng: Rng, volumes: [u16]) -> (Drops, Color) {
  loop {
    sum = List.filled_by(rng.between(2, 4), _ => Int(volumes[rng.below(volumes.size)])).sum()
    limit = max(solid, [rng.below(4 * solid), sum, sum - 1, sum + rng.below(9_000)][rng.below(4)])
    (drops, color) = (Drops(volumes, limit), draw_color(edit rng, volumes))
    if not drops.is_tint(color) { return (drops, color) }
  }
}

// Nothing can show of the shadow if no dot of the tint depends on it.
test "a pale tint has the same dots below any shadow as below white, with any color between" (
  seed: u32,
) {
  var rng = random.new(seed)
  (drops, shadow) = draw_shadow(edit rng, usual_drops)
  (between, rows) = (draw_color(edit rng, usual_drops), rng.below(20))
  var tint = white
  for edit amount in tint { amount = u16(rng.below(1 << rng.between(8, 13))) }

  papers = [shadow, white].map(top => {
    print(drops, 64, 16 + rows + 8, (_, y) => if y < 16 {
      top
    } else if y < 16 + rows {
      between
    } else {
      tint
    })
  })

  expect papers[0][16 + rows..] == papers[1][16 + rows..]
}

test "dark strokes darken no row of a pale tint that's 16 rows below them by 4 points" (seed: u32) {
  set_time_limit(120s)
  var rng = random.new(seed)
  (drops, shadow) = draw_shadow(edit rng, usual_drops)
  (between, stroke) = (draw_color(edit rng, usual_drops), 1 + rng.below(1 << rng.below(9)))
  papers = [shadow, white].map(ink => print(drops, 1_024, 40, (x, y) => {
    if y < 16 and x / stroke % 2 == 0 { ink } else if y < 32 { between } else { levels(0, 5, 5, 0) }
  }))

  expect darkest(papers[0][32..]) <= darkest(papers[1][32..]) + 4.0
}

// The 256 by 256 pixels of a color that has 32 of another above it and on both sides.
fn print_inside(drops: Drops, color: Color, surround: Color) -> List<Row> {
  paper = print(drops, 320, 288, (x, y) => if y >= 32 and 32 <= x < 288 { color } else { surround })
  paper[32..].map(row => copy row[32..288])
}

// An ink's share of all that's on these rows, in points.
fn share(rows: [Row], ink: Size) -> F64 {
  100.0 * F64(rows.sum(row => row.sum(pixel => Int(pixel[ink]))))
    / F64(rows.sum(row => row.sum(total)))
}

// The most points by which an ink's share is off.
fn hue_error(rows: [Row], color: Color) -> F64 {
  List.filled_by(4, ink => (share(rows, ink) - share([[color]], ink)).abs()).max() else 0.0
}

test "a flat color inside a shadow keeps its hue, from its first rows on" {
  (small, limit, color, surround) = each(
    (u16(32_768), percent(150), levels(1, 1, 1, 255), levels(128, 178, 128, 3)),
    (u16(34_000), 67_781, Color([33_831, 7, 313, 2]), Color([29_235, 34_000, 34_066, 33_944])),
  )

  patch = print_inside(Drops([small, solid], limit), color, surround)
  expect hue_error(patch, color) <= 2.0
  expect hue_error(patch[..4], color) <= 4.0
}

test "any dark color keeps its hue inside any shadow, and begins as it does on white" (seed: u32) {
  set_time_limit(120s)
  var rng = random.new(seed)
  volumes = draw_volumes(edit rng, 1 + rng.below(3))
  loop {
    (drops, color) = draw_shadow(edit rng, volumes)
    surround = draw_color(edit rng, volumes)
    if 2 * total(color) < solid or drops.is_tint(surround) { continue }

    (patch, alone) = (print_inside(drops, color, surround), print_inside(drops, color, white))
    expect hue_error(patch, color) <= 2.0
    for ink in 0..4 {
      expect (share(patch[..8], ink) - share(alone[..8], ink)).abs() <= 5.0
    }

    break
  }
}

// Searches found these. Most are too like their surrounds, or too pale, for an edge to help much.
test "the hardest surrounds that are known leave a color its hue" {
  (volumes, limit, color, surround) = each(
    ([4, solid], 65_659, Color([20_212, 5, 5, 4]), Color([19_201, 2, 4, 6])),
    ([28, solid], 65_590, Color([39, 16_173, 29, 28]), Color([27, 17_939, 15, 28])),
    ([1, solid], solid, Color([30_925, 1, 481, 508]), Color([22_139, 2, 110, 58_864])),
    ([49, solid], 65_580, Color([7_835, 635, 4_893, 2_074]), Color([49, 30_716, 49, 28])),
    (
      [3_998, solid],
      11_962,
      Color([213, 64_356, 1_513, 1_678]),
      Color([63_067, 29_002, 40_572, 59_726]),
    ),
  )

  drops = Drops(volumes.map(volume => u16(volume)), limit)
  expect hue_error(print_inside(drops, color, surround), color) <= 2.0
}

// Its pixels all differ, so it's mostly edges, but it mustn't lose the errors that cross them.
test "a grainy picture that's near the limit gets the ink that it asks for" {
  (volumes, limit, least) = each((usual_drops, 260, 35_000), ([solid], 100, 2_000))
  var rng = random.new(1)
  picture = List.filled_by(128, _ => List.filled_by(128, _ => {
    var pixel = white
    for edit amount in pixel { amount = u16(least + rng.below(4_000)) }
    pixel
  }))

  paper = print(Drops(volumes, percent(limit)), 128, 128, (x, y) => picture[y][x])
  (asked, got) = (picture.sum(row => row.sum(total)), paper.sum(row => row.sum(total)))
  expect 100 * (got - asked).abs() <= 3 * asked
}

// A line on white that's one pixel by 2,000, and 10 pixels from the edge.
fn print_hairline(drops: Drops, color: Color, is_across: Bool) -> List<Row> {
  (width, rows) = if is_across { (2_000, 32) } else { (32, 2_000) }
  print(drops, width, rows, (x, y) => if (if is_across { y } else { x }) == 10 {
    color
  } else {
    white
  })
}

test "a dark hairline along the paper keeps its black" {
  (limit, color, least) =
    each((150, levels(255, 77, 0, 153), 15.8), (190, levels(255, 0, 0, 122), 16.2))
  expect share(print_hairline(Drops([solid], percent(limit)), color, false), 3) >= least
}

test "any dark hairline gives each strong ink at least half of its share" (seed: u32) {
  set_time_limit(120s)
  var rng = random.new(seed)
  volumes = each(usual_drops, [solid])
  loop {
    // The limit is near one color, and so may be far from another.
    (drops, shadow) = draw_shadow(edit rng, volumes)
    color = if rng.below(4) == 0 { draw_color(edit rng, volumes) } else { shadow }
    if total(color) < solid { continue }

    paper = print_hairline(drops, color, rng.below(2) == 0)
    for ink in 0..4 {
      asked = share([[color]], ink)
      expect asked < 25.0 or share(paper, ink) >= asked / 2.0
    }

    break
  }
}

// The most pixels side by side that lack the large drop of some ink that's solid in the color.
fn longest_scratch(drops: Drops, color: Color, rows: Size) -> Int {
  var longest = 0
  for row in print(drops, 1_024, rows, (_, _) => color) {
    var run = 0
    for pixel in row {
      is_lighter = any ink in 0..4 { color[ink] == solid and pixel[ink] < solid }
      run = if is_lighter { run + 1 } else { 0 }
      longest = max(longest, run)
    }
  }

  longest
}

test "a solid color with traces of other inks has no scratches" {
  (limit, color) =
    each((120, levels(0, 1, 1, 255)), (220, levels(255, 255, 1, 1)), (115, levels(255, 3, 2, 1)))
  expect longest_scratch(Drops(usual_drops, percent(limit)), color, 1_024) <= 32
}

// The ticket allows 32. But a slanting scratch has short runs too, so this asks for much less.
test "any solid color with traces of other inks has its lighter pixels scattered" (seed: u32) {
  set_time_limit(120s)
  var rng = random.new(seed), color = white
  for edit amount in color {
    amount = u16([solid, 0, 257 * rng.between(1, 3), rng.below(3 * 257)][rng.below(4)])
  }

  color[rng.below(4)] = solid
  limit =
    solid * color.count(amount => amount == solid) + rng.below([1, 16_000, 48_000][rng.below(3)])
  expect longest_scratch(Drops(usual_drops, limit), color, 128) <= 6
}

// The mean red, green or blue of these rows, out of 255, as hosts/c/demo.c draws the paper.
fn light(rows: [Row], ink: Size) -> F64 {
  bare = rows.sum(row => row.sum(pixel => (solid - Int(pixel[ink])) * (solid - Int(pixel[3]))))
  255.0 * F64(bare) / F64(solid * solid * rows.size * rows[0].size)
}

// The most that two bands of 8 rows differ in red, green or blue, from the 17th row on.
fn unevenness(drops: Drops, color: Color, rows: Size) -> F64 {
  paper = print(drops, 1_024, rows, (_, _) => color)
  var most = 0.0
  for ink in 0..3 {
    bands = paper[16..].chunks(8).map(band => light(band, ink))
    most = max(most, (bands.max() else 0.0) - (bands.min() else 0.0))
  }

  most
}

test "a four-color black or gray has no stripes" {
  set_time_limit(120s)
  black = levels(255, 255, 255, 255)
  (limit, color) = each(
    (120, black),
    (200, black),
    (225, black),
    (230, black),
    (250, black),
    (200, levels(160, 160, 160, 160)),
    (200, levels(236, 234, 236, 238)),
  )

  expect unevenness(Drops(usual_drops, percent(limit)), color, 1_024) <= 16.0
}

test "any flat color prints evenly" (seed: u32) {
  set_time_limit(120s)
  var rng = random.new(seed)
  (drops, shadow) = draw_shadow(edit rng, usual_drops)
  color = if rng.below(8) == 0 { draw_color(edit rng, usual_drops) } else { shadow }
  expect unevenness(drops, color, 96) <= 16.0
}

// Searches found these. They're the least even, or had stripes with some other kind of noise.
test "the colors that are known to be hardest print evenly" {
  (limit, color) = each(
    (solid, Color([61_541, 61_508, solid, solid])),
    (solid, Color([41_619, 41_284, 41_029, 40_801])),
    (83_186, Color([20_741, 20_752, 20_753, 20_733])),
    (82_194, Color([28_711, 28_711, 28_711, 28_711])),
    (2 * solid, Color([47_112, 47_063, 47_016, 47_752])),
    (153_534, Color([48_999, 48_194, 49_154, 48_194])),
  )

  expect unevenness(Drops(usual_drops, limit), color, 272) <= 16.0
}
