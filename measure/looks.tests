// Prints pictures in four inks, and looks for lines, stripes and changes of color on the paper.
import random { Rng }
import ../drops { Drops, solid }
import ../heads { draw_volumes }
import ./colors { draw_color, from_amounts, from_levels, percent, total, usual_drops }
import ./sheet { Sheet, asked_shares, points, print, print_flat, print_inside, widest_gap }

// Cyan, magenta, yellow and black.
type Color = List<u16>

const white: Color = [0, 0, 0, 0]
const black = from_levels([255, 255, 255, 255])
const pale_red = from_levels([0, 5, 5, 0])

// The most ink on any row from this one on, in points.
fn darkest_row(sheet: Sheet, from: Size) -> F64 {
  sheet.rows(from, sheet.height).bands(1).map(row => row.total()).max() else 0.0
}

test "a shadow leaves no line in a pale tint below a red panel" {
  (red, rows, most) =
    each((from_levels([0, 255, 255, 0]), 1_000, 10.0), (from_levels([0, 253, 250, 0]), 16, 15.1))
  paper = print(Drops(usual_drops, percent(260)), 1_024, 64 + rows + 64, (_, y) => {
    if y < 64 { black } else if y < 64 + rows { red } else { pale_red }
  })

  expect darkest_row(paper, 64 + rows) <= most
}

fn is_shadow(drops: Drops, color: Color) -> Bool {
  not drops.is_tint([color[0], color[1], color[2], color[3]])
}

// A limit of at least 100%, which whole drops may just meet or just miss, and a color that's near
// it.
fn draw_shadow(edit rng: Rng, volumes: [u16]) -> (Drops, Color) {
  loop {
    sum = List.filled_by(rng.between(2, 4), _ => Int(volumes[rng.below(volumes.size)])).sum()
    limit = max(solid, [rng.below(4 * solid), sum, sum - 1, sum + rng.below(9_000)][rng.below(4)])
    (drops, color) = (Drops(volumes, limit), draw_color(edit rng, volumes, 4))
    if is_shadow(drops, color) { return (drops, color) }
  }
}

// Nothing can show of the shadow if no dot of the tint depends on it.
test "a pale tint has the same dots below any shadow as below white, with any color between" (
  seed: u32,
) {
  var rng = random.new(seed)
  (drops, shadow) = draw_shadow(edit rng, usual_drops)
  (between, rows) = (draw_color(edit rng, usual_drops, 4), rng.below(20))
  var tint = white
  for edit amount in tint { amount = u16(rng.below(1 << rng.between(8, 13))) }

  tints = [shadow, white].map(top => {
    paper = print(drops, 64, 16 + rows + 8, (_, y) => {
      if y < 16 { top } else if y < 16 + rows { between } else { tint }
    })

    paper.rows(16 + rows, paper.height)
  })

  expect tints[0].sizes == tints[1].sizes
}

test "dark strokes darken no row of a pale tint that's 16 rows below them by 4 points" (seed: u32) {
  set_time_limit(120s)
  var rng = random.new(seed)
  (drops, shadow) = draw_shadow(edit rng, usual_drops)
  (between, stroke) = (draw_color(edit rng, usual_drops, 4), 1 + rng.below(1 << rng.below(9)))
  papers = [shadow, white].map(ink => print(drops, 1_024, 40, (x, y) => {
    if y < 16 and x / stroke % 2 == 0 { ink } else if y < 32 { between } else { pale_red }
  }))

  expect darkest_row(papers[0], 32) <= darkest_row(papers[1], 32) + 4.0
}

test "a flat color inside a shadow keeps its hue, from its first rows on" {
  (small, limit, color, surround) = each(
    (u16(32_768), percent(150), from_levels([1, 1, 1, 255]), from_levels([128, 178, 128, 3])),
    (
      u16(34_000),
      67_781,
      from_amounts([33_831, 7, 313, 2]),
      from_amounts([29_235, 34_000, 34_066, 33_944]),
    ),
  )

  patch = print_inside(Drops([small, solid], limit), color, surround)
  expect patch.hue_error(color) <= 2.0
  expect patch.rows(0, 4).hue_error(color) <= 4.0
}

test "any dark color keeps its hue inside any shadow, and begins as it does on white" (seed: u32) {
  set_time_limit(120s)
  var rng = random.new(seed)
  volumes = draw_volumes(edit rng, 1 + rng.below(3))
  loop {
    (drops, color) = draw_shadow(edit rng, volumes)
    surround = draw_color(edit rng, volumes, 4)
    if 2 * total(color) < solid or not is_shadow(drops, surround) { continue }

    (patch, alone) = (print_inside(drops, color, surround), print_inside(drops, color, white))
    expect patch.hue_error(color) <= 2.0
    expect widest_gap(patch.rows(0, 8).shares(), alone.rows(0, 8).shares()) <= 5.0
    break
  }
}

// Searches found these. Most are too like their surrounds, or too pale, for an edge to help much.
test "the hardest surrounds that are known leave a color its hue" {
  (volumes, limit, color, surround) = each(
    ([4, solid], 65_659, [20_212, 5, 5, 4], [19_201, 2, 4, 6]),
    ([28, solid], 65_590, [39, 16_173, 29, 28], [27, 17_939, 15, 28]),
    ([1, solid], solid, [30_925, 1, 481, 508], [22_139, 2, 110, 58_864]),
    ([49, solid], 65_580, [7_835, 635, 4_893, 2_074], [49, 30_716, 49, 28]),
    ([3_998, solid], 11_962, [213, 64_356, 1_513, 1_678], [63_067, 29_002, 40_572, 59_726]),
  )

  drops = Drops(from_amounts(volumes), limit)
  patch = print_inside(drops, from_amounts(color), from_amounts(surround))
  expect patch.hue_error(from_amounts(color)) <= 2.0
}

// Its pixels all differ, so it's mostly edges, but it mustn't lose the errors that cross them.
test "a grainy picture that's near the limit gets the ink that it asks for" {
  (volumes, limit, least) = each((usual_drops, 260, 35_000), ([solid], 100, 2_000))
  var rng = random.new(1)
  picture = List.filled_by(128, _ => List.filled_by(128, _ => {
    var pixel = white
    for edit amount in pixel { amount = u16(least + rng.below(4_000)) }
    pixel
  }))

  paper = print(Drops(volumes, percent(limit)), 128, 128, (x, y) => picture[y][x])
  asked = points(picture.sum(row => row.sum(pixel => total(pixel)))) / F64(128 * 128)
  expect (paper.total() - asked).abs() <= 0.03 * asked
}

// A line on white that's one pixel by 2,000, and 10 pixels from the edge.
fn print_hairline(drops: Drops, color: Color, is_across: Bool) -> Sheet {
  (width, rows) = if is_across { (2_000, 32) } else { (32, 2_000) }
  print(drops, width, rows, (x, y) => {
    if (is_across and y == 10) or (not is_across and x == 10) { color } else { white }
  })
}

test "a dark hairline along the paper keeps its black" {
  (limit, color, least) =
    each((150, from_levels([255, 77, 0, 153]), 15.8), (190, from_levels([255, 0, 0, 122]), 16.2))
  expect print_hairline(Drops([solid], percent(limit)), color, false).shares()[3] >= least
}

test "any dark hairline gives each strong ink at least half of its share" (seed: u32) {
  set_time_limit(120s)
  var rng = random.new(seed)
  volumes = each(usual_drops, [solid])
  loop {
    // The limit is near one color, and so may be far from another.
    (drops, shadow) = draw_shadow(edit rng, volumes)
    color = if rng.below(4) == 0 { draw_color(edit rng, volumes, 4) } else { shadow }
    if total(color) < solid { continue }

    got = print_hairline(drops, color, rng.below(2) == 0).shares()
    for ink, asked in asked_shares(color) { expect asked < 25.0 or got[ink] >= asked / 2.0 }
    break
  }
}

// The most pixels side by side that lack the large drop of some ink that's solid in the color.
fn longest_scratch(drops: Drops, color: Color, rows: Size) -> Int {
  paper = print_flat(drops, color, 1_024, rows)
  var longest = 0
  for y in 0..paper.height {
    var run = 0
    for x in 0..paper.width {
      is_lighter = any ink in 0..4 { color[ink] == solid and paper.volume(x, y, ink) < solid }
      run = if is_lighter { run + 1 } else { 0 }
      longest = max(longest, run)
    }
  }

  longest
}

test "a solid color with traces of other inks has no scratches" {
  (limit, color) = each(
    (120, from_levels([0, 1, 1, 255])),
    (220, from_levels([255, 255, 1, 1])),
    (115, from_levels([255, 3, 2, 1])),
  )
  expect longest_scratch(Drops(usual_drops, percent(limit)), color, 1_024) <= 32
}

// The ticket allows 32. But a slanting scratch has short runs too, so this asks for much less.
test "any solid color with traces of other inks has its lighter pixels scattered" (seed: u32) {
  set_time_limit(120s)
  var rng = random.new(seed), color = white
  for edit amount in color {
    amount = u16([solid, 0, 257 * rng.between(1, 3), rng.below(3 * 257)][rng.below(4)])
  }

  color[rng.below(4)] = solid
  limit =
    solid * color.count(amount => amount == solid) + rng.below([1, 16_000, 48_000][rng.below(3)])
  expect longest_scratch(Drops(usual_drops, limit), color, 128) <= 6
}

// The mean red, green or blue, out of 255, as hosts/c/demo.c draws the paper.
fn light(band: Sheet, ink: Size) -> F64 {
  var bare = 0
  for y in 0..band.height {
    for x in 0..band.width {
      bare += (solid - band.volume(x, y, ink)) * (solid - band.volume(x, y, 3))
    }
  }

  255.0 * F64(bare) / F64(solid * solid * band.width * band.height)
}

// The most that two bands of 8 rows differ in red, green or blue, from the 17th row on.
fn unevenness(drops: Drops, color: Color, rows: Size) -> F64 {
  bands = print_flat(drops, color, 1_024, rows).rows(16, rows).bands(8)
  var most = 0.0
  for ink in 0..3 {
    lights = bands.map(band => light(band, ink))
    most = max(most, (lights.max() else 0.0) - (lights.min() else 0.0))
  }

  most
}

test "a four-color black or gray has no stripes" {
  set_time_limit(120s)
  (limit, color) = each(
    (120, black),
    (200, black),
    (225, black),
    (230, black),
    (250, black),
    (200, from_levels([160, 160, 160, 160])),
    (200, from_levels([236, 234, 236, 238])),
  )

  expect unevenness(Drops(usual_drops, percent(limit)), color, 1_024) <= 16.0
}

test "any flat color prints evenly" (seed: u32) {
  set_time_limit(120s)
  var rng = random.new(seed)
  (drops, shadow) = draw_shadow(edit rng, usual_drops)
  color = if rng.below(8) == 0 { draw_color(edit rng, usual_drops, 4) } else { shadow }
  expect unevenness(drops, color, 96) <= 16.0
}

// Searches found these. They're the least even, or had stripes with some other kind of noise.
test "the colors that are known to be hardest print evenly" {
  (limit, color) = each(
    (solid, [61_541, 61_508, solid, solid]),
    (solid, [41_619, 41_284, 41_029, 40_801]),
    (83_186, [20_741, 20_752, 20_753, 20_733]),
    (82_194, [28_711, 28_711, 28_711, 28_711]),
    (2 * solid, [47_112, 47_063, 47_016, 47_752]),
    (153_534, [48_999, 48_194, 49_154, 48_194]),
  )

  expect unevenness(Drops(usual_drops, limit), from_amounts(color), 272) <= 16.0
}
