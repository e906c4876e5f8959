// Looks for faults on the paper: lines in a tint beside a shadow, grain and hairlines that lose
// their ink, and scratches and stripes in a flat color.
import random
import ../drops { Drops, solid }
import ./colors {
  draw_color, draw_shadow, from_amounts, from_levels, from_percents, percent, total, usual_drops,
}
import ./sheet { Sheet, asked_shares, points, print, print_flat }

// The inks here are cyan, magenta, yellow and black.
const white: List<u16> = [0, 0, 0, 0]
const black = from_levels([255, 255, 255, 255])
const pale_red = from_levels([0, 5, 5, 0])

// The most ink on any row from this one on, in points.
fn darkest_row(sheet: Sheet, from: Size) -> F64 {
  sheet.rows(from, sheet.height).bands(1).map(row => row.total()).max() else 0.0
}

test "a shadow leaves no line in a pale tint below a red panel" {
  (red, rows, most) =
    each((from_levels([0, 255, 255, 0]), 1_000, 10.0), (from_levels([0, 253, 250, 0]), 16, 15.1))
  paper = print(Drops(usual_drops, percent(260)), 1_024, 64 + rows + 64, (_, y) => {
    if y < 64 { black } else if y < 64 + rows { red } else { pale_red }
  })

  expect darkest_row(paper, 64 + rows) <= most
}

// Nothing can show of the shadow if no dot of the tint depends on it.
test "a pale tint has the same dots below any shadow as below white, with any color between" (
  seed: u32,
) {
  var rng = random.new(seed)
  (drops, shadow) = draw_shadow(edit rng, usual_drops)
  (between, rows) = (draw_color(edit rng, usual_drops, 4), rng.below(20))
  var tint = white
  for edit amount in tint { amount = u16(rng.below(1 << rng.between(8, 13))) }

  tints = [shadow, white].map(top => {
    paper = print(drops, 64, 16 + rows + 8, (_, y) => {
      if y < 16 { top } else if y < 16 + rows { between } else { tint }
    })

    paper.rows(16 + rows, paper.height)
  })

  expect tints[0].sizes == tints[1].sizes
}

test "dark strokes darken no row of a pale tint that's 16 rows below them by 4 points" (seed: u32) {
  set_time_limit(120s)
  var rng = random.new(seed)
  (drops, shadow) = draw_shadow(edit rng, usual_drops)
  (between, stroke) = (draw_color(edit rng, usual_drops, 4), 1 + rng.below(1 << rng.below(9)))
  papers = [shadow, white].map(ink => print(drops, 1_024, 40, (x, y) => {
    if y < 16 and x / stroke % 2 == 0 { ink } else if y < 32 { between } else { pale_red }
  }))

  expect darkest_row(papers[0], 32) <= darkest_row(papers[1], 32) + 4.0
}

test "a shadow doesn't darken the pale rows after it" {
  tint = from_percents([10; 4])
  paper = print(Drops(usual_drops, percent(300)), 256, 144, (_, y) => {
    if y < 128 { black } else { tint }
  })

  expect paper.rows(128, 144).sizes.all(size => size <= 1)
  expect 38.0 <= paper.rows(132, 140).total() <= 42.0
}

test "a shadow leaves no dark line or white gap in a pale tint below it" {
  shadow: List<u16> = each(black, [51_053, 16_000, 39_435, 47_619])
  tint = from_percents([0, 0, 0, 2])
  paper = print(Drops(usual_drops, percent(260)), 256, 96, (_, y) => {
    if y < 64 { shadow } else { tint }
  })

  for band in paper.rows(64, 96).bands(4) { expect 1.0 <= band.total() <= 3.0 }
}

test "a pale tint between dark strokes is as pale as was asked" {
  tint = from_percents([1; 4])
  paper = print(Drops(usual_drops, percent(260)), 256, 64, (x, _) => {
    if x % 4 < 2 { black } else { tint }
  })

  gaps = List.filled_by(64, gap => paper.columns(4 * gap + 2, 4 * gap + 4).total())
  expect 3.0 <= gaps.sum() / 64.0 <= 5.0
}

// Its pixels all differ, so it's mostly edges, but it mustn't lose the errors that cross them.
test "a grainy picture that's near the limit gets the ink that it asks for" {
  (volumes, limit, least) = each((usual_drops, 260, 35_000), ([solid], 100, 2_000))
  var rng = random.new(1)
  picture = List.filled_by(128, _ => List.filled_by(128, _ => {
    var pixel = white
    for edit amount in pixel { amount = u16(least + rng.below(4_000)) }
    pixel
  }))

  paper = print(Drops(volumes, percent(limit)), 128, 128, (x, y) => picture[y][x])
  asked = points(picture.sum(row => row.sum(pixel => total(pixel)))) / F64(128 * 128)
  expect (paper.total() - asked).abs() <= 0.03 * asked
}

// The white beside a hairline takes most of the error that would hold back its next drop. At most
// 7/16 of the error stays on the line, so it can be up to 16/9 as dark as was asked.
test "a pale hairline still prints" {
  drops = Drops([solid], solid)
  (width, rows) = each((1, 2_000), (2_000, 1))
  expect points(3_000) <= print_flat(drops, [3_000], width, rows).total() <= points(3_000 * 16 / 9)
}

// A line on white that's one pixel by 2,000, and 10 pixels from the edge.
fn print_hairline(drops: Drops, color: [u16], is_across: Bool) -> Sheet {
  (width, rows) = if is_across { (2_000, 32) } else { (32, 2_000) }
  print(drops, width, rows, (x, y) => {
    if (is_across and y == 10) or (not is_across and x == 10) { color } else { white }
  })
}

test "a dark hairline along the paper keeps its black" {
  (limit, color, least) =
    each((150, from_levels([255, 77, 0, 153]), 15.8), (190, from_levels([255, 0, 0, 122]), 16.2))
  expect print_hairline(Drops([solid], percent(limit)), color, false).shares()[3] >= least
}

test "any dark hairline gives each strong ink at least half of its share" (seed: u32) {
  set_time_limit(120s)
  var rng = random.new(seed)
  volumes = each(usual_drops, [solid])
  loop {
    // The limit is near one color, and so may be far from another.
    (drops, shadow) = draw_shadow(edit rng, volumes)
    color = if rng.below(4) == 0 { draw_color(edit rng, volumes, 4) } else { shadow }
    if total(color) < solid { continue }

    got = print_hairline(drops, color, rng.below(2) == 0).shares()
    for ink, asked in asked_shares(color) { expect asked < 25.0 or got[ink] >= asked / 2.0 }
    break
  }
}

// The most pixels side by side that lack the large drop of some ink that's solid in the color.
fn longest_scratch(drops: Drops, color: [u16], rows: Size) -> Int {
  paper = print_flat(drops, color, 1_024, rows)
  var longest = 0
  for y in 0..paper.height {
    var run = 0
    for x in 0..paper.width {
      is_lighter = any ink in 0..4 { color[ink] == solid and paper.volume(x, y, ink) < solid }
      run = if is_lighter { run + 1 } else { 0 }
      longest = max(longest, run)
    }
  }

  longest
}

test "a solid color with traces of other inks has no scratches" {
  (limit, color) = each(
    (120, from_levels([0, 1, 1, 255])),
    (220, from_levels([255, 255, 1, 1])),
    (115, from_levels([255, 3, 2, 1])),
  )
  expect longest_scratch(Drops(usual_drops, percent(limit)), color, 1_024) <= 32
}

// NOTES.md allows runs of 32. But a slanting scratch has short runs too, so this asks for much
// less.
test "any solid color with traces of other inks has its lighter pixels scattered" (seed: u32) {
  set_time_limit(120s)
  var rng = random.new(seed), color = white
  for edit amount in color {
    amount = u16([solid, 0, 257 * rng.between(1, 3), rng.below(3 * 257)][rng.below(4)])
  }

  color[rng.below(4)] = solid
  limit =
    solid * color.count(amount => amount == solid) + rng.below([1, 16_000, 48_000][rng.below(3)])
  expect longest_scratch(Drops(usual_drops, limit), color, 128) <= 6
}

// The mean red, green or blue, out of 255, as hosts/c/demo.c draws the paper.
fn light(band: Sheet, ink: Size) -> F64 {
  var bare = 0
  for y in 0..band.height {
    for x in 0..band.width {
      bare += (solid - band.volume(x, y, ink)) * (solid - band.volume(x, y, 3))
    }
  }

  255.0 * F64(bare) / F64(solid * solid * band.width * band.height)
}

// The most that two bands of 8 rows differ in red, green or blue, from the 17th row on.
fn unevenness(drops: Drops, color: [u16], rows: Size) -> F64 {
  bands = print_flat(drops, color, 1_024, rows).rows(16, rows).bands(8)
  var most = 0.0
  for ink in 0..3 {
    lights = bands.map(band => light(band, ink))
    most = max(most, (lights.max() else 0.0) - (lights.min() else 0.0))
  }

  most
}

test "a four-color black or gray has no stripes" {
  set_time_limit(120s)
  (limit, color) = each(
    (120, black),
    (200, black),
    (225, black),
    (230, black),
    (250, black),
    (200, from_levels([160, 160, 160, 160])),
    (200, from_levels([236, 234, 236, 238])),
  )

  expect unevenness(Drops(usual_drops, percent(limit)), color, 1_024) <= 16.0
}

test "any flat color prints evenly" (seed: u32) {
  set_time_limit(120s)
  var rng = random.new(seed)
  (drops, shadow) = draw_shadow(edit rng, usual_drops)
  color = if rng.below(8) == 0 { draw_color(edit rng, usual_drops, 4) } else { shadow }
  expect unevenness(drops, color, 96) <= 16.0
}

// Searches found these. They're the least even, or had stripes with some other kind of noise.
test "the colors that are known to be hardest print evenly" {
  (limit, color) = each(
    (solid, [61_541, 61_508, solid, solid]),
    (solid, [41_619, 41_284, 41_029, 40_801]),
    (83_186, [20_741, 20_752, 20_753, 20_733]),
    (82_194, [28_711, 28_711, 28_711, 28_711]),
    (2 * solid, [47_112, 47_063, 47_016, 47_752]),
    (153_534, [48_999, 48_194, 49_154, 48_194]),
  )

  expect unevenness(Drops(usual_drops, limit), from_amounts(color), 272) <= 16.0
}
