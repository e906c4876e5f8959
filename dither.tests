import random
import ./drops { fineness, solid }
import ./heads { draw_volumes }
import ./measure/colors { from_levels, from_percents, percent, usual_drops }
import ./plain

// The mean amount of each ink that's laid on an area of one color.
fn laid(drops: Drops, color: [u16], width: Size = 64, rows: Size = 64) -> List<Int> {
  var dither = Dither(drops, width, color.size)
  amounts = List.filled_by(width * color.size, at => color[at % color.size])
  var sizes = List<DropSize>.filled(amounts.size, 0), totals = List.filled(color.size, 0)
  for y in 0..rows {
    dither.plan_row(y, amounts, edit sizes)
    for at, size in sizes { totals[at % color.size] += drops.volume(size) }
  }

  totals.map(total => total / (width * rows))
}

test "a tint is as dark as was asked, to a quarter of a percent of solid" {
  drops = Drops(usual_drops[each(0..3)..], 4 * solid)
  color: [u16; 4] = each([257, 1_000, 8_000, 20_000], [32_768, 50_000, 65_000, solid])
  for ink, amount in laid(drops, color) { expect (amount - color[ink]).abs() <= solid / 400 }
}

// The white beside a hairline takes most of the error that would hold back its next drop. At most
// 7/16 of the error stays on the line, so it can be up to 16/9 as dark as was asked.
test "a pale hairline still prints" {
  drops = Drops([solid], solid)
  (width, rows) = each((1, 2_000), (2_000, 1))
  expect 3_000 <= laid(drops, [3_000], width, rows)[0] <= 3_000 * 16 / 9
}

test "a color that the limit lightens keeps its hue, and uses most of the room" {
  limit = each(solid * 3 / 2, solid * 5 / 2)
  volumes = usual_drops[each(0, 2)..]
  color: [u16; 4] = each([solid, 32_768, 0, 0], [52_000, 52_000, 52_000, 6_500], [solid; 4])
  amounts = laid(Drops(volumes, limit), color)
  (asked, got) = (color.sum(amount => Int(amount)), amounts.sum())
  for ink, amount in amounts {
    expect (100 * amount - 100 * got * color[ink] / asked).abs() <= got
  }

  reachable = min(asked, most_that_fits(volumes, color.count(amount => amount > 0), limit))
  expect reachable * 85 / 100 <= got <= limit
}

// The most ink that whole drops of this many inks can add up to, within the limit.
fn most_that_fits(volumes: [u16], inks: Int, limit: Int) -> Int {
  if inks == 0 { return 0 }
  fitting = volumes.filter(volume => volume <= limit)
  fitting.map(volume => volume + most_that_fits(volumes, inks - 1, limit - volume)).max() else 0
}

// The sizes for rows of one color each, 256 pixels wide.
fn stripes(drops: Drops, colors: [List<u16>]) -> List<List<DropSize>> {
  inks = colors[0].size
  var dither = Dither(drops, 256, inks), rows = List<List<DropSize>>()
  for y, color in colors {
    var sizes = List<DropSize>.filled(256 * inks, 0)
    dither.plan_row(y, List.filled_by(sizes.size, at => color[at % inks]), edit sizes)
    rows.push(sizes)
  }

  rows
}

test "a shadow gets the ink that it asks for, as far as whole drops allow" {
  // The answers are in tenths of a percent.
  (limit, asked, right, largest) = each(
    (300, [70, 70, 70, 80], [700, 700, 700, 800], 3),
    (300, [75, 68, 67, 90], [750, 680, 670, 900], 3),
    (250, [60, 60, 60, 60], [600, 600, 600, 600], 3),
    (300, [100, 100, 100, 100], [750, 750, 750, 750], 3),
    (150, [100, 100, 0, 0], [622, 622, 0, 0], 3),
    (200, [50, 50, 50, 50], [473, 473, 473, 473], 2),
  )

  drops = Drops(usual_drops, percent(limit))
  var totals = [0; 4]
  for row in stripes(drops, List.filled(256, from_percents(asked))) {
    for at, size in row { totals[at % 4] += drops.volume(size) }
    expect row.all(size => size <= largest)
  }

  for ink, total in totals {
    expect (total * 1_000 / (256 * 256 * solid) - right[ink]).abs() < 15
    expect asked[ink] > 0 or total == 0
  }
}

test "shadows that ask for more ink come out darker" {
  drops = Drops(usual_drops, percent(300))
  totals = [66, 70, 74].map(share => laid(drops, from_percents([share; 4]), 256, 256).sum())
  expect totals[0] + percent(10) <= totals[1] and totals[1] + percent(10) <= totals[2]
}

test "a shadow doesn't darken the pale rows after it" {
  drops = Drops(usual_drops, percent(300))
  rows =
    stripes(drops, List.filled_by(144, y => from_percents([if y < 128 { 100 } else { 10 }; 4])))
  expect rows[128..].all(row => row.all(size => size <= 1))

  mean = rows[132..140].sum(row => row.sum(size => drops.volume(size))) / (8 * 256)
  expect percent(38) <= mean <= percent(42)
}

test "a shadow leaves no dark line or white gap in a pale tint below it" {
  shadow: List<u16> = each([solid, solid, solid, solid], [51_053, 16_000, 39_435, 47_619])
  tint = from_percents([0, 0, 0, 2])
  drops = Drops(usual_drops, percent(260))
  rows = stripes(drops, List.filled(64, shadow) + List.filled(32, tint))
  for four in rows[64..].chunks(4) {
    mean = four.sum(row => row.sum(size => drops.volume(size))) / (4 * 256)
    expect percent(1) <= mean <= percent(3)
  }
}

test "a pale tint between dark strokes is as pale as was asked" {
  drops = Drops(usual_drops, percent(260))
  amounts =
    List.filled_by(256 * 4, at => if at / 8 % 2 == 0 { u16(solid) } else { u16(percent(1)) })
  var dither = Dither(drops, 256, 4), sizes = List<DropSize>.filled(amounts.size, 0), on_tint = 0
  for y in 0..64 {
    dither.plan_row(y, amounts, edit sizes)
    for at, size in sizes {
      if amounts[at] < solid { on_tint += drops.volume(size) }
    }
  }

  expect percent(3) <= on_tint / (64 * 128) <= percent(5)
}

test "dark colors that are a level apart print nearly alike, and keep their depth" {
  // The least totals are in tenths of a percent.
  (limit, first, second, least) = each(
    (260, [255, 140, 140, 140], [255, 141, 141, 141], 2_185),
    (300, [140, 255, 255, 140], [141, 255, 255, 141], 2_577),
    (240, [255, 62, 62, 194], [255, 63, 63, 194], 1_966),
    (200, [241, 140, 0, 140], [241, 141, 0, 141], 1_642),
  )

  drops = Drops(usual_drops, percent(limit))
  (one, other) =
    (laid(drops, from_levels(first), 256, 256), laid(drops, from_levels(second), 256, 256))
  expect 1_000 * min(one.sum(), other.sum()) >= least * solid
  expect (one.sum() - other.sum()).abs() <= percent(4)
  for ink in 0..4 { expect (one[ink] - other[ink]).abs() <= percent(3) }
}

test "a dark gradient has no hard edge, along the paper or across it" {
  (limit, first, step, most_for_an_ink) = each(
    (260, 100, 1, 3),
    (260, 200, -1, 3),
    (170, 40, 1, 3),
    // Here the darker bands spill ink just where the ramp is steepest.
    (170, 140, -1, 4),
  )

  is_across = each(false, true)
  (width, rows) = if is_across { (101 * 16, 256) } else { (256, 101 * 16) }
  drops = Drops(usual_drops, percent(limit))
  colors = List.filled_by(101, band => from_levels([255] + List.filled(3, first + step * band)))
  var dither = Dither(drops, width, 4)
  var sizes = List<DropSize>.filled(width * 4, 0), totals = List.filled(101, [0; 4])
  for y in 0..rows {
    bands = List.filled_by(width, x => if is_across { x / 16 } else { y / 16 })
    dither.plan_row(y, List.filled_by(sizes.size, at => colors[bands[at / 4]][at % 4]), edit sizes)
    for at, size in sizes { totals[bands[at / 4]][at % 4] += drops.volume(size) }
  }

  // A shadow takes a few pixels to reach its depth, so one at the paper's edge has a paler band.
  for band in (if step == 1 { 1 } else { 2 })..101 {
    changes = List.filled_by(4, ink => (totals[band][ink] - totals[band - 1][ink]) / (16 * 256))
    expect changes.sum().abs() <= percent(4)
    expect changes.all(change => change.abs() <= percent(most_for_an_ink))
  }
}

test "a color that's a third above a size gets its full depth" {
  total = laid(Drops(usual_drops, percent(260)), from_levels([255, 187, 187, 187]), 256, 256).sum()
  expect 1_000 * total >= 2_421 * solid
}

test "a color that's a little above a size gets what it asks for, if there's room" {
  drops = Drops(usual_drops, percent(260))
  var totals = [0; 4]
  for row in stripes(drops, List.filled(256, from_levels([255, 153, 153, 0]))) {
    for at, size in row { totals[at % 4] += drops.volume(size) }
  }

  for ink, right in [1_000, 600, 600] {
    expect (totals[ink] * 1_000 / (256 * 256 * solid) - right).abs() < 15
  }

  expect totals[3] == 0
}

test "errors stay small in a long area that can never get the ink that it asks for" {
  var dither = Dither(Drops([solid], 2 * solid - 1), 8, 4)
  var sizes = List<DropSize>.filled(32, 0)
  for y in 0..5_000 {
    dither.plan_row(y, List.filled(32, u16(solid)), edit sizes)
    expect dither.errors.all(error => error.abs() <= 2 * solid * fineness)
  }
}

type Few = Int where 1 <= it <= 9
type Inks = Int where 1 <= it <= max_inks

test "the drops are those of the plain version" (seed: u32, width: Few, inks: Inks, rows: Few) {
  var rng = random.new(seed)
  head: List<u16> = each(usual_drops, [2_000, 49_151, solid], [9_000, 12_000, solid])
  volumes = head[rng.below(3)..]
  limit = volumes[0] + rng.below(inks * solid)
  picture = List.filled_by(rows, _ => List.filled_by(width, _ => List.filled_by(inks, _ => {
    over = min(solid, volumes[rng.below(volumes.size)] + rng.below(6_000))
    [0, 0, 16_000, solid, over, rng.below(solid), rng.below(solid), rng.below(999)][rng.below(8)]
  })))

  expected = plain.plan(picture, volumes.map(volume => Int(volume)), limit)
  var dither = Dither(Drops(volumes, limit), width, inks)
  var sizes = List<DropSize>.filled(width * inks, 0)
  for y, row in picture {
    dither.plan_row(y, row.flat_map(pixel => pixel.map(amount => u16(amount))), edit sizes)
    expect sizes.map(size => Int(size)) == expected[y].flat_map(pixel => pixel)
  }
}

// The number is from the first version of the library.
test "with the largest limit, every dot stays where it has always been" {
  var rng = random.new(1), hash = 0
  for sizes in 1..=3 {
    for inks in [1, 4, 7, 16] {
      colors = List.filled_by(12, _ => List.filled_by(inks, _ => {
        u16([0, 16_000, solid, rng.below(solid), rng.below(999)][rng.below(5)])
      }))

      for row in stripes(Drops(usual_drops[3 - sizes..], Int.max_value()), colors) {
        for size in row { hash = (hash * 5 + size) % 1_000_000_007 }
      }
    }
  }

  expect hash == 737_429_699
}

// This number is from the first version too.
test "with the largest limit, the dots of other heads stay where they've always been" {
  var rng = random.new(2), hash = 0
  heads: List<List<u16>> = [[1, 2, solid], [4_000, solid], [9_000, 12_000, solid], [65_534, solid]]
  for volumes in heads {
    for inks in [3, 8, 16] {
      colors = List.filled_by(12, _ => List.filled_by(inks, _ => {
        u16([0, Int(volumes[0]), solid, rng.below(solid), rng.below(999)][rng.below(5)])
      }))

      for row in stripes(Drops(volumes, Int.max_value()), colors) {
        for size in row { hash = (hash * 5 + size) % 1_000_000_007 }
      }
    }
  }

  expect hash == 151_412_430
}

test "where every ink can be rounded up, the limit changes no dot" (seed: u32, inks: Inks) {
  var rng = random.new(seed)
  volumes = each(copy usual_drops[rng.below(3)..], draw_volumes(edit rng, 1 + rng.below(3)))
  ceilings = List.filled_by(inks, _ => Int(volumes[rng.below(volumes.size)]))
  colors = List.filled_by(8, _ => {
    ceilings.map(ceiling => u16(ceiling - rng.below([1, min(999, ceiling), ceiling][rng.below(3)])))
  })

  unlimited = stripes(Drops(volumes, Int.max_value()), colors)
  expect stripes(Drops(volumes, ceilings.sum()), colors) == unlimited
}
