import random
import ./drops { fineness, solid }
import ./heads { draw_volumes }
import ./measure/colors { from_amounts, from_levels, from_percents, percent, total, usual_drops }
import ./measure/neighbors { step_between }
import ./measure/sheet { points, print, print_flat, widest_gap }
import ./plain

test "a tint is as dark as was asked, to a quarter of a percent of solid" {
  drops = Drops(usual_drops[each(0..3)..], 4 * solid)
  color: [u16; 4] = each([257, 1_000, 8_000, 20_000], [32_768, 50_000, 65_000, solid])
  asked = color.map(amount => points(amount))
  expect widest_gap(print_flat(drops, color, 64, 64).coverage(), asked) <= points(solid / 400)
}

// The white beside a hairline takes most of the error that would hold back its next drop. At most
// 7/16 of the error stays on the line, so it can be up to 16/9 as dark as was asked.
test "a pale hairline still prints" {
  drops = Drops([solid], solid)
  (width, rows) = each((1, 2_000), (2_000, 1))
  expect points(3_000) <= print_flat(drops, [3_000], width, rows).total() <= points(3_000 * 16 / 9)
}

test "a color that the limit lightens keeps its hue, and uses most of the room" {
  limit = each(solid * 3 / 2, solid * 5 / 2)
  volumes = usual_drops[each(0, 2)..]
  color: [u16; 4] = each([solid, 32_768, 0, 0], [52_000, 52_000, 52_000, 6_500], [solid; 4])
  paper = print_flat(Drops(volumes, limit), color, 64, 64)
  expect paper.hue_error(color) <= 1.0

  reachable = min(total(color), most_that_fits(volumes, color.count(amount => amount > 0), limit))
  expect 0.85 * points(reachable) <= paper.total() <= points(limit)
}

// The most ink that whole drops of this many inks can add up to, within the limit.
fn most_that_fits(volumes: [u16], inks: Int, limit: Int) -> Int {
  if inks == 0 { return 0 }
  fitting = volumes.filter(volume => volume <= limit)
  fitting.map(volume => volume + most_that_fits(volumes, inks - 1, limit - volume)).max() else 0
}

test "a shadow gets the ink that it asks for, as far as whole drops allow" {
  (limit, asked, right, largest) = each(
    (300, [70, 70, 70, 80], [70.0, 70.0, 70.0, 80.0], 3),
    (300, [75, 68, 67, 90], [75.0, 68.0, 67.0, 90.0], 3),
    (250, [60, 60, 60, 60], [60.0, 60.0, 60.0, 60.0], 3),
    (300, [100, 100, 100, 100], [75.0, 75.0, 75.0, 75.0], 3),
    (150, [100, 100, 0, 0], [62.2, 62.2, 0.0, 0.0], 3),
    (200, [50, 50, 50, 50], [47.3, 47.3, 47.3, 47.3], 2),
  )

  paper = print_flat(Drops(usual_drops, percent(limit)), from_percents(asked))
  expect paper.sizes.all(size => size <= largest)
  expect widest_gap(paper.coverage(), right) <= 1.4
  for ink, got in paper.coverage() { expect asked[ink] > 0 or got == 0.0 }
}

test "shadows that ask for more ink come out darker" {
  drops = Drops(usual_drops, percent(300))
  totals = [66, 70, 74].map(share => print_flat(drops, from_percents([share; 4])).total())
  expect totals[0] + 10.0 <= totals[1] and totals[1] + 10.0 <= totals[2]
}

test "a shadow doesn't darken the pale rows after it" {
  (shadow, tint) = (from_percents([100; 4]), from_percents([10; 4]))
  paper = print(Drops(usual_drops, percent(300)), 256, 144, (_, y) => {
    if y < 128 { shadow } else { tint }
  })

  expect paper.rows(128, 144).sizes.all(size => size <= 1)
  expect 38.0 <= paper.rows(132, 140).total() <= 42.0
}

test "a shadow leaves no dark line or white gap in a pale tint below it" {
  shadow: List<u16> = each([solid, solid, solid, solid], [51_053, 16_000, 39_435, 47_619])
  tint = from_percents([0, 0, 0, 2])
  paper = print(Drops(usual_drops, percent(260)), 256, 96, (_, y) => {
    if y < 64 { shadow } else { tint }
  })

  for band in paper.rows(64, 96).bands(4) { expect 1.0 <= band.total() <= 3.0 }
}

test "a pale tint between dark strokes is as pale as was asked" {
  (stroke, tint) = (from_percents([100; 4]), from_percents([1; 4]))
  paper = print(Drops(usual_drops, percent(260)), 256, 64, (x, _) => {
    if x % 4 < 2 { stroke } else { tint }
  })

  gaps = List.filled_by(64, gap => paper.columns(4 * gap + 2, 4 * gap + 4).total())
  expect 3.0 <= gaps.sum() / 64.0 <= 5.0
}

test "dark colors that are a level apart print nearly alike, and keep their depth" {
  (limit, first, second, least) = each(
    (260, [255, 140, 140, 140], [255, 141, 141, 141], 218.5),
    (300, [140, 255, 255, 140], [141, 255, 255, 141], 257.7),
    (240, [255, 62, 62, 194], [255, 63, 63, 194], 196.6),
    (200, [241, 140, 0, 140], [241, 141, 0, 141], 164.2),
  )

  drops = Drops(usual_drops, percent(limit))
  (one, other) = (print_flat(drops, from_levels(first)), print_flat(drops, from_levels(second)))
  expect min(one.total(), other.total()) >= least
  step = step_between(one, other)
  expect step.total <= 4.0 and step.ink <= 3.0
}

test "a dark gradient has no hard edge, along the paper or across it" {
  (limit, first, rise, most_for_an_ink) = each(
    (260, 100, 1, 3.0),
    (260, 200, -1, 3.0),
    (170, 40, 1, 3.0),
    // Here the darker bands spill ink just where the ramp is steepest.
    (170, 140, -1, 4.0),
  )

  drops = Drops(usual_drops, percent(limit))
  colors = List.filled_by(101, band => from_levels([255] + List.filled(3, first + rise * band)))
  is_across = each(false, true)
  bands = if is_across {
    paper = print(drops, 101 * 16, 256, (x, _) => colors[x / 16])
    List.filled_by(101, band => paper.columns(16 * band, 16 * band + 16))
  } else {
    print(drops, 256, 101 * 16, (_, y) => colors[y / 16]).bands(16)
  }

  // A shadow takes a few pixels to reach its depth, so one at the paper's edge has a paler band.
  for band in (if rise == 1 { 1 } else { 2 })..101 {
    step = step_between(bands[band - 1], bands[band])
    expect step.total <= 4.0 and step.ink <= most_for_an_ink
  }
}

test "a color that's a third above a size gets its full depth" {
  paper = print_flat(Drops(usual_drops, percent(260)), from_levels([255, 187, 187, 187]))
  expect paper.total() >= 242.1
}

test "a color that's a little above a size gets what it asks for, if there's room" {
  got = print_flat(Drops(usual_drops, percent(260)), from_levels([255, 153, 153, 0])).coverage()
  expect widest_gap(got, [100.0, 60.0, 60.0, 0.0]) <= 1.4 and got[3] == 0.0
}

// This looks inside the dither after each row, which a Sheet doesn't show.
test "errors stay small in a long area that can never get the ink that it asks for" {
  var dither = Dither(Drops([solid], 2 * solid - 1), 8, 4)
  var sizes = List<DropSize>.filled(32, 0)
  for y in 0..5_000 {
    dither.plan_row(y, List.filled(32, u16(solid)), edit sizes)
    expect dither.errors.all(error => error.abs() <= 2 * solid * fineness)
  }
}

type Few = Int where 1 <= it <= 9
type Inks = Int where 1 <= it <= max_inks

test "the drops are those of the plain version" (seed: u32, width: Few, inks: Inks, rows: Few) {
  var rng = random.new(seed)
  head: List<u16> = each(usual_drops, [2_000, 49_151, solid], [9_000, 12_000, solid])
  volumes = head[rng.below(3)..]
  limit = volumes[0] + rng.below(inks * solid)
  picture = List.filled_by(rows, _ => List.filled_by(width, _ => List.filled_by(inks, _ => {
    over = min(solid, volumes[rng.below(volumes.size)] + rng.below(6_000))
    [0, 0, 16_000, solid, over, rng.below(solid), rng.below(solid), rng.below(999)][rng.below(8)]
  })))

  expected = plain.plan(picture, volumes.map(volume => Int(volume)), limit)
  colors = picture.map(row => row.map(pixel => from_amounts(pixel)))
  paper = print(Drops(volumes, limit), width, rows, (x, y) => colors[y][x])
  expect paper.sizes.map(size => Int(size))
    == expected.flat_map(row => row.flat_map(pixel => pixel))
}

// The sizes for a picture that has a row of each color.
fn sizes_for_rows(drops: Drops, colors: [List<u16>]) -> List<DropSize> {
  print(drops, 256, colors.size, (_, y) => colors[y]).sizes
}

// The number is from the first version of the library.
test "with the largest limit, every dot stays where it has always been" {
  var rng = random.new(1), hash = 0
  for sizes in 1..=3 {
    for inks in [1, 4, 7, 16] {
      colors = List.filled_by(12, _ => List.filled_by(inks, _ => {
        u16([0, 16_000, solid, rng.below(solid), rng.below(999)][rng.below(5)])
      }))

      for size in sizes_for_rows(Drops(usual_drops[3 - sizes..], Int.max_value()), colors) {
        hash = (hash * 5 + size) % 1_000_000_007
      }
    }
  }

  expect hash == 737_429_699
}

// This number is from the first version too.
test "with the largest limit, the dots of other heads stay where they've always been" {
  var rng = random.new(2), hash = 0
  heads: List<List<u16>> = [[1, 2, solid], [4_000, solid], [9_000, 12_000, solid], [65_534, solid]]
  for volumes in heads {
    for inks in [3, 8, 16] {
      colors = List.filled_by(12, _ => List.filled_by(inks, _ => {
        u16([0, Int(volumes[0]), solid, rng.below(solid), rng.below(999)][rng.below(5)])
      }))

      for size in sizes_for_rows(Drops(volumes, Int.max_value()), colors) {
        hash = (hash * 5 + size) % 1_000_000_007
      }
    }
  }

  expect hash == 151_412_430
}

test "where every ink can be rounded up, the limit changes no dot" (seed: u32, inks: Inks) {
  var rng = random.new(seed)
  volumes = each(copy usual_drops[rng.below(3)..], draw_volumes(edit rng, 1 + rng.below(3)))
  ceilings = List.filled_by(inks, _ => Int(volumes[rng.below(volumes.size)]))
  colors = List.filled_by(8, _ => {
    ceilings.map(ceiling => u16(ceiling - rng.below([1, min(999, ceiling), ceiling][rng.below(3)])))
  })

  unlimited = sizes_for_rows(Drops(volumes, Int.max_value()), colors)
  expect sizes_for_rows(Drops(volumes, ceilings.sum()), colors) == unlimited
}
