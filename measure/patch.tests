// Tests that a flat color gets its depth and its hue, alone or inside a shadow.
import random
import ../heads { draw_volumes }
import ./colors {
  draw_shadow, from_amounts, from_levels, from_percents, is_tint, percent, usual_drops,
}
import ./sheet { points, widest_gap }

test "the reach is what was worked out by hand" {
  (limit, color, reach) = each(
    (3 * solid, [45_874, 45_874, 45_874, 52_428], 190_050),
    (3 * solid, [solid, solid, solid, solid], 3 * solid),
    (3 * solid / 2, [solid, solid, 0, 0], solid + 16_000),
    (2 * solid, [32_767, 32_767, 32_767, 32_767], 3 * 36_000 + 16_000),
  )

  patch = Patch { volumes: usual_drops, limit, color: from_amounts(color) }
  expect (patch.reach() - F64(reach)).abs() < 1.0
}

test "a color is due less than its reach only within a third of a drop" {
  (level, due) = each((140, 230.0), (141, 230.0), (186, 230.0), (187, 254.9))
  color = from_levels([255, level, level, level])
  patch = Patch { volumes: usual_drops, limit: percent(260), color }
  expect (100.0 * patch.due() / F64(solid) - due).abs() < 0.1
}

test "a tint is as dark as was asked, to a quarter of a percent of solid" {
  drops = Drops(usual_drops[each(0..3)..], 4 * solid)
  color: [u16; 4] = each([257, 1_000, 8_000, 20_000], [32_768, 50_000, 65_000, solid])
  asked = color.map(amount => points(amount))
  expect widest_gap(print_flat(drops, color, 64, 64).coverage(), asked) <= points(solid / 400)
}

test "a color that the limit lightens keeps its hue, and uses most of the room" {
  limit = each(solid * 3 / 2, solid * 5 / 2)
  volumes = usual_drops[each(0, 2)..]
  color: [u16; 4] = each([solid, 32_768, 0, 0], [52_000, 52_000, 52_000, 6_500], [solid; 4])
  paper = print_flat(Drops(volumes, limit), color, 64, 64)
  expect paper.hue_error(color) <= 1.0

  reachable = min(total(color), most_that_fits(volumes, color.count(amount => amount > 0), limit))
  expect 0.85 * points(reachable) <= paper.total() <= points(limit)
}

// The most ink that whole drops of this many inks can add up to, within the limit.
fn most_that_fits(volumes: [u16], inks: Int, limit: Int) -> Int {
  if inks == 0 { return 0 }
  fitting = volumes.filter(volume => volume <= limit)
  fitting.map(volume => volume + most_that_fits(volumes, inks - 1, limit - volume)).max() else 0
}

test "a shadow gets the ink that it asks for, as far as whole drops allow" {
  (limit, asked, right, largest) = each(
    (300, [70, 70, 70, 80], [70.0, 70.0, 70.0, 80.0], 3),
    (300, [75, 68, 67, 90], [75.0, 68.0, 67.0, 90.0], 3),
    (250, [60, 60, 60, 60], [60.0, 60.0, 60.0, 60.0], 3),
    (300, [100, 100, 100, 100], [75.0, 75.0, 75.0, 75.0], 3),
    (150, [100, 100, 0, 0], [62.2, 62.2, 0.0, 0.0], 3),
    (200, [50, 50, 50, 50], [47.3, 47.3, 47.3, 47.3], 2),
  )

  paper = print_flat(Drops(usual_drops, percent(limit)), from_percents(asked))
  expect paper.sizes.all(size => size <= largest)
  expect widest_gap(paper.coverage(), right) <= 1.4
  for ink, got in paper.coverage() { expect asked[ink] > 0 or got == 0.0 }
}

test "shadows that ask for more ink come out darker" {
  drops = Drops(usual_drops, percent(300))
  totals = [66, 70, 74].map(share => print_flat(drops, from_percents([share; 4])).total())
  expect totals[0] + 10.0 <= totals[1] and totals[1] + 10.0 <= totals[2]
}

test "a color that's a third above a size gets its full depth" {
  paper = print_flat(Drops(usual_drops, percent(260)), from_levels([255, 187, 187, 187]))
  expect paper.total() >= 242.1
}

test "a color that's a little above a size gets what it asks for, if there's room" {
  got = print_flat(Drops(usual_drops, percent(260)), from_levels([255, 153, 153, 0])).coverage()
  expect widest_gap(got, [100.0, 60.0, 60.0, 0.0]) <= 1.4 and got[3] == 0.0
}

type Inks = Int where 1 <= it <= 4

test "any flat color gets 95% of its due, in its own hue" (seed: u32, inks: Inks) {
  set_time_limit(120s)
  var rng = random.new(seed)
  score = Patch.draw(edit rng, inks).score()
  expect score.shortfall <= 5.0 and score.hue_error <= 2.0
}

// Its inks can't all be rounded up, and it's within the widest gap between two sizes of the limit.
fn Patch.is_shadow(self) -> Bool {
  gaps = List.filled_by(@volumes.size, at => Int(@volumes[at]) - (@volumes.get(at - 1) else 0))
  rounded_up = @color.sum(amount => {
    if amount == 0 { 0 } else { Int(@volumes[@volumes.count(volume => volume < amount)]) }
  })

  rounded_up > @limit and gaps.any(gap => @asked() + gap > @limit)
}

test "any flat color keeps its depth and hue with any shadow around it" (seed: u32, inks: Inks) {
  set_time_limit(120s)
  var rng = random.new(seed)
  loop {
    shadow = Patch.draw(edit rng, inks)
    paler_by = 1 << rng.below(9)
    color = draw_color(edit rng, shadow.volumes, inks).map(amount => u16(amount / paler_by))
    patch = Patch { ..shadow, color }
    if not (shadow.is_shadow() and patch.has_enough_drops()) { continue }

    score = patch.score(shadow.color)
    expect score.shortfall <= 5.0 and score.hue_error <= 2.0
    break
  }
}

test "a flat color inside a shadow keeps its hue, from its first rows on" {
  (small, limit, color, surround) = each(
    (u16(32_768), percent(150), from_levels([1, 1, 1, 255]), from_levels([128, 178, 128, 3])),
    (
      u16(34_000),
      67_781,
      from_amounts([33_831, 7, 313, 2]),
      from_amounts([29_235, 34_000, 34_066, 33_944]),
    ),
  )

  patch = print_inside(Drops([small, solid], limit), color, surround)
  expect patch.hue_error(color) <= 2.0
  expect patch.rows(0, 4).hue_error(color) <= 4.0
}

test "any dark color keeps its hue inside any shadow, and begins as it does on white" (seed: u32) {
  set_time_limit(120s)
  var rng = random.new(seed)
  volumes = draw_volumes(edit rng, 1 + rng.below(3))
  loop {
    (drops, color) = draw_shadow(edit rng, volumes)
    surround = draw_color(edit rng, volumes, 4)
    if 2 * total(color) < solid or is_tint(drops, surround) { continue }

    (patch, alone) = (print_inside(drops, color, surround), print_inside(drops, color, [0; 4]))
    expect patch.hue_error(color) <= 2.0
    expect widest_gap(patch.rows(0, 8).shares(), alone.rows(0, 8).shares()) <= 5.0
    break
  }
}

// Searches found these. Most are too like their surrounds, or too pale, for an edge to help much.
test "the hardest surrounds that are known leave a color its hue" {
  (volumes, limit, color, surround) = each(
    ([4, solid], 65_659, [20_212, 5, 5, 4], [19_201, 2, 4, 6]),
    ([28, solid], 65_590, [39, 16_173, 29, 28], [27, 17_939, 15, 28]),
    ([1, solid], solid, [30_925, 1, 481, 508], [22_139, 2, 110, 58_864]),
    ([49, solid], 65_580, [7_835, 635, 4_893, 2_074], [49, 30_716, 49, 28]),
    ([3_998, solid], 11_962, [213, 64_356, 1_513, 1_678], [63_067, 29_002, 40_572, 59_726]),
  )

  drops = Drops(from_amounts(volumes), limit)
  patch = print_inside(drops, from_amounts(color), from_amounts(surround))
  expect patch.hue_error(from_amounts(color)) <= 2.0
}

// A search found these, each of which some simpler way of choosing gets wrong.
test "the hardest colors that are known get 95% of their due, in their own hue" {
  (volumes, limit, color) = each(
    // Four small drops are a little more than one large one.
    ([17_568, solid], 74_256, [42_082, 42_636, 42_048, 43_335]),
    ([12_143, 34_195, solid], 77_300, [23_201, 23_201, 65_338, 23_201]),
    ([15_500, 20_361, solid], 65_802, [solid, solid, solid, solid]),
    // An amount is just over a size, with a wide gap above it.
    ([143, 6_559, solid], solid, [2, 0, 6_882, 143]),
    // One ink needs its tiny drop on nearly every pixel.
    ([81, 56_999, solid], 196_605, [60_361, solid, 81, 63_442]),
    ([510, 13_657, solid], 65_925, [11, 18_552, 0, 462]),
    // That ink's debt mustn't pass to pale ones that have a far larger drop.
    ([15, 11_080, solid], 11_094, [138, 400, 15, 138]),
    ([1_802, 1_865, solid], 66_877, [1_800, 9_735, 1_801, 1_801]),
    ([3, 48_673, solid], 48_675, [24_106, 3, 748, 846]),
    // Some inks are close to a size, and the next one is far larger.
    ([1_926, 65_332, solid], 66_732, [1_927, 1_927, 12_301, 1_927]),
    ([3_088, solid], 68_209, [3_089, 3_089, 3_089, 59_024]),
    ([2_556, 5_955, solid], 74_276, [53_052, 3_432, 5_956, 561]),
    ([6_312, 8_299, solid], 79_156, [2_111, 2_163, 8_300, 45_219]),
    ([1_403, 11_214, solid], 66_430, [0, 1_307, 0, 15_305]),
    ([1_570, 10_987, solid], 65_669, [14_664, 0, 1_516, 0]),
    ([1_577, 11_031, solid], 66_419, [14_992, 1_514, 0, 0]),
    ([3, 14, solid], solid + 1, [16, 3, 15, 27_333]),
    // Three held inks all need the little room that a solid one leaves.
    ([36, 90, solid], 65_678, [42, solid, 42, 42]),
    // Lowering the ink that's well above a size would free more than the held inks do.
    ([49_151, solid], 211_658, [49_152, 49_152, 65_534, 49_152]),
    ([2_494, 4_420, solid], 74_548, [2_495, solid, 3_325, 3_325]),
    ([21_831, 42_137, solid], 107_806, [21_833, 56_139, 21_833, 21_833]),
    ([760, 984, solid], 3_051, [1_259, 986, 761, 761]),
    // A weak ink needs its drop on nearly every pixel, and noise mustn't shake it off.
    ([9_759, 65_534, solid], 131_068, [9_755, 56_729, 14_863, 13_553]),
    // Each ink is due a fraction of a unit.
    ([1, 2, solid], 3, [45_874, 45_874, 9_000, 52_428]),
  )

  patch = Patch { volumes: from_amounts(volumes), limit, color: from_amounts(color) }
  score = patch.score()
  expect score.shortfall <= 5.0 and score.hue_error <= 2.0
}

test "a pale color keeps its hue when its tiny drops compete with a large one" {
  color: List<u16> = each([2, 1, 3_297, 2], [2, 1, 2, 5_895])
  expect Patch { volumes: [1, solid], limit: solid, color }.score().hue_error <= 2.0
}

// A few drops too many at the edges matter most to the palest colors that the rule covers.
test "any pale color that's near the limit gets 95% of its due, in its own hue" (seed: u32) {
  set_time_limit(120s)
  var rng = random.new(seed)
  tiny = 1 + rng.below(1 << rng.below(12))
  var color =
    List.filled_by(3, _ => u16([tiny, tiny + 1 + rng.below(1 << rng.below(10))][rng.below(2)]))
  color.insert(rng.below(4), u16(solid / 20 + 1 + rng.below(1 << rng.between(8, 14))))
  score = Patch { volumes: [u16(tiny), solid], limit: solid + rng.below(tiny), color }.score()
  expect score.shortfall <= 5.0 and score.hue_error <= 2.0
}

// No rule covers more than four inks, so README.md gives the worst that searches have found: 5.8%
// and 2.8 points with up to 8 inks, and 8.7% and 6.4 points with up to 16. No bound in these two
// tests is above those. A lower one keeps its color from getting worse than it has been.
test "with more than four inks, the colors that are known to fall shortest get no worse" {
  (most, volumes, limit, color) = each(
    (5.8, [36, 72, solid], 65_821, [solid, 42, 42, 42, 42, 42, 0, 42]),
    (
      6.8,
      [36, 86, solid],
      66_154,
      [solid, 42, 42, 42, 42, 42, 42, 42, 41, 42, 42, 42, 42, 41, 42, 42],
    ),
    (
      3.3,
      [10_045, solid],
      131_201,
      [
        6_550, 6_175, 9_706, 244, 9_337, 9_315, 25_603, 9_708, 445, 9_864, 38_226, 32_466, 9_807,
        6_076, 8_752, 51_010,
      ],
    ),
    (
      8.7,
      [328, solid],
      66_037,
      [820, 327, 327, 494, 327, 652, 326, 327, 574, 328, 622, 710, 520, 644, 274, 8_527],
    ),
  )

  patch = Patch { volumes: from_amounts(volumes), limit, color: from_amounts(color) }
  expect patch.score().shortfall <= most
}

test "with more than four inks, the colors that are known to be most off in hue get no worse" {
  (most, volumes, limit, color) = each(
    (2.3, [578, solid], 65_916, [1_080, 35_962, 1_639, 1_700, 578, 1_700]),
    (2.8, [3, 14, solid], 65_536, [21_837, 3, 15, 15, 0, 15, 20, 0]),
    (2.8, [1, solid], solid, [1, 259, 19, 1, 206, 69, 17_490, 1]),
    (
      3.8,
      [1, solid],
      127_029,
      [
        2_948, 2_886, 2_521, 8_721, 65_535, 1_500, 1_844, 2_800, 2_335, 2_886, 2_335, 2_394, 3_892,
        2_071, 4_328, 2_956,
      ],
    ),
    (4.5, [3, 14, solid], 65_538, [26_025, 4, 15, 16, 3, 15, 18, 3, 15, 16, 0, 15, 15, 0, 0, 30]),
    (
      6.4,
      [3, 14, solid],
      solid,
      [11_077, 3, 14, 393, 18, 14, 14, 233, 14, 14, 14, 166, 14, 379, 14, 88],
    ),
  )

  patch = Patch { volumes: from_amounts(volumes), limit, color: from_amounts(color) }
  expect patch.score().hue_error <= most
}

test "more inks get 95% of their due too" {
  inks = each(5, 6, 7, 8, 12, 16)
  var rng = random.new(inks)
  for _ in 0..3 {
    score = Patch.draw(edit rng, inks).score()
    expect score.shortfall <= 5.0 and score.hue_error <= 2.0
  }
}
