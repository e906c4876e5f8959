import random

const three_sizes: List<u16> = [16_000, 36_000, solid]

test "the reach is what the ticket worked out by hand" {
  (limit, color, reach) = each(
    (3 * solid, [45_874, 45_874, 45_874, 52_428], 190_050),
    (3 * solid, [solid, solid, solid, solid], 3 * solid),
    (3 * solid / 2, [solid, solid, 0, 0], solid + 16_000),
    (2 * solid, [32_767, 32_767, 32_767, 32_767], 3 * 36_000 + 16_000),
  )

  patch = Patch { volumes: three_sizes, limit, color: color.map(amount => u16(amount)) }
  expect (patch.reach() - F64(reach)).abs() < 1.0
}

type Inks = Int where 1 <= it <= 4

test "any flat color gets 95% of its reach, in its own hue" (seed: u32, inks: Inks) {
  set_time_limit(120s)
  var rng = random.new(seed)
  score = Patch.draw(edit rng, inks).score()
  expect score.shortfall <= 5.0 and score.hue_error <= 2.0
}

// A search found these, each of which some simpler way of choosing gets wrong.
test "the hardest colors that are known get 95% of their reach, in their own hue" {
  (volumes, limit, color) = each(
    // Four small drops are a little more than one large one.
    ([17_568, solid], 74_256, [42_082, 42_636, 42_048, 43_335]),
    ([12_143, 34_195, solid], 77_300, [23_201, 23_201, 65_338, 23_201]),
    // One ink needs its tiny drop on nearly every pixel.
    ([81, 56_999, solid], 196_605, [60_361, solid, 81, 63_442]),
    ([510, 13_657, solid], 65_925, [11, 18_552, 0, 462]),
    // That ink's debt mustn't pass to pale ones that have a far larger drop.
    ([15, 11_080, solid], 11_094, [138, 400, 15, 138]),
    ([1_802, 1_865, solid], 66_877, [1_800, 9_735, 1_801, 1_801]),
    // Each ink is due a fraction of a unit.
    ([1, 2, solid], 3, [45_874, 45_874, 9_000, 52_428]),
  )

  patch = Patch { volumes: volumes.map(v => u16(v)), limit, color: color.map(v => u16(v)) }
  score = patch.score()
  expect score.shortfall <= 5.0 and score.hue_error <= 2.0
}

test "with more inks, the worst that are known are as README.md says" {
  eight: List<u16> = [45_258, 46_837, 36_385, 45_718, 43_829, 54_112, 41_997, 51_832]
  pale = Patch { volumes: [6_333, 18_941, solid], limit: 66_017, color: eight }.score()
  expect pale.shortfall <= 3.5 and pale.hue_error <= 2.0

  faint: List<u16> = [2_326, 4_258, 2_648, 2_690, 2_621, 2_648, 3_934, 2_326]
  sixteen = faint + [1_498, 1_609, solid, 1_963, 3_310, 1_585, 2_364, 1_464]
  tinted = Patch { volumes: [22_865, solid], limit: 44_881, color: sixteen }.score()
  expect tinted.shortfall <= 3.5 and tinted.hue_error <= 4.2
}

test "more inks get 95% of their reach too" {
  inks = each(5, 6, 7, 8, 12, 16)
  var rng = random.new(inks)
  for _ in 0..3 {
    score = Patch.draw(edit rng, inks).score()
    expect score.shortfall <= 5.0 and score.hue_error <= 2.0
  }
}
