import random

const three_sizes: List<u16> = [16_000, 36_000, solid]

test "the reach is what the ticket worked out by hand" {
  (limit, color, reach) = each(
    (3 * solid, [45_874, 45_874, 45_874, 52_428], 190_050),
    (3 * solid, [solid, solid, solid, solid], 3 * solid),
    (3 * solid / 2, [solid, solid, 0, 0], solid + 16_000),
    (2 * solid, [32_767, 32_767, 32_767, 32_767], 3 * 36_000 + 16_000),
  )

  patch = Patch { volumes: three_sizes, limit, color: color.map(amount => u16(amount)) }
  expect (patch.reach() - F64(reach)).abs() < 1.0
}

type Inks = Int where 1 <= it <= 4

test "any flat color gets 95% of its reach, in its own hue" (seed: u32, inks: Inks) {
  set_time_limit(120s)
  var rng = random.new(seed)
  score = Patch.draw(edit rng, inks).score()
  expect score.shortfall <= 5.0 and score.hue_error <= 2.0
}
