import random
import ./colors { from_amounts, usual_drops }

type Inks = Int where 1 <= it <= 4

test "any two colors that are a level apart print nearly alike" (seed: u32, inks: Inks) {
  set_time_limit(120s)
  var rng = random.new(seed)
  step = Neighbors.draw(edit rng, usual_drops, inks).step()
  expect step.total <= 4.0 and step.ink <= 3.0
}

// A search found these. Each has the steepest step of some kind, or had it with a straight ramp.
test "the steepest steps that are known are within 4 points, and 3 for each ink" {
  (limit, color) = each(
    (197_590, [36_000, 65_503, 36_000, 58_844]),
    (113_176, [16_000, 16_000, 16_000, 64_964]),
    (137_415, [36_000, 36_000, 15_992, 65_192]),
    (80_205, [49_426, 18_674, 0, 0]),
    (108_753, [17_880, 49_971, 16_945, 16_683]),
  )

  patch = Patch { volumes: usual_drops, limit, color: from_amounts(color) }
  step = Neighbors { patch, is_rising: List.filled(4, true) }.step()
  expect step.total <= 4.0 and step.ink <= 3.0
}
