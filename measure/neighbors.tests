// Tests that gradients don't step.
import random
import ../drops { Drops }
import ./colors { from_amounts, from_levels, percent, usual_drops }
import ./sheet { print }

type Inks = Int where 1 <= it <= 4

test "any two colors that are a level apart print nearly alike" (seed: u32, inks: Inks) {
  set_time_limit(120s)
  var rng = random.new(seed)
  step = Neighbors.draw(edit rng, usual_drops, inks).step()
  expect step.total <= 4.0 and step.ink <= 3.0
}

// A search found these. Each has the steepest step of some kind, or had it with a straight ramp.
test "the steepest steps that are known are within 4 points, and 3 for each ink" {
  (limit, color) = each(
    (197_590, [36_000, 65_503, 36_000, 58_844]),
    (113_176, [16_000, 16_000, 16_000, 64_964]),
    (137_415, [36_000, 36_000, 15_992, 65_192]),
    (80_205, [49_426, 18_674, 0, 0]),
    (108_753, [17_880, 49_971, 16_945, 16_683]),
  )

  patch = Patch { volumes: usual_drops, limit, color: from_amounts(color) }
  step = Neighbors { patch, is_rising: List.filled(4, true) }.step()
  expect step.total <= 4.0 and step.ink <= 3.0
}

test "dark colors that are a level apart print nearly alike, and keep their depth" {
  (limit, first, second, least) = each(
    (260, [255, 140, 140, 140], [255, 141, 141, 141], 218.5),
    (300, [140, 255, 255, 140], [141, 255, 255, 141], 257.7),
    (240, [255, 62, 62, 194], [255, 63, 63, 194], 196.6),
    (200, [241, 140, 0, 140], [241, 141, 0, 141], 164.2),
  )

  drops = Drops(usual_drops, percent(limit))
  (one, other) = (print_flat(drops, from_levels(first)), print_flat(drops, from_levels(second)))
  expect min(one.total(), other.total()) >= least
  step = step_between(one, other)
  expect step.total <= 4.0 and step.ink <= 3.0
}

test "a dark gradient has no hard edge, along the paper or across it" {
  (limit, first, rise, most_for_an_ink) = each(
    (260, 100, 1, 3.0),
    (260, 200, -1, 3.0),
    (170, 40, 1, 3.0),
    // Here the darker bands spill ink just where the ramp is steepest.
    (170, 140, -1, 4.0),
  )

  drops = Drops(usual_drops, percent(limit))
  colors = List.filled_by(101, band => from_levels([255] + List.filled(3, first + rise * band)))
  is_across = each(false, true)
  bands = if is_across {
    paper = print(drops, 101 * 16, 256, (x, _) => colors[x / 16])
    List.filled_by(101, band => paper.columns(16 * band, 16 * band + 16))
  } else {
    print(drops, 256, 101 * 16, (_, y) => colors[y / 16]).bands(16)
  }

  // A shadow takes a few pixels to reach its depth, so one at the paper's edge has a paler band.
  for band in (if rise == 1 { 1 } else { 2 })..101 {
    step = step_between(bands[band - 1], bands[band])
    expect step.total <= 4.0 and step.ink <= most_for_an_ink
  }
}
