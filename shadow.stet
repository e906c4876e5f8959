// Chooses the drops for a shadow, which is a color so near the limit that rounding each ink won't
// do.
//
// The fullest pixels are often far from the color, such as three large drops and none of the fourth
// ink. So each pixel is the allowed one that's nearest to its amounts and their debts, and as the
// debts grow they count for more than the amounts do. If they still grow, no mix of pixels has that
// much of the color, and it's lightened. Each ink has:
//
// - A *debt*, which is the error that it takes on. It's negative if the ink was overpaid.
// - A *unit*, which is about the largest drop that it's allowed. Its debt is judged against that,
//   or an ink with tiny drops could never owe enough to win a place.
// - A *target*, which is its amount once the color has been lightened.
// - A *pressure*, which is its debt as weighed against those of the other inks.
// - A *wish*, which is the volume that it would take if drops came in every size. That's its target
//   and its debt, and more of its pressure the deeper the debts are.
//
// A name with `fine` in it counts the parts that errors are kept in, and one with `in_units` counts
// an ink's own units. Any other quantity of ink is on the scale of amounts and volumes.
//
// The constants here and in ramp.stet were found by searching for the worst heads and colors. Depth
// and hue have thin margins on odd heads, so if you change one:
//
// 1. Change it in plain.tests too, and expect other figures in banners.tests and test/hosts.sh.
// 2. Run measure/worst.stet. It only searches for the depth and hue of lone patches, and for steps
//    in gradients.
// 3. Run `stet test measure --for 10m`, which draws new colors for what that leaves out: colors
//    inside a shadow in patch.tests, and stripes, scratches, hairlines and lines in looks.tests. It
//    doesn't close in on the worst ones, so also try colors near the hardest that those files list.
// 4. Time it with hosts/c/timing.c, and bring README.md's figures up to date.
part of drops

// No flat color runs up a larger debt than this, so the rest came from a darker one beside it.
const most_debt_in_units = 3

// The color is lightened once an ink is owed this much. Aiming lower lightens all of its inks
// alike, where capping each ink's debt would starve the weaker ones and change the hue.
const lightening_debt_in_units: F32 = 1.0

// The stake is no more than the color gets on this many pixels.
const stake_pixels: F32 = 2.0

// An ink's bonus is no more than it asks for on this many pixels.
const bonus_pixels: F32 = 16.0

// The range of the noise in a pressure, as a share of the stake when that's a solid drop. With 0.5,
// some grays have stripes.
const shaking: F32 = 0.7

// That range is no more than the ink asks for on this many pixels, since a weak ink may need every
// drop that it can get.
const shaking_pixels: F32 = 2.0

// Each ink is shaken by another multiple of the pixel's noise, so that no two of them keep step.
// These multiples change quickly from pixel to pixel, and so add little grain.
const first_noise_multiple: u32 = 10
const noise_multiple_step: u32 = 4

// Pressures have this much weight by the time that an ink is owed a unit. It grows with the square
// of that debt. If it set in suddenly, a row would pay its faint inks at once, as a pale line.
const urgency_at_a_unit: F32 = 1.5

// An ink that's due a solid drop on every pixel can't be repaid, so while its debt is the deepest,
// each pixel forgives a 64th of it. Otherwise the debts would stay urgent after a gradient had got
// lighter, the other inks would be overpaid, and paying that back would leave a pale line.
const forgiving_bits = 6

// No unit is more than a solid drop. This leaves room for a drop either way within `max_error`.
type FineDebt = i32 where -most_fine_debt <= it <= most_fine_debt
const most_fine_debt = most_debt_in_units * fineness * out_of_reach

type FineAmount = i32 where 0 <= it <= fineness * solid
type FineVolume = i32 where 0 <= it <= fineness * out_of_reach

data Debts<lanes> {
  units: [Volume; lanes],
  fine: [FineDebt; lanes],
  in_units: [F32; lanes],
  // The largest of those, or 0 if no ink is owed anything.
  deepest_in_units: F32,
}

inline fn Drops.choose_for_shadow<lanes>(
  self,
  color: Color<lanes>,
  errors: [Error; lanes],
  noise: u32,
) -> Laid<lanes> {
  claim result.volumes.sum() <= @limit
  claim every ink in 0..lanes { @may_get(color.amounts[ink], result.volumes[ink]) }

  debts = @debts_of(color, errors)
  most = @most_of(color)
  fine_targets = @fine_targets(color, most, debts)
  stake = @stake_for(most)
  pressures = debts.pressures(color, stake)
  wishes = debts.wishes(@jitter(fine_targets, noise), shake(pressures, color, stake, noise))
  volumes = @nearest(@hold_unless_costly(color, debts, pressures, noise), wishes)
  Laid { volumes, errors: debts.left_after(fine_targets, volumes) }
}

// Bounds the errors that a color takes on. An ink that it doesn't have is owed nothing.
inline fn Drops.debts_of<lanes>(self, color: Color<lanes>, errors: [Error; lanes]) -> Debts<lanes> {
  var units: [Volume; lanes] = [0; lanes], fine: [FineDebt; lanes] = [0; lanes]
  for ink in 0..lanes {
    units[ink] = @debt_unit(i32(color.amounts[ink]))
    fine_bound = if color.amounts[ink] == 0 {
      0
    } else {
      most_debt_in_units * fineness * units[ink]
    }

    fine[ink] = errors[ink].clamp(-fine_bound, fine_bound)
  }

  var in_units = [F32(0); lanes], deepest_in_units = F32(0)
  for ink in 0..lanes { in_units[ink] = F32(fine[ink]) / F32(fineness * units[ink]) }
  for ink in 0..lanes { deepest_in_units = higher(deepest_in_units, in_units[ink]) }
  Debts { units, fine, in_units, deepest_in_units }
}

// No mix of pixels has more of a color than this, in all of its inks together.
inline fn Drops.most_of<lanes>(self, color: Color<lanes>) -> F32 {
  var strongest: i32 = 0
  for ink in 0..lanes { strongest = max(strongest, i32(color.amounts[ink])) }
  lower(
    F32(min(Int(color.total), @usable_limit)),
    F32(color.total) * F32(@largest_that_fits) / F32(strongest),
  )
}

// Scales the color down to the most that it could get, and further if its debts are deep.
inline fn Drops.fine_targets<lanes>(
  self,
  color: Color<lanes>,
  most: F32,
  debts: Debts<lanes>,
) -> [FineAmount; lanes] {
  // This is a branch so that most pixels' targets needn't wait for their debts.
  var scale = most / F32(color.total)
  if debts.deepest_in_units > lightening_debt_in_units {
    lightening = lower(most, F32(@slack)) * (debts.deepest_in_units - lightening_debt_in_units)
    scale = higher(0.0, most - lightening) / F32(color.total)
  }

  var fine_targets: [FineAmount; lanes] = [0; lanes]
  for ink in 0..lanes {
    fine_scaled = F32(fineness * i32(color.amounts[ink])) * scale
    fine_targets[ink] = i32((fine_scaled + 0.5).to_int_clamped(0, fineness * solid))
  }

  fine_targets
}

// The *stake* is the drop that smaller ones are weighed as. It's less for a pale color, whose other
// inks would have to run up large debts to compete, and leave its edges short of ink.
inline fn Drops.stake_for(self, most: F32) -> F32 {
  lower(F32(@largest_that_fits), stake_pixels * most)
}

// Weighs each debt so that, when it's a whole unit, paying it gains as much as paying a stake.
inline fn Debts.pressures(self, color: Color<lanes>, stake: F32) -> [F32; lanes] {
  var pressures = [F32(0); lanes]
  for ink in 0..lanes {
    // Counting a bonus of one unit more than is owed favors the fuller of two pixels. But each ink
    // can be overpaid by that much, so a faint one counts less, to keep the hue.
    unit = lower(F32(@units[ink]), stake)
    bonus = lower(unit, bonus_pixels * F32(color.amounts[ink]))
    pressures[ink] = (from_fine(@fine[ink]) + bonus) * (stake * stake / (unit * unit))
  }

  pressures
}

// Adds the noise that a tint's thresholds have. It's only for choosing between the two sizes around
// a target, so it mustn't carry an ink past them.
inline fn Drops.jitter<lanes>(
  self,
  fine_targets: [FineAmount; lanes],
  noise: u32,
) -> [FineVolume; lanes] {
  var fine_jittered: [FineVolume; lanes] = [0; lanes]
  for ink in 0..lanes {
    (low, high) = @volumes_around(max(0, fine_targets[ink] - 1) / fineness)
    shift = (low + high) / 2 - threshold(low, high, noise, ink)
    fine_jittered[ink] =
      (fine_targets[ink] + fineness * shift).clamp(fineness * low, fineness * high)
  }

  fine_jittered
}

// Adds noise to the pressures. Debts alone settle which inks share a pixel, and with nothing to
// shake them they lock into one pairing for rows on end, which shows as a colored stripe. A pale
// color has too few drops for that, and noise would only cost it depth.
inline fn shake<lanes>(
  pressures: [F32; lanes],
  color: Color<lanes>,
  stake: F32,
  noise: u32,
) -> [F32; lanes] {
  widest = shaking * stake * stake / F32(solid)
  var shaken = [F32(0); lanes]
  for ink in 0..lanes {
    range = lower(widest, shaking_pixels * F32(color.amounts[ink]))
    shaken[ink] = pressures[ink] + range * own_noise(noise, ink)
  }

  shaken
}

// From -0.5 to 0.5.
inline fn own_noise(noise: u32, ink: Size) -> F32 {
  multiple = first_noise_multiple +% noise_multiple_step *% u32.wrap(ink)
  F32(i32((noise *% multiple) >> 16)) / 65_536.0 - 0.5
}

inline fn Debts.wishes(
  self,
  fine_targets: [FineVolume; lanes],
  pressures: [F32; lanes],
) -> [F32; lanes] {
  urgency = urgency_at_a_unit * @deepest_in_units * @deepest_in_units
  var wishes = [F32(0); lanes]
  for ink in 0..lanes {
    wishes[ink] = from_fine(fine_targets[ink] + @fine[ink]) + urgency * pressures[ink]
  }

  wishes
}

// The errors that a pixel leaves once it has these drops, less what's forgiven.
inline fn Debts.left_after(
  self,
  fine_targets: [FineAmount; lanes],
  volumes: [Volume; lanes],
) -> [Error; lanes] {
  var errors: [Error; lanes] = [0; lanes]
  for ink in 0..lanes {
    fine_room = fineness * solid - fine_targets[ink]
    fine_unpayable = max(0, (@fine[ink] >> forgiving_bits) - fine_room)
    fine_forgiven = if @in_units[ink] == @deepest_in_units { fine_unpayable } else { 0 }
    errors[ink] = @fine[ink] + fine_targets[ink] - fine_forgiven - fineness * volumes[ink]
  }

  errors
}

inline fn from_fine(fine: i32) -> F32 { F32(fine) / F32(fineness) }

// Unlike `min` and `max`, which look out for NaN, these are one instruction each.
inline fn lower(a: F32, b: F32) -> F32 {
  if a < b { a } else { b }
}

inline fn higher(a: F32, b: F32) -> F32 {
  if a > b { a } else { b }
}
