// Chooses the drops for a color that's so near the limit that rounding each ink won't do.
//
// The fullest pixels are often far from the color, such as three large drops and none of the fourth
// ink. So each pixel is the allowed one that's nearest to its amounts and their debts, and as the
// debts grow they count for more than the amounts do. If they still grow, no mix of pixels has that
// much of the color, and it's lightened.
//
// A debt is measured in about its own ink's largest allowed drop, or an ink with tiny drops could
// never owe enough to win a place. The constants below were found by searching for the worst heads
// and colors, so run measure/worst.stet if you change them.
part of drops

// Debts gain this much weight by the time that an ink is owed a drop. It grows with the square of
// that debt. If it set in suddenly, a whole row would pay its faint inks at once, as a pale line.
const urgency_at_a_drop: F32 = 1.5

// An ink's bonus is no more than it asks for on this many pixels.
const bonus_pixels: F32 = 16.0

// The range of the noise in an ink's pressure, in drops. With 0.5, some grays have stripes.
const shaking: F32 = 0.7

// Held inks may be let go once an ink is owed this many drops.
const letting_go_debt: F32 = 0.5

// The color is lightened once an ink is owed this many drops. Aiming lower lightens all of its inks
// alike, where capping each ink's debt would starve the weaker ones and change the hue.
const lightening_debt: F32 = 1.0

// No flat color runs up more than this many drops, so the rest came from a darker one beside it.
const most_debt = 3

// An ink that's due a solid drop on every pixel can't be repaid, so while its debt is the deepest,
// each pixel forgives a 64th of it. Otherwise the debts would stay urgent after a gradient had got
// lighter, the other inks would be overpaid, and paying that back would leave a pale line.
const forgiving_bits = 6

// No unit is more than a solid drop. This leaves room for a drop either way within `max_error`.
type Debt = i32 where -most_owed <= it <= most_owed
const most_owed = most_debt * fineness * out_of_reach

type Target = i32 where 0 <= it <= fineness * solid

inline fn Drops.choose_for_shadow<lanes>(
  self,
  color: Color<lanes>,
  errors: [Error; lanes],
  noise: u32,
) -> Laid<lanes> {
  claim result.volumes.sum() <= @limit
  claim every ink in 0..lanes { @may_get(color.amounts[ink], result.volumes[ink]) }

  (amounts, asked) = (color.amounts, color.total)
  var strongest: i32 = 0
  for ink in 0..lanes { strongest = max(strongest, i32(amounts[ink])) }

  var units: [Volume; lanes] = [0; lanes], owed: [Debt; lanes] = [0; lanes]
  for ink in 0..lanes {
    units[ink] = @debt_unit(i32(amounts[ink]))
    bound = if amounts[ink] == 0 { 0 } else { most_debt * fineness * units[ink] }
    owed[ink] = errors[ink].clamp(-bound, bound)
  }

  var debts = [F32(0); lanes], deepest = F32(0)
  for ink in 0..lanes { debts[ink] = F32(owed[ink]) / F32(fineness * units[ink]) }
  for ink in 0..lanes { deepest = higher(deepest, debts[ink]) }

  // This is a branch so that most pixels' targets needn't wait for their debts.
  most = @most_of(asked, strongest)
  var scale = most / F32(asked)
  if deepest > lightening_debt {
    lightening = lower(most, F32(@slack)) * (deepest - lightening_debt)
    scale = higher(0.0, most - lightening) / F32(asked)
  }

  urgency = urgency_at_a_drop * deepest * deepest

  // Smaller drops are weighed as if they were this large. It's less for a pale color, whose other
  // inks would have to run up large debts to compete, and leave its edges short of ink.
  stake = lower(F32(@largest_that_fits), 2.0 * most)

  // Debts alone settle which inks share a pixel, and with nothing to shake them they lock into one
  // pairing for rows on end, which shows as a colored stripe. A pale color has too few drops for
  // that, and noise would only cost it depth.
  shake = shaking * stake * stake / F32(solid)

  var targets: [Target; lanes] = [0; lanes]
  for ink in 0..lanes {
    targets[ink] =
      i32((F32(fineness * i32(amounts[ink])) * scale + 0.5).to_int_clamped(0, fineness * solid))
  }

  var pressures = [F32(0); lanes], wishes = [F32(0); lanes]
  for ink in 0..lanes {
    target = targets[ink]
    (low, high) = @volumes_around(max(0, target - 1) / fineness)

    // The noise is only for choosing between these two sizes, so it mustn't carry an ink past them.
    jitter = fineness * ((low + high) / 2 - threshold(low, high, noise, ink))
    jittered = (target + jitter).clamp(fineness * low, fineness * high)

    // Counting one drop more than is owed favors the fuller of two pixels. But each ink can be
    // overpaid by that much, so a faint one counts less, to keep the hue.
    unit = lower(F32(units[ink]), stake)
    bonus = lower(unit, bonus_pixels * F32(amounts[ink]))
    pressures[ink] = (F32(owed[ink]) / F32(fineness) + bonus) * (stake * stake / (unit * unit))

    // A weak ink is shaken less, since it may need every drop that it can get.
    shaken = pressures[ink] + lower(shake, 2.0 * F32(amounts[ink])) * own_noise(noise, ink)
    wishes[ink] = F32(jittered + owed[ink]) / F32(fineness) + urgency * shaken
  }

  held = @hold(amounts, noise)
  is_let_go =
    @has_close_sizes and deepest > letting_go_debt and @is_costly_to_hold(color, held, pressures)
  volumes = @nearest(if is_let_go { amounts } else { held }, wishes)
  var left: [Error; lanes] = [0; lanes]
  for ink in 0..lanes {
    unpayable = max(0, (owed[ink] >> forgiving_bits) - (fineness * solid - targets[ink]))
    forgiven = if debts[ink] == deepest { unpayable } else { 0 }
    left[ink] = owed[ink] + targets[ink] - forgiven - fineness * volumes[ink]
  }

  Laid { volumes, errors: left }
}

// From -0.5 to 0.5. Each ink has another multiple of the noise, so that no two of them keep step.
// These multiples change quickly from pixel to pixel, and so add little grain.
inline fn own_noise(noise: u32, ink: Size) -> F32 {
  F32(i32((noise *% (10 +% 4 *% u32.wrap(ink))) >> 16)) / 65_536.0 - 0.5
}

// No mix of pixels has more of a color than this, given its total and its largest amount.
inline fn Drops.most_of(self, asked: i32, strongest: i32) -> F32 {
  lower(F32(min(Int(asked), @usable_limit)), F32(asked) * F32(@largest_that_fits) / F32(strongest))
}

// Unlike `min` and `max`, which look out for NaN, these are one instruction each.
inline fn lower(a: F32, b: F32) -> F32 {
  if a < b { a } else { b }
}

inline fn higher(a: F32, b: F32) -> F32 {
  if a > b { a } else { b }
}
