// Lets a shadow's larger drops in gradually, so that a dark gradient has no hard edge.
//
// A color's reach jumps where an amount passes a size, since the next size is then allowed. So for
// a stretch above each size, its *ramp*, only some of the pixels may use the next one, and their
// share rises from none to all. On the others the ink is *held* to the size that it has passed.
//
// The constants here were found by searching, and shadow.stet says what to check if you change
// them.
part of drops

// A longer ramp would be smoother, but would leave 60% of four inks short at a limit of 250%.
const longest_ramp = 18 * 257

// A held ink has to be owed a whole larger drop before its color is lightened. If that drop is more
// than this many times the size below it, so much is missing by then that the hue or depth is off.
const steepest_ramp = 7

type RampLength = i32 where 0 <= it <= longest_ramp

// The way up from one size to the next.
type Ramp {
  gap: Volume,
  length: RampLength,
  // The least whole number that covers the gap over that length.
  slope: Volume,
}
  claim @slope * max(1, @length) < @gap + max(1, @length)

// A color may only fall short of its reach within a third of a size. And within a third of the gap,
// the larger drop is let in faster than the amount comes to need it.
fn Ramp.new(low: Volume, high: Volume) -> Ramp {
  gap = high - low
  length = if high > steepest_ramp * low { 0 } else { min(min(low, gap) / 3, longest_ramp) }
  Ramp { gap, length, slope: gap.ceil_div(max(1, length)) }
}

// An ink's unit is the smallest volume that holds its amount, except that it rises to each size
// ahead of time, over a ramp's length. If it jumped, a gradient would have a line there.
inline fn Drops.debt_unit(self, amount: Amount) -> Volume {
  rise = @small_ramp.rise(amount - @small) + @medium_ramp.rise(amount - @medium)
  min(@small + rise, @largest_that_fits)
}

inline fn Ramp.rise(self, over: i32) -> Volume {
  min(@gap, @slope * (over + @length).clamp(0, max(1, @length)))
}

// Held inks may be let go once an ink is owed this much.
const letting_go_debt_in_units: F32 = 0.5

// The amounts that say which sizes this pixel may use. They're held, unless the color would lose
// too much by that.
inline fn Drops.hold_unless_costly<lanes>(
  self,
  color: Color<lanes>,
  debts: Debts<lanes>,
  pressures: [F32; lanes],
  noise: u32,
) -> [u16; lanes] {
  claim every ink in 0..lanes { result[ink] <= color.amounts[ink] }

  held = @hold(color.amounts, noise)
  is_let_go = @has_close_sizes
    and debts.deepest_in_units > letting_go_debt_in_units
    and @is_costly_to_hold(color, held, pressures)
  if is_let_go { color.amounts } else { held }
}

// The amounts, with each ink that's held on this pixel lowered to its size. All inks go by the same
// noise, or the few pixels that several of them open up would add up to a step.
inline fn Drops.hold<lanes>(self, amounts: [u16; lanes], noise: u32) -> [u16; lanes] {
  claim every ink in 0..lanes { result[ink] <= amounts[ink] }

  // The first larger drops add the most ink, so the ramp is bent to let them in more slowly.
  fraction = Int(noise >> 16)
  bent = (fraction * (3 * 65_536 - fraction)) >> 17
  small_until = @small + i32((bent * @small_ramp.length) >> 16)
  medium_until = @medium + i32((bent * @medium_ramp.length) >> 16)

  var held = amounts
  for ink in 0..lanes {
    amount = i32(amounts[ink])
    var kept = amount
    if amount <= medium_until { kept = min(amount, @medium) }
    if amount <= small_until { kept = min(amount, @small) }
    held[ink] = u16(kept)
  }

  held
}

// Says whether the gap above some size is narrow, beside that size or the widest gap. Searches only
// found holding too costly on such heads. Others are spared the test, whose rare false alarms would
// show as steps.
fn has_close_sizes(volumes: [u16], slack: Volume) -> Bool {
  not every at in 1..volumes.size {
    3 * Int(volumes[at] - volumes[at - 1]) >= 2 * max(slack, i32(volumes[at - 1]))
  }
}

// The share of its ink that a color may lose to holding.
const most_loss: F32 = 0.025

// A held color is still due what it would get with *every* ink lowered that's less than a third
// above a size, held or not. That's more if the inks that aren't held are the ones that there's
// least room for, and then their excess has a larger share of the debts' pressure than it has of
// the color.
inline fn Drops.is_costly_to_hold<lanes>(
  self,
  color: Color<lanes>,
  held: [u16; lanes],
  pressures: [F32; lanes],
) -> Bool {
  var excess: i32 = 0, on_asked = F32(0), on_excess = F32(0)
  for ink in 0..lanes {
    amount = i32(color.amounts[ink])
    (size, _) = @volumes_around(max(0, amount - 1))
    is_over = (held[ink] == color.amounts[ink]) & (3 * (amount - size) < size)
    over = if is_over { amount - size } else { 0 }
    pressure = higher(0.0, pressures[ink])
    excess += over
    on_asked += pressure * F32(amount)
    on_excess += pressure * F32(over)
  }

  on_excess > on_asked * (F32(excess) / F32(color.total) + most_loss)
}
