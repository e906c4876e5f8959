// Chooses the drops for one pixel, within the ink limit.

// The amount that asks for the largest drop on every pixel. Volumes and the limit use this scale.
export const solid = 65_535

// A pass has two bits for each pixel, and one of their values means no drop.
export const max_drop_sizes = 3

// Up to this many inks, a pixel's rounding errors fit in 32 bits.
export const max_inks = 255

// 0 is no drop, and 1 is the smallest.
pub type DropSize = u8 where it <= max_drop_sizes

// Fills the places of the sizes that a head doesn't have. No amount reaches it.
const out_of_reach = solid + 1

type Volume = Int where 0 <= it <= out_of_reach

// The drops that a head can fire, and how much ink the paper can take on one pixel.
pub type Drops {
  volumes: [Volume; max_drop_sizes + 2],
  pub readonly limit: Size,
  // The widest gap between two sizes. Ordinary rounding can leave a debt of about this much.
  slack: Volume,
}

pub fn are_valid_volumes(volumes: [u16]) -> Bool {
  1 <= volumes.size <= max_drop_sizes
    and volumes[0] > 0
    and volumes[volumes.size - 1] == solid
    and every at in 1..volumes.size { volumes[at - 1] < volumes[at] }
}

pub fn Drops.new(volumes: [u16], limit: Size) -> Drops {
  require are_valid_volumes(volumes)

  var by_size: [Volume; max_drop_sizes + 2] = [out_of_reach; max_drop_sizes + 2]
  by_size[0] = 0
  var slack: Volume = 0
  for at, volume in volumes {
    by_size[at + 1] = volume
    slack = max(slack, volume - by_size[at])
  }

  Drops { volumes: by_size, limit, slack }
}

pub fn Drops.volume(self, size: DropSize) -> Int { @volumes[size] }

// The largest size that holds no more than this amount.
fn Drops.size_below(self, amount: Int) -> DropSize {
  u8(amount >= @volumes[1]) + u8(amount >= @volumes[2]) + u8(amount >= @volumes[3])
}

// How much more the next size holds.
fn Drops.step_above(self, size: DropSize) -> Int { @volumes[size + 1] - @volumes[size] }

// How much ink a pixel may aim for, when its neighbors have left it `debt` to make up.
//
// Whole drops can't always add up to the limit, so a dark area can owe more with every pixel.
// Aiming lower as the debt grows lightens all of its inks alike. Capping each ink's error instead
// would starve the weaker inks, and change the hue.
fn Drops.budget(self, debt: Int) -> Int { (@limit + @slack - debt).clamp(0, @limit) }

// Chooses a size for each ink of a pixel. Each amount is scaled to fit the limit, and rounded down
// to a drop size. Then those that are over their threshold go up one size, if there's room.
//
// `errors` has what the neighbors left for each ink to make up, and gets what this pixel leaves.
// `noise` sets the thresholds, and `needs` is scratch space.
pub fn Drops.choose(
  self,
  amounts: [u16],
  noise: u32,
  edit errors: [i32],
  edit needs: [i32],
  edit sizes: [DropSize],
) {
  require amounts.size <= max_inks
  require errors.size == amounts.size, needs.size == amounts.size, sizes.size == amounts.size

  var total = 0, debt = 0
  for ink, amount in amounts {
    // An error stops where its ink does, so it can't cross white and show up on the other side.
    if amount == 0 { errors[ink] = 0 }
    total += amount
    debt += errors[ink]
  }

  budget = @budget(debt)
  var room: Int = @limit
  for ink, amount in amounts {
    target = if total > budget { Int(amount) * budget / total } else { Int(amount) }
    size = @size_below(target)
    rest = target - @volumes[size]
    sizes[ink] = size
    room -= @volumes[size]
    errors[ink] += i32(rest)
    needs[ink] = if rest == 0 { 0 } else { errors[ink] - threshold(noise, ink, @step_above(size)) }
  }

  while neediest(needs) is some(ink) {
    needs[ink] = 0
    step = @step_above(sizes[ink])
    if step <= room {
      sizes[ink] += 1
      room -= step
      errors[ink] -= i32(step)
    }
  }
}

// The golden ratio, in 32 bits. It keeps the thresholds of a pixel's inks far apart, so that their
// drops tend to land side by side and not on top of each other.
const noise_per_ink: u32 = 0x9E37_79B9

// A point from 0 to just under `step`.
fn threshold(noise: u32, ink: Int, step: Int) -> i32 {
  i32((Int(noise +% u32(ink) *% noise_per_ink) * step) >> 32)
}

// The first ink with the greatest need, if any is above 0.
fn neediest(needs: [i32]) -> Int? {
  var found: Int? = none, greatest: i32 = 0
  for ink, need in needs {
    if need > greatest { (found, greatest) = (ink, need) }
  }

  found
}
