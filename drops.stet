// Chooses the drops for one pixel, within the ink limit.
part nearest

// The amount that asks for the largest drop on every pixel. Volumes and the limit use this scale.
export const solid = 65_535

// A pass has two bits for each pixel, and one of their values means no drop.
export const max_drop_sizes = 3

// A pixel's inks are worked on side by side, in one or two vectors. An ICC profile has at most 15.
export const max_inks = 16

// 0 is no drop, and 1 is the smallest.
pub type DropSize = u8 where it <= max_drop_sizes

// Fills the places of the sizes that a head doesn't have. No amount reaches it.
const out_of_reach = solid + 1

type Amount = i32 where 0 <= it <= solid
type Limit = Int where it >= 0
type Volume = i32 where 0 <= it <= out_of_reach

// Ink that's owed, or was overpaid. An ink never overpays by more than a drop, and `budget` stops a
// pixel's debt at about the limit, so an error stays under half of this.
const max_error = 1 << 23
pub type Error = i32 where -max_error <= it <= max_error

// The drops that a head can fire, and how much ink the paper can take on one pixel.
pub type Drops {
  small: Volume,
  medium: Volume,
  large: Volume,
  pub readonly limit: Limit,
  // The widest gap between two sizes. Ordinary rounding can leave a debt of about this much.
  slack: Volume,
}
  where (0 < small < medium < large and large == solid)
    or (0 < small < medium and medium == solid and large == out_of_reach)
    or (small == solid and medium == out_of_reach and large == out_of_reach)

pub fn are_valid_volumes(volumes: [u16]) -> Bool {
  1 <= volumes.size <= max_drop_sizes
    and volumes[0] > 0
    and volumes[volumes.size - 1] == solid
    and every at in 1..volumes.size { volumes[at - 1] < volumes[at] }
}

pub fn Drops.new(volumes: [u16], limit: Limit) -> Drops {
  require are_valid_volumes(volumes)
  claim result.limit == limit and result.volume(0) == 0
  claim every at, volume in volumes { result.volume(u8(at + 1)) == volume }

  small = i32(volumes[0])
  medium = if volumes.size >= 2 { i32(volumes[1]) } else { out_of_reach }
  large = if volumes.size >= 3 { i32(volumes[2]) } else { out_of_reach }
  Drops { small, medium, large, limit, slack: max(small, max(medium - small, large - medium)) }
}

pub fn Drops.volume(self, size: DropSize) -> Int { [0, @small, @medium, @large][size] }

// How much ink a pixel may aim for, when its neighbors have left it `debt` to make up.
//
// Whole drops can't always add up to the limit, so a dark area can owe more with every pixel.
// Aiming lower as the debt grows lightens all of its inks alike. Capping each ink's error instead
// would starve the weaker inks, and change the hue.
inline fn Drops.budget(self, debt: i32) -> Limit { max(0, @limit - max(0, Int(debt) - @slack)) }

// A pixel's drops, and the errors that it leaves to its neighbors.
pub data Choice<lanes> { sizes: [DropSize; lanes], errors: [Error; lanes] }

// Chooses a size for each ink of a pixel. The amounts are scaled to fit the limit, and each is
// rounded to the size just below or just above it, by a threshold that `noise` sets. While the
// drops come to more than the limit, the ink that was least over its threshold goes back down.
//
// `errors` has what the neighbors left for each ink to make up. Each array is a vector with an ink
// in each lane, and each loop is a few instructions, so merging loops can make this slower.
pub inline fn Drops.choose<lanes>(
  self,
  amounts: [u16; lanes],
  errors: [Error; lanes],
  noise: u32,
) -> Choice<lanes> {
  // No pixel gets more ink than the limit.
  claim result.sizes.sum(size => @volume(size)) <= @limit

  // An ink never gets a larger drop than it takes to hold its amount, so white gets none.
  claim every ink in 0..lanes { @is_needed(result.sizes[ink], amounts[ink]) }

  var targets: [Amount; lanes] = [0; lanes], owed = errors
  for ink in 0..lanes { targets[ink] = amounts[ink] }

  // An error stops where its ink does, so it can't cross white and show up on the other side.
  for ink in 0..lanes {
    owed[ink] = if targets[ink] == 0 { 0 } else { owed[ink] }
  }

  var debt: i32 = 0
  for ink in 0..lanes { debt += owed[ink] }
  scale_to_fit(edit targets, @budget(debt))

  var below: [Volume; lanes] = [0; lanes], laid: [Volume; lanes] = [0; lanes]
  var needs = [i32(0); lanes]
  for ink in 0..lanes {
    invariant every at in 0..ink {
      @may_get(amounts[at], below[at]) and @may_get(amounts[at], laid[at])
    }

    target = targets[ink]
    (low, high) = @volumes_around(target)
    need = target + owed[ink] - threshold(low, high, noise, ink)

    // This looks at the amount and not the target, or an ink that's scaled to 0 could never pay.
    is_raised = (i32(amounts[ink]) > low) & (need > 0)
    below[ink] = low
    laid[ink] = if is_raised { high } else { low }
    needs[ink] = if is_raised { need * max_inks - i32(ink) } else { no_need }
  }

  while total(laid) > @limit {
    invariant every at in 0..lanes { @may_get(amounts[at], laid[at]) }

    var least = no_need
    for ink in 0..lanes { least = min(least, needs[ink]) }
    for ink in 0..lanes {
      laid[ink] = if needs[ink] == least { below[ink] } else { laid[ink] }
    }

    for ink in 0..lanes {
      needs[ink] = if needs[ink] == least { no_need } else { needs[ink] }
    }
  }

  var choice = Choice<lanes> { sizes: [0; lanes], errors: [0; lanes] }
  for ink in 0..lanes { choice.sizes[ink] = @size_of(laid[ink]) }
  for ink in 0..lanes { choice.errors[ink] = targets[ink] + owed[ink] - laid[ink] }
  choice
}

// No smaller size would hold the amount.
pub spec fn Drops.is_needed(self, size: DropSize, amount: Int) -> Bool {
  size == 0 or @volume(size - 1) < amount
}

// The volume is that of a size that's needed for the amount.
spec fn Drops.may_get(self, amount: Int, volume: Int) -> Bool {
  volume == 0
    or (volume == @small and amount > 0)
    or (volume == @medium and amount > @small)
    or (volume == @large and amount > @medium)
}

const no_need: i32 = i32.max_value()

inline fn total<lanes>(volumes: [Volume; lanes]) -> i32 {
  claim result == volumes.sum()

  var sum: i32 = 0
  for ink in 0..lanes { sum += volumes[ink] }
  sum
}

inline fn scale_to_fit<lanes>(edit amounts: [Amount; lanes], budget: Limit) {
  claim every ink in 0..lanes { amounts[ink] <= (old amounts)[ink] }

  var asked: i32 = 0
  for ink in 0..lanes { asked += amounts[ink] }
  if asked <= budget { return }

  scale = u32((budget << 16) / asked)
  for ink in 0..lanes { amounts[ink] = i32((u32(amounts[ink]) * scale) >> 16) }
}

// The largest volume that's no more than the amount, and the next one.
inline fn Drops.volumes_around(self, amount: Amount) -> (Volume, Volume) {
  var low: Volume = 0, high = @small
  if amount >= @small { (low, high) = (@small, @medium) }
  if amount >= @medium { (low, high) = (@medium, @large) }
  if amount >= @large { (low, high) = (@large, out_of_reach) }
  (low, high)
}

inline fn Drops.size_of(self, volume: Volume) -> DropSize {
  u8(i32(volume >= @small) + i32(volume >= @medium) + i32(volume >= @large))
}

// The golden ratio, in 32 bits. It keeps the thresholds of a pixel's inks far apart, so that their
// drops tend to land side by side and not on top of each other.
const noise_per_ink: u32 = 0x9E37_79B9

// A point from `low` to just under `high`.
inline fn threshold(low: Volume, high: Volume, noise: u32, ink: Size) -> i32 {
  fraction = (noise +% u32.wrap(ink) *% noise_per_ink) >> 16
  low + i32((fraction * u32(high - low)) >> 16)
}
