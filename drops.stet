// Chooses the drops for one pixel, within the ink limit.
part nearest, ramp, shadow

// The amount that asks for the largest drop on every pixel. Volumes and the limit use this scale.
export const solid = 65_535

// A pass has two bits for each pixel, and one of their values means no drop.
export const max_drop_sizes = 3

// A pixel's inks are worked on side by side, in one or two vectors. An ICC profile has at most 15.
export const max_inks = 16

// 0 is no drop, and 1 is the smallest.
pub type DropSize = u8 where it <= max_drop_sizes

// Fills the places of the sizes that a head doesn't have. No amount reaches it.
const out_of_reach = solid + 1

// The ink on one pixel, over all of its inks.
pub type Depth = i32 where 0 <= it <= max_inks * solid

type Amount = i32 where 0 <= it <= solid
type Limit = Int where it >= 0
type Volume = i32 where 0 <= it <= out_of_reach

// Errors are counted in *fine* parts, with this many to an amount of 1, since a drop can be that
// small.
pub const fineness = 1 << fine_bits
const fine_bits = 8

// Ink that's owed, or was overpaid. A pixel takes on at most three drops' worth, and adds at most
// one to it. `Dither.plan_row` claims that it never panics, which proves this bound.
const max_error = 4 * out_of_reach * fineness
pub type Error = i32 where -max_error <= it <= max_error

// The drops that a head can fire, and how much ink the paper can take on one pixel.
pub type Drops {
  small: Volume,
  medium: Volume,
  large: Volume,
  pub readonly limit: Limit,
  // The widest gap between two sizes. Ordinary rounding can leave a debt of about this much.
  slack: Volume,
  // The largest drop within the limit, or else the smallest.
  largest_that_fits: Volume,
  // The limit, less any part of it that the drops can never fill.
  usable_limit: Limit,
  plans: Plans,
  small_ramp: Ramp,
  medium_ramp: Ramp,
  has_close_sizes: Bool,
}
  where (0 < small < medium < large and large == solid)
    or (0 < small < medium and medium == solid and large == out_of_reach)
    or (small == solid and medium == out_of_reach and large == out_of_reach)
  claim @plans.are_within(@limit) and @largest_that_fits <= solid

pub fn are_valid_volumes(volumes: [u16]) -> Bool {
  1 <= volumes.size <= max_drop_sizes
    and volumes[0] > 0
    and volumes[volumes.size - 1] == solid
    and every at in 1..volumes.size { volumes[at - 1] < volumes[at] }
}

pub fn Drops.new(volumes: [u16], limit: Limit) -> Drops {
  require are_valid_volumes(volumes)
  claim result.limit == limit and result.volume(0) == 0
  claim every at, volume in volumes { result.volume(u8(at + 1)) == volume }
  claim every size in volumes.size + 1..=max_drop_sizes { result.volume(u8(size)) > solid }
  claim never panics

  small = i32(volumes[0])
  medium = if volumes.size >= 2 { i32(volumes[1]) } else { out_of_reach }
  large = if volumes.size >= 3 { i32(volumes[2]) } else { out_of_reach }
  slack = max(small, max(medium - small, large - medium))
  largest_that_fits = i32(volumes.last_where(volume => volume <= limit) else volumes[0])
  var divisor = solid
  for volume in volumes { divisor = divisor.gcd(volume) }
  usable_limit = limit - limit % divisor
  Drops {
    small,
    medium,
    large,
    limit,
    slack,
    largest_that_fits,
    usable_limit,
    plans: Plans(medium, large, limit),
    small_ramp: Ramp(small, medium),
    medium_ramp: Ramp(medium, large),
    has_close_sizes: has_close_sizes(volumes, slack),
  }
}

pub fn Drops.volume(self, size: DropSize) -> Int { [0, @small, @medium, @large][size] }

// What a pixel asks for: an amount of each ink, and their total.
pub type Color<lanes> { pub readonly amounts: [u16; lanes], total: Depth }
  claim @total == @amounts.sum()

pub inline fn Color.new(amounts: [u16; lanes]) -> Color<lanes> {
  claim result.amounts == amounts

  var total: i32 = 0
  for ink in 0..lanes { total += i32(amounts[ink]) }
  Color { amounts, total }
}

// A pixel's drops, and the errors that it leaves to its neighbors.
pub data Choice<lanes> { sizes: [DropSize; lanes], errors: [Error; lanes] }

// The same, with volumes for sizes.
data Laid<lanes> { volumes: [Volume; lanes], errors: [Error; lanes] }

// Chooses a size for each ink of a pixel.
//
// `errors` has what the neighbors left for each ink to make up. Each array is a vector with an ink
// in each lane, and each loop is a few instructions, so merging loops can make this slower.
pub inline fn Drops.choose<lanes>(
  self,
  color: Color<lanes>,
  errors: [Error; lanes],
  noise: u32,
) -> Choice<lanes> {
  spec amounts = color.amounts

  // No pixel gets more ink than the limit.
  claim result.sizes.sum(size => @volume(size)) <= @limit

  // An ink never gets a larger drop than it takes to hold its amount, so white gets none.
  claim every ink in 0..lanes { @is_needed(result.sizes[ink], amounts[ink]) }

  // Where the limit has room to round every ink up, none gets less than it would by rounding down.
  claim if @has_room_for(amounts) {
    every ink in 0..lanes { @is_enough(@volume(result.sizes[ink]), amounts[ink]) }
  }

  laid = if @is_tint(color) {
    @choose_for_tint(color.amounts, errors, noise)
  } else {
    @choose_for_shadow(color, errors, noise)
  }

  var choice = Choice<lanes> { sizes: [0; lanes], errors: laid.errors }
  for ink in 0..lanes { choice.sizes[ink] = @size_of(laid.volumes[ink]) }
  choice
}

// The ink that a pixel asks for, up to the limit.
pub inline fn Drops.depth_of<lanes>(self, color: Color<lanes>) -> Depth {
  i32(min(Int(color.total), @limit))
}

// A tint can get all of its ink from the sizes just below and just above its amounts. That's so if
// there's room to spare for the widest gap between sizes, or for every ink to be rounded up.
// Any other color is a shadow.
pub inline fn Drops.is_tint<lanes>(self, color: Color<lanes>) -> Bool {
  claim if result { color.amounts.sum() <= @limit }
  claim if @has_room_for(color.amounts) { result }

  if color.total + @slack <= @limit { return true }

  amounts = color.amounts
  var fullest: i32 = 0
  for ink in 0..lanes {
    invariant fullest == amounts[..ink].sum(amount => @least_that_holds(amount))

    fullest += @rounded_up(i32(amounts[ink]))
  }

  fullest <= @limit
}

// Each amount is rounded to the size just below or just above it, by a threshold that `noise` sets.
// While the drops come to more than the limit, the ink that was least over its threshold goes back
// down.
inline fn Drops.choose_for_tint<lanes>(
  self,
  amounts: [u16; lanes],
  errors: [Error; lanes],
  noise: u32,
) -> Laid<lanes> {
  proved require amounts.sum() <= @limit
  claim result.volumes.sum() <= @limit
  claim every ink in 0..lanes { @may_get(amounts[ink], result.volumes[ink]) }
  claim every ink in 0..lanes { @is_enough(result.volumes[ink], amounts[ink]) }

  var targets: [Amount; lanes] = [0; lanes], owed = [i32(0); lanes]
  for ink in 0..lanes { targets[ink] = amounts[ink] }

  // An error stops where its ink does, so it can't cross white and show up on the other side. And a
  // tint takes on no more of a shadow's debt than any tint could have run up.
  for ink in 0..lanes {
    most = if targets[ink] == 0 { 0 } else { @slack }
    owed[ink] = ((errors[ink] + fineness / 2) >> fine_bits).clamp(-most, most)
  }

  var below: [Volume; lanes] = [0; lanes], laid: [Volume; lanes] = [0; lanes]
  var needs = [i32(0); lanes]
  for ink in 0..lanes {
    target = targets[ink]
    (low, high) = @volumes_around(target)

    // Only `owed` has to wait for the last pixel, so it's added last.
    need = owed[ink] + (target - threshold(low, high, noise, ink))
    is_raised = (target > low) & (need > 0)
    below[ink] = low
    laid[ink] = if is_raised { high } else { low }
    needs[ink] = if is_raised { need * max_inks - i32(ink) } else { no_need }
  }

  while total(laid) > @limit {
    invariant below.sum() <= @limit
    invariant every ink in 0..lanes {
      if needs[ink] == no_need { laid[ink] == below[ink] } else { laid[ink] > below[ink] }
    }

    decreases laid.sum()

    least = least_of(needs)
    prove any ink in 0..lanes { needs[ink] != no_need }
    spec before = laid
    for ink in 0..lanes {
      laid[ink] = if needs[ink] == least { below[ink] } else { laid[ink] }
    }

    prove every ink in 0..lanes { laid[ink] <= before[ink] }
    prove any ink in 0..lanes { laid[ink] < before[ink] }
    prove laid.sum() < before.sum()

    for ink in 0..lanes {
      needs[ink] = if needs[ink] == least { no_need } else { needs[ink] }
    }
  }

  var left: [Error; lanes] = [0; lanes]
  for ink in 0..lanes {
    left[ink] = fineness * (targets[ink] + owed[ink] - laid[ink])
  }

  Laid { volumes: laid, errors: left }
}

// No smaller size would hold the amount.
pub spec fn Drops.is_needed(self, size: DropSize, amount: Int) -> Bool {
  size == 0 or @volume(size - 1) < amount
}

// No larger drop is within the amount.
pub spec fn Drops.is_enough(self, volume: Int, amount: Int) -> Bool {
  (@small <= volume or amount < @small)
    and (@medium <= volume or amount < @medium)
    and (@large <= volume or amount < @large)
}

pub spec fn Drops.least_that_holds(self, amount: Int) -> Int {
  if amount == 0 {
    0
  } else if amount <= @small {
    @small
  } else if amount <= @medium {
    @medium
  } else {
    @large
  }
}

// Rounding every amount up fits the limit.
pub spec fn Drops.has_room_for(self, amounts: [u16]) -> Bool {
  amounts.sum(amount => @least_that_holds(amount)) <= @limit
}

// The volume is that of a size that's needed for the amount.
spec fn Drops.may_get(self, amount: Int, volume: Int) -> Bool {
  volume == 0
    or (volume == @small and amount > 0)
    or (volume == @medium and amount > @small)
    or (volume == @large and amount > @medium)
}

const no_need: i32 = i32.max_value()

inline fn total<lanes>(volumes: [Volume; lanes]) -> i32 {
  claim result == volumes.sum()

  var sum: i32 = 0
  for ink in 0..lanes { sum += volumes[ink] }
  sum
}

inline fn least_of<lanes>(needs: [i32; lanes]) -> i32 {
  claim every ink in 0..lanes { result <= needs[ink] }
  claim result == no_need or any ink in 0..lanes { result == needs[ink] }

  var least = no_need
  for ink in 0..lanes { least = min(least, needs[ink]) }
  least
}

// The smallest volume that holds the amount.
inline fn Drops.rounded_up(self, amount: Amount) -> Volume {
  var volume: Volume = 0
  if amount > 0 { volume = @small }
  if amount > @small { volume = @medium }
  if amount > @medium { volume = @large }
  volume
}

// The largest volume that's no more than the amount, and the next one.
inline fn Drops.volumes_around(self, amount: Amount) -> (Volume, Volume) {
  var low: Volume = 0, high = @small
  if amount >= @small { (low, high) = (@small, @medium) }
  if amount >= @medium { (low, high) = (@medium, @large) }
  if amount >= @large { (low, high) = (@large, out_of_reach) }
  (low, high)
}

inline fn Drops.size_of(self, volume: Volume) -> DropSize {
  u8(i32(volume >= @small) + i32(volume >= @medium) + i32(volume >= @large))
}

// The golden ratio, in 32 bits. It keeps the thresholds of a pixel's inks far apart, so that their
// drops tend to land side by side and not on top of each other.
const noise_per_ink: u32 = 0x9E37_79B9

// A point from `low` to just under `high`.
inline fn threshold(low: Volume, high: Volume, noise: u32, ink: Size) -> i32 {
  fraction = (noise +% u32.wrap(ink) *% noise_per_ink) >> 16
  low + i32((fraction * u32(high - low)) >> 16)
}
