// Finds the allowed pixel that's nearest to what its inks wish for.
//
// Sixteen inks have billions of pixels, but they all have the same drops. So once it's settled how
// many large and medium drops there are, it's best to deal them out in order of the wishes, with
// small ones for what's left of the limit. Only those counts have to be searched.
part of drops

// Plans are tried this many at a time, one in each lane.
const batch = 16

// How many plans have at most this many large and medium drops.
fn plan_count(drops: Int) -> Int {
  proved require -1 <= drops <= max_inks

  (drops + 1) * (drops + 2) / 2
}

// Enough whole batches for `plan_count(max_inks)`.
const most_plans = 10 * batch

type Allowance = i32 where 0 <= it <= max_inks * out_of_reach

// The ink that each plan has for the drops of each size. Those with the fewest large and medium
// drops come first, and one that would pass the limit is left empty.
data Plans {
  large: [Allowance; most_plans],
  medium: [Allowance; most_plans],
  small: [Allowance; most_plans],
}

spec fn Plans.are_within(self, limit: Int) -> Bool {
  every at in 0..most_plans { @large[at] + @medium[at] + @small[at] <= limit }
}

fn Plans.new(medium: Volume, large: Volume, limit: Limit) -> Plans {
  claim result.are_within(limit)

  var plans = Plans { large: [0; most_plans], medium: [0; most_plans], small: [0; most_plans] }
  for drops in 0..=max_inks {
    for larges in 0..=drops {
      (for_large, for_medium) = (larges * large, (drops - larges) * medium)
      if for_large + for_medium > limit { continue }
      at = plan_count(drops - 1) + larges
      plans.large[at] = i32(for_large)
      plans.medium[at] = i32(for_medium)
      plans.small[at] = i32(min(limit - for_large - for_medium, max_inks * solid))
    }
  }

  plans
}

// Returns the volumes whose squared distances from the wishes add up to the least.
inline fn Drops.nearest<lanes>(
  self,
  amounts: [u16; lanes],
  wishes: [F32; lanes],
) -> [Volume; lanes] {
  claim result.sum() <= @limit
  claim every ink in 0..lanes { @may_get(amounts[ink], result[ink]) }

  var wanted: [Volume; lanes] = [0; lanes]
  for ink in 0..lanes { wanted[ink] = @nearest_drop(i32(amounts[ink]), wishes[ink]) }
  if total(wanted) <= @limit { return wanted }

  // This spares most pixels of a solid color with traces of other inks from the search.
  var larger: [Volume; lanes] = [0; lanes]
  for ink in 0..lanes {
    larger[ink] = if wanted[ink] > @small { wanted[ink] } else { 0 }
  }

  room = @limit - total(larger)
  if 0 <= room < @small and @outweighs_small_drops(wanted, wishes) { return larger }

  order = highest_first(wishes)
  plan = @best_plan(wanted, wishes, order)
  var for_large = @plans.large[plan], for_medium = @plans.medium[plan]
  var for_small = @plans.small[plan]
  var laid: [Volume; lanes] = [0; lanes]
  for ink in order {
    invariant for_large >= 0 and for_medium >= 0 and for_small >= 0
    invariant laid.sum() + for_large + for_medium + for_small <= @limit

    laid[ink] = @deal(wanted[ink], edit for_large, edit for_medium, edit for_small)
  }

  laid
}

// What an ink would get if there were no limit.
inline fn Drops.nearest_drop(self, amount: Amount, wish: F32) -> Volume {
  var volume: Volume = 0
  if (amount > 0) & (2.0 * wish > F32(@small)) { volume = @small }
  if (amount > @small) & (2.0 * wish > F32(@small + @medium)) { volume = @medium }
  if (amount > @medium) & (2.0 * wish > F32(@medium + @large)) { volume = @large }
  volume
}

// Says whether lowering any larger drop by a size would lose more than all the small ones gain.
inline fn Drops.outweighs_small_drops<lanes>(
  self,
  wanted: [Volume; lanes],
  wishes: [F32; lanes],
) -> Bool {
  var gains = [F32(0); lanes], losses = [F32(0); lanes]
  for ink in 0..lanes {
    (low, _) = @volumes_around(max(0, wanted[ink] - 1))
    step = F32(wanted[ink] - low) * (2.0 * wishes[ink] - F32(wanted[ink] + low))
    gains[ink] = if wanted[ink] > @small { 0.0 } else { step }
    losses[ink] = if wanted[ink] > @small { step } else { F32.infinity() }
  }

  gain = gains.sum()
  losses.all(loss => loss > gain)
}

// The inks in order of their wishes. Of two that are equal, the lower ink comes first.
inline fn highest_first<lanes>(wishes: [F32; lanes]) -> [Size; lanes] {
  var ranks = [i32(0); lanes]
  for other in 0..lanes {
    // An ink isn't ranked behind itself.
    invariant every ink in 0..lanes { 0 <= ranks[ink] <= other - Int(ink < other) }

    wish = wishes[other]
    for ink in 0..lanes {
      ranks[ink] += i32((wish > wishes[ink]) | ((wish == wishes[ink]) & (i32(other) < i32(ink))))
    }
  }

  var order: [Size; lanes] = [0; lanes]
  for ink in 0..lanes { order[Int(ranks[ink])] = ink }
  order
}

// Gives an ink the largest drop that it wants and that there's still ink for.
inline fn Drops.deal(
  self,
  wanted: Volume,
  edit for_large: i32,
  edit for_medium: i32,
  edit for_small: i32,
) -> Volume {
  is_large = min(wanted, for_large) >= @large
  is_medium = (min(wanted, for_medium) >= @medium) & (not is_large)
  is_small = (min(wanted, for_small) >= @small) & (not (is_large | is_medium))
  large = if is_large { @large } else { 0 }
  medium = if is_medium { @medium } else { 0 }
  small = if is_small { @small } else { 0 }
  for_large -= large
  for_medium -= medium
  for_small -= small
  large + medium + small
}

// The first of the plans whose drops come nearest to the wishes.
inline fn Drops.best_plan<lanes>(
  self,
  wanted: [Volume; lanes],
  wishes: [F32; lanes],
  order: [Size; lanes],
) -> Size {
  var takers: i32 = 0
  for ink in 0..lanes { takers += i32(wanted[ink] >= @medium) }

  var best = 0, best_gain = F32(0)
  for from in 0..plan_count(takers) by batch {
    var for_large = [i32(0); batch], for_medium = [i32(0); batch], for_small = [i32(0); batch]
    for at in 0..batch {
      for_large[at] = @plans.large[from + at]
      for_medium[at] = @plans.medium[from + at]
      for_small[at] = @plans.small[from + at]
    }

    var gains = [F32(0); batch]
    for ink in order {
      (want, twice) = (wanted[ink], 2.0 * wishes[ink])
      for at in 0..batch {
        volume = F32(@deal(want, edit for_large[at], edit for_medium[at], edit for_small[at]))

        // This is how much the drop takes off the squared distance.
        gains[at] += volume * (twice - volume)
      }
    }

    (at, gain) = first_highest(gains)
    if gain > best_gain { (best, best_gain) = (from + at, gain) }
  }

  best
}

// Halving the batch takes a few vector steps, where going through it would wait on each gain.
inline fn first_highest(gains: [F32; batch]) -> (Size, F32) {
  var eight = [F32(0); 8], four = [F32(0); 4]
  for at in 0..8 { eight[at] = higher(gains[at], gains[at + 8]) }
  for at in 0..4 { four[at] = higher(eight[at], eight[at + 4]) }
  highest = higher(higher(four[0], four[2]), higher(four[1], four[3]))

  var first: i32 = batch - 1
  for at in 0..batch {
    first = min(first, if gains[at] == highest { i32(at) } else { batch - 1 })
  }

  (first, highest)
}
