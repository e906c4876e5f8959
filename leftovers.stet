// Decides which of its neighbors' errors a pixel takes on. `errors_for` chooses among three ways.
//
// A shadow's errors are debts of up to three drops, which it needs in order to keep its depth and
// hue. In any other color they would print as a line.
part of dither

// What a pixel leaves to those after it. The paper's margins leave nothing.
data Leftover<lanes> {
  errors: [Error; lanes] = [0; lanes],
  // Its depth if it's a shadow, and 0 if it's a tint.
  shadow_depth: Depth = 0,
}

// It may be in the margin on either side.
type Column = Int where -1 <= it <= 1 << 56

data Neighbor<lanes> {
  leftover: Leftover<lanes>,
  // Where its color is, among the amounts of its row. Only a shadow takes the time to look it up.
  row: [u16],
  x: Column,
}

// The four neighbors that are already planned. *Behind* and *ahead* go by the way that this row
// runs.
data Around<T> { behind: T, above: T, above_behind: T, above_ahead: T }

inline fn Around.map<T, U>(self, f: fn(T) -> U) -> Around<U> {
  Around {
    behind: f(@behind),
    above: f(@above),
    above_behind: f(@above_behind),
    above_ahead: f(@above_ahead),
  }
}

inline fn Around.highest(self, f: fn(T) -> Depth) -> Depth {
  max(max(f(@behind), f(@above)), max(f(@above_behind), f(@above_ahead)))
}

// Among other tints, a tint takes on all of their errors. Shadows, and tints beside them, take
// fewer.
inline fn errors_for<lanes>(
  color: Color<lanes>,
  neighbors: Around<Neighbor<lanes>>,
  drops: Drops,
  inks: Size,
) -> [Error; lanes] {
  if not drops.is_tint(color) {
    return errors_for_shadow(color, drops.depth_of(color), neighbors, inks)
  }

  if deepest_shadow(neighbors) > 0 {
    return errors_for_tint_by_shadow(drops.depth_of(color), neighbors)
  }

  blend(neighbors.map(neighbor => neighbor.leftover.errors))
}

// Floyd and Steinberg's weights.
inline fn blend<lanes>(errors: Around<[Error; lanes]>) -> [Error; lanes] {
  var blended: [Error; lanes] = [0; lanes]
  for ink in 0..lanes {
    from_above = 5 * errors.above[ink] + 3 * errors.above_behind[ink] + errors.above_ahead[ink] + 8
    blended[ink] = (7 * errors.behind[ink] + from_above) >> 4
  }

  blended
}

// A paler shadow is mostly bare paper, so one drop's error is large beside its color. It would
// print too dark if its errors were dropped, and off in hue if they were counted twice.
inline fn is_dark(depth: Depth) -> Bool { 2 * depth >= solid }

inline fn Neighbor.is_dark_shadow(self) -> Bool { is_dark(@leftover.shadow_depth) }

inline fn deepest_shadow<lanes>(neighbors: Around<Neighbor<lanes>>) -> Depth {
  neighbors.highest(neighbor => neighbor.leftover.shadow_depth)
}

// A shadow's debts can be many pixels' worth of a far paler color, and would leave a dark line or a
// white gap in it. So a pixel that's under half as deep starts afresh.
inline fn is_swamped<lanes>(depth: Depth, neighbors: Around<Neighbor<lanes>>) -> Bool {
  deepest_shadow(neighbors) > 2 * depth
}

// A tint takes a dark shadow for white. A solid ink can't pay a debt, and would carry it any
// distance to the next color.
inline fn errors_for_tint_by_shadow<lanes>(
  depth: Depth,
  neighbors: Around<Neighbor<lanes>>,
) -> [Error; lanes] {
  nothing: [Error; lanes] = [0; lanes]

  // Starting afresh just below one would move the dots from where they are below white.
  if is_swamped(depth, neighbors) and not neighbors.above.is_dark_shadow() { return nothing }

  blend(neighbors.map(neighbor => {
    if neighbor.is_dark_shadow() { nothing } else { neighbor.leftover.errors }
  }))
}

// A neighbor's errors, and how far its color is from the pixel's, over all inks.
data Offer<lanes> { errors: [Error; lanes], distance: Depth }

// A shadow takes nothing from across an edge.
inline fn errors_for_shadow<lanes>(
  color: Color<lanes>,
  depth: Depth,
  neighbors: Around<Neighbor<lanes>>,
  inks: Size,
) -> [Error; lanes] {
  nothing: [Error; lanes] = [0; lanes]
  if is_swamped(depth, neighbors) { return nothing }

  // In a grainy picture even the nearest color is some way off, and then there's no edge.
  offers = neighbors.map(neighbor => neighbor.offer_to(color, inks))
  nearest =
    nearer(nearer(offers.behind, offers.above), nearer(offers.above_behind, offers.above_ahead))
  edge = 4 * nearest.distance + depth / 8
  if offers.highest(offer => offer.distance) <= edge {
    return blend(offers.map(offer => offer.errors))
  }

  // For a dark shadow, the nearest neighbor stands in for those across the edge. Otherwise a thin
  // line's debts would drain away before its weaker inks were owed a drop, and an area's would take
  // many rows to build up.
  stand_in = if is_dark(depth) { nearest.errors } else { nothing }
  blend(offers.map(offer => if offer.distance > edge { stand_in } else { offer.errors }))
}

// In a tie it's the first.
inline fn nearer<lanes>(first: Offer<lanes>, second: Offer<lanes>) -> Offer<lanes> {
  if second.distance < first.distance { second } else { first }
}

// The margins are white.
inline fn Neighbor.offer_to(self, color: Color<lanes>, inks: Size) -> Offer<lanes> {
  require inks <= lanes

  is_inside = 0 <= @x and @x * inks + inks <= @row.size
  amounts = if is_inside { spread<lanes>(@row, @x * inks, inks) } else { [u16(0); lanes] }
  var distance: i32 = 0
  for ink in 0..lanes {
    distance += i32((i32(color.amounts[ink]) - i32(amounts[ink])).abs())
  }

  Offer { errors: @leftover.errors, distance }
}
