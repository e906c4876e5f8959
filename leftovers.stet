// Decides which of its neighbors' errors a pixel takes on.
//
// A shadow's errors are debts of up to three drops, which it needs in order to keep its depth and
// hue. In any other color they would print as a line.
part of dither

// What was left by the last pixel, and by those above this one, the last and the next.
data Leftovers<lanes> {
  errors: [[Error; lanes]; 4],
  // The depth of each that was a shadow, and 0 for the rest.
  shadows: [Depth; 4],
}

// Floyd and Steinberg's weights.
inline fn blend<lanes>(errors: [[Error; lanes]; 4]) -> [Error; lanes] {
  var blended: [Error; lanes] = [0; lanes]
  for ink in 0..lanes {
    from_above = 5 * errors[1][ink] + 3 * errors[2][ink] + errors[3][ink] + 8
    blended[ink] = (7 * errors[0][ink] + from_above) >> 4
  }

  blended
}

// A paler shadow is mostly bare paper, so one drop's error is large beside its color. It would
// print too dark if its errors were dropped, and off in hue if they were counted twice.
inline fn is_dark(depth: Depth) -> Bool { 2 * depth >= solid }

inline fn Leftovers.deepest(self) -> Depth {
  max(max(@shadows[0], @shadows[1]), max(@shadows[2], @shadows[3]))
}

// A shadow's debts can be many pixels' worth of a far paler color, and would leave a dark line or a
// white gap in it. So a pixel that's under half as deep starts afresh.
inline fn Leftovers.would_swamp(self, depth: Depth) -> Bool { @deepest() > 2 * depth }

// A tint takes a dark shadow for white. A solid ink can't pay a debt, and would carry it any
// distance to the next color.
inline fn Leftovers.for_tint(self, depth: Depth) -> [Error; lanes] {
  // Starting afresh just below one would move the dots from where they are below white.
  if @would_swamp(depth) and not is_dark(@shadows[1]) { return [0; lanes] }

  var taken = @errors
  for at in 0..4 {
    if is_dark(@shadows[at]) { taken[at] = [0; lanes] }
  }

  blend(taken)
}

// A shadow takes nothing from across an edge. `distances` says how far each neighbor's color is.
inline fn Leftovers.for_shadow(self, depth: Depth, distances: [Depth; 4]) -> [Error; lanes] {
  if @would_swamp(depth) { return [0; lanes] }

  // In a grainy picture even the nearest color is some way off, and then there's no edge.
  nearest = min(min(distances[0], distances[1]), min(distances[2], distances[3]))
  edge = 4 * nearest + depth / 8
  if distances.all(distance => distance <= edge) { return blend(@errors) }

  // For a dark shadow, the nearest neighbor stands in for those across the edge. Otherwise a thin
  // line's debts would drain away before its weaker inks were owed a drop, and an area's would take
  // many rows to build up.
  var stand_in: [Error; lanes] = [0; lanes]
  for at in reverse 0..4 {
    if is_dark(depth) and distances[at] == nearest { stand_in = @errors[at] }
  }

  var taken = @errors
  for at in 0..4 {
    if distances[at] > edge { taken[at] = stand_in }
  }

  blend(taken)
}
