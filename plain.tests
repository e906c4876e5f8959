// A slow, plain halftoner for the tests to compare with. It holds the whole picture, and calls
// nothing in the library.

// `picture` and the result are indexed by row, column and ink.
pub fn plan(picture: [List<List<Int>>], drops: [Int], limit: Int) -> List<List<List<Int>>> {
  var sizes = copy picture
  volumes = [0] + copy drops
  widest_gap = List.filled_by(drops.size, at => volumes[at + 1] - volumes[at]).max() else 0
  head = Head { volumes, limit, widest_gap }
  var errors = Map<(Int, Int), List<Int>>()
  for y, row in picture {
    forward = if y % 2 == 0 { 1 } else { -1 }
    for done in 0..row.size {
      x = if forward == 1 { done } else { row.size - 1 - done }
      white = List.filled(row[x].size, 0)

      // The row above ran the other way.
      places = [
        (x - forward, y, 7),
        (x, y - 1, 5),
        (x - forward, y - 1, 3),
        (x + forward, y - 1, 1),
      ]
      neighbors = places.map(((column, line, weight)) => Neighbor {
        color: picture.get(line)?.get(column) else white,
        errors: errors.get((column, line)) else white,
        weight,
      })

      planned = plan_pixel(head, x, y, row[x], head.owed(row[x], neighbors))
      sizes[y][x] = planned.map(((size, _)) => size)
      errors[(x, y)] = planned.map(((_, error)) => error)
    }
  }

  sizes
}

data Neighbor { color: List<Int>, errors: List<Int>, weight: Int }

// What each ink of a color takes on. The second neighbor is the one above.
fn Head.owed(self, color: [Int], neighbors: [Neighbor]) -> List<Int> {
  nothing = List.filled(color.size, 0)
  is_far_paler =
    neighbors.any(other => not @is_tint(other.color) and 2 * color.sum() < @depth(other.color))
  is_as_below_white = @is_tint(color) and @is_dark_shadow(neighbors[1].color)
  if is_far_paler and not is_as_below_white { return nothing }

  nearest = neighbors.min_by(other => distance(color, other.color)) else panic("there are four")
  edge = 4 * distance(color, nearest.color) + @depth(color) / 8
  taken = neighbors.map(other => {
    if @is_tint(color) {
      if @is_dark_shadow(other.color) { nothing } else { other.errors }
    } else if distance(color, other.color) > edge {
      if @is_dark_shadow(color) { nearest.errors } else { nothing }
    } else {
      other.errors
    }
  })

  List.filled_by(color.size, ink => {
    sixteenths = List.filled_by(4, at => neighbors[at].weight * taken[at][ink]).sum()
    if color[ink] == 0 { 0 } else { (sixteenths + 8).floor_div(16) }
  })
}

fn distance(color: [Int], other: [Int]) -> Int {
  List.filled_by(color.size, ink => (color[ink] - other[ink]).abs()).sum()
}

// Returns each ink's size, and the error that it leaves. Errors are in 256ths of a unit.
fn plan_pixel(head: Head, x: Int, y: Int, amounts: [Int], owed: [Int]) -> List<(Int, Int)> {
  noise = (x * 0xC13F_A9A9 + y * 0x91E1_0DA5) % (1 << 32)
  noises = List.filled_by(amounts.size, ink => (noise + ink * 0x9E37_79B9) % (1 << 32) / 65_536)

  if head.is_tint(amounts) {
    plan_tint(head, amounts, owed, noises)
  } else {
    plan_shadow(head, amounts, head.needed(amounts), owed, noise, noises)
  }
}

data Head { volumes: [Int], limit: Int, widest_gap: Int }

// The smallest sizes that hold the amounts.
fn Head.needed(self, amounts: [Int]) -> List<Int> {
  amounts.map(amount => @volumes.count(volume => volume < amount))
}

fn Head.is_tint(self, amounts: [Int]) -> Bool {
  amounts.sum() + @widest_gap <= @limit or @needed(amounts).sum(size => @volumes[size]) <= @limit
}

fn Head.depth(self, amounts: [Int]) -> Int { min(amounts.sum(), @limit) }

fn Head.is_dark_shadow(self, amounts: [Int]) -> Bool {
  not @is_tint(amounts) and @depth(amounts) >= 32_768
}

// A point between this size and the next.
fn Head.threshold(self, size: Int, noise: Int) -> Int {
  @volumes[size] + (@volumes[size + 1] - @volumes[size]) * noise / 65_536
}

// How far above this size an ink may be held to it.
fn Head.ramp(self, size: Int) -> Int {
  (low, high) = (@volumes[size], @volumes[size + 1])
  if high > 7 * low { 0 } else { [low / 3, (high - low) / 3, 4_626].min() else 0 }
}

// What an amount's debt is measured in, if the limit allows every size.
fn Head.unit(self, amount: Int) -> Int {
  var unit = @volumes[1]
  for size in 1..@volumes.size - 1 {
    (gap, ramp) = (@volumes[size + 1] - @volumes[size], @ramp(size))
    climbed = amount - (@volumes[size] - ramp)
    if climbed > 0 { unit += min(gap, climbed * gap.ceil_div(max(1, ramp))) }
  }

  unit
}

// Says whether an amount is too little above a size to get the one that it needs, on this pixel.
fn Head.is_held(self, amount: Int, needed: Int, noise: Int) -> Bool {
  if needed < 2 { return false }
  bent = noise * (196_608 - noise) / 131_072
  amount - @volumes[needed - 1] <= @ramp(needed - 1) * bent / 65_536
}

fn Head.has_close_sizes(self) -> Bool {
  steps = List.filled_by(@volumes.size - 2, at => (@volumes[at + 1], @volumes[at + 2]))
  steps.any(((low, high)) => 3 * (high - low) < 2 * max(low, @widest_gap))
}

fn plan_tint(head: Head, amounts: [Int], errors: [Int], noises: [Int]) -> List<(Int, Int)> {
  volumes = head.volumes
  owed = errors.map(error => (error + 128).floor_div(256).clamp(-head.widest_gap, head.widest_gap))
  var sizes = amounts.map(amount => volumes.count(volume => volume <= amount) - 1)
  var raised = List<(Int, Int)>()
  for ink, amount in amounts {
    if amount == volumes[sizes[ink]] { continue }
    need = amount + owed[ink] - head.threshold(sizes[ink], noises[ink])
    if need > 0 {
      sizes[ink] += 1
      raised.push((need, ink))
    }
  }

  for (_, ink) in raised.sorted_by(((need, ink)) => (need, -ink)) {
    if sizes.sum(size => volumes[size]) > head.limit { sizes[ink] -= 1 }
  }

  List.filled_by(
    sizes.size,
    ink => (sizes[ink], 256 * (amounts[ink] + owed[ink] - volumes[sizes[ink]])),
  )
}

fn plan_shadow(
  head: Head,
  amounts: [Int],
  needed: [Int],
  errors: [Int],
  noise: Int,
  noises: [Int],
) -> List<(Int, Int)> {
  (volumes, inks, asked) = (head.volumes, amounts.size, amounts.sum())
  largest = volumes.filter(volume => volume <= head.limit).max() else 0
  units = amounts.map(amount => min(head.unit(amount), largest))
  owed = List.filled_by(inks, ink => errors[ink].clamp(-3 * 256 * units[ink], 3 * 256 * units[ink]))
  debt = List.filled_by(inks, ink => F32(owed[ink]) / F32(256 * units[ink])).max() else 0.0

  var divisor = 0
  for volume in volumes { divisor = divisor.gcd(volume) }
  most = min(
    F32(min(asked, head.limit / divisor * divisor)),
    F32(asked) * F32(largest) / F32(amounts.max() else 0),
  )

  aim = max(0.0, most - min(most, F32(head.widest_gap)) * max(0.0, debt - 1.0))
  targets = amounts.map(amount => (F32(256 * amount) * (aim / F32(asked)) + 0.5).to_int_clamped())
  stake = min(F32(largest), 2.0 * most)
  pressures = List.filled_by(inks, ink => {
    unit = min(F32(units[ink]), stake)
    (F32(owed[ink]) / 256.0 + min(unit, 16.0 * F32(amounts[ink]))) * (stake * stake / (unit * unit))
  })

  urgency = 1.5 * max(0.0, debt) * max(0.0, debt)
  wishes = List.filled_by(inks, ink => {
    below = max(0, volumes.count(volume => 256 * volume < targets[ink]) - 1)
    jitter = (volumes[below] + volumes[below + 1]) / 2 - head.threshold(below, noises[ink])
    jittered = (targets[ink] + 256 * jitter).clamp(256 * volumes[below], 256 * volumes[below + 1])
    own_noise = F32(noise * (10 + 4 * ink) % (1 << 32) / 65_536) / 65_536.0 - 0.5
    shaken =
      pressures[ink] + min(0.7 * stake * stake / 65_535.0, 2.0 * F32(amounts[ink])) * own_noise
    F32(jittered + owed[ink]) / 256.0 + urgency * shaken
  })

  allowed = List.filled_by(inks, ink => {
    needed[ink] - Int(head.is_held(amounts[ink], needed[ink], noises[0]))
  })

  excesses = List.filled_by(inks, ink => {
    passed = volumes[max(0, needed[ink] - 1)]
    if allowed[ink] == needed[ink] and 3 * amounts[ink] < 4 * passed {
      amounts[ink] - passed
    } else {
      0
    }
  })

  share = F32(excesses.sum()) / F32(asked)
  is_costly = weigh(excesses, pressures) > weigh(amounts, pressures) * (share + 0.025)
  is_let_go = head.has_close_sizes() and debt > 0.5 and is_costly
  sizes = nearest_pixel(head, if is_let_go { needed } else { allowed }, wishes)
  List.filled_by(inks, ink => {
    is_deepest = F32(owed[ink]) / F32(256 * units[ink]) == debt
    forgiven = Int(is_deepest) * max(0, owed[ink].floor_div(64) + targets[ink] - 256 * 65_535)
    (sizes[ink], targets[ink] + owed[ink] - forgiven - 256 * volumes[sizes[ink]])
  })
}

fn weigh(amounts: [Int], pressures: [F32]) -> F32 {
  List.filled_by(amounts.size, ink => max(0.0, pressures[ink]) * F32(amounts[ink])).sum()
}

// Tries each count of large and medium drops, and gives the drops to the highest wishes first.
fn nearest_pixel(head: Head, needed: [Int], wishes: [F32]) -> List<Int> {
  (volumes, inks) = (head.volumes, wishes.size)
  wanted = List.filled_by(inks, ink => {
    List
      .filled_by(needed[ink], size => volumes[size] + volumes[size + 1])
      .count(sum => F32(sum) < 2.0 * wishes[ink])
  })

  if wanted.sum(size => volumes[size]) <= head.limit { return wanted }

  order = List.filled_by(inks, ink => ink).sorted_by(ink => -wishes[ink])
  (medium, large) = (volumes.get(2) else 65_536, volumes.get(3) else 65_536)
  var best = List.filled(inks, 0), best_gain = F32(0)
  for drops in 0..=wanted.count(size => size >= 2) {
    for larges in 0..=drops {
      room = head.limit - larges * large - (drops - larges) * medium
      if room < 0 { continue }
      var left = [inks, room / volumes[1], drops - larges, larges]
      var sizes = copy wanted, gain = F32(0)
      for ink in order {
        while left[sizes[ink]] == 0 { sizes[ink] -= 1 }
        left[sizes[ink]] -= 1
        gain += F32(volumes[sizes[ink]]) * (2.0 * wishes[ink] - F32(volumes[sizes[ink]]))
      }

      if gain > best_gain { (best, best_gain) = (sizes, gain) }
    }
  }

  best
}
