// Prints a flat color, and compares what it gets with the most that any halftoner could give it.
import random { Rng }
import ../drops { Drops, solid }
import ./colors { draw_color, total }
import ./sheet { print_flat, print_inside }

pub data Patch { volumes: List<u16>, limit: Int, color: List<u16> }

pub data Score {
  // The percentage of the color's due that it didn't get.
  shortfall: F64,
  // The most points by which an ink's share of the total is off.
  hue_error: F64,
}

pub fn Patch.drops(self) -> Drops { Drops(@volumes, @limit) }

// Prints the patch by itself, or else inside a `surround` of another color.
pub fn Patch.score(self, surround: [u16] = []) -> Score {
  sheet = if surround.is_empty() {
    print_flat(@drops(), @color)
  } else {
    print_inside(@drops(), @color, surround)
  }

  due = 100.0 * @due() / F64(solid)
  Score { shortfall: 100.0 - 100.0 * sheet.total() / due, hue_error: sheet.hue_error(@color) }
}

fn Patch.asked(self) -> Int { total(@color) }

// The lesser of two reaches: the color's own, and the one that it has when each amount that's above
// a drop by less than a third is lowered to that drop.
pub fn Patch.due(self) -> F64 {
  color = @color.map(amount => {
    drop = @volumes.last_where(volume => volume < amount) else 0
    if 3 * Int(amount - drop) < drop { drop } else { amount }
  })

  min(@reach(), Patch { ..self, color }.reach())
}

// The volumes of the drops that an amount may get, smallest first.
fn Patch.allowed_drops(self, amount: u16) -> List<Int> {
  needed = @volumes[..if amount == 0 { 0 } else { @volumes.count(volume => volume < amount) + 1 }]
  needed.map(volume => Int(volume)).filter(volume => volume <= @limit)
}

// The most ink, in the color's own hue and no more than was asked, that some mix of allowed pixels
// averages to. The simplex method finds the fewest pixels that add up to the color.
pub fn Patch.reach(self) -> F64 {
  color = @color.filter(amount => amount > 0)
  choices = color.map(amount => @allowed_drops(amount))
  inks = color.size

  // The mix starts with a pixel for each ink, which only has that ink's smallest drop. A row has
  // the inverse of the mix's matrix, and then how many of that row's pixel it takes.
  var rows = List.filled_by(inks, row => List.filled_by(inks + 1, column => {
    F64(if column == inks { Int(color[row]) } else { Int(column == row) }) / F64(@volumes[0])
  }))

  loop {
    prices = List.filled_by(inks, ink => rows.sum(row => row[ink]))
    best = best_pixel(choices, prices, @limit)
    if best.worth < 1.000_001 { break }

    steps = rows.map(row => List.filled_by(inks, ink => row[ink] * F64(best.drops[ink])).sum())
    room = List.filled_by(inks, at => {
      if steps[at] > 1e-9 { rows[at][inks] / steps[at] } else { F64.infinity() }
    })

    leaving = room.find_min_by(count => count) else panic("the color has an ink")
    pivot = rows[leaving].map(value => value / steps[leaving])
    for at, edit row in rows {
      for column, edit value in row { value -= steps[at] * pivot[column] }
    }

    rows[leaving] = pivot
  }

  F64(@asked()) / max(1.0, rows.sum(row => row[inks]))
}

data Pixel { worth: F64, drops: List<Int> }

// The allowed pixel that's worth most at these prices.
fn best_pixel(choices: [List<Int>], prices: [F64], limit: Int) -> Pixel {
  var best_by_total = Map.of_pairs([(0, Pixel { worth: 0.0, drops: [] })])
  for ink, price in prices {
    var next = Map<Int, Pixel>()
    for volume in [0] + choices[ink] {
      for total, pixel in best_by_total {
        worth = pixel.worth + price * F64(volume)
        if total + volume > limit { continue }
        if next.get(total + volume) is some(other) and other.worth >= worth { continue }
        next[total + volume] = Pixel { worth, drops: pixel.drops + [volume] }
      }
    }

    best_by_total = next
  }

  best_by_total.values().max_by(pixel => pixel.worth) else panic("a pixel may have no drops")
}

// Draws a head, a limit and a color. It leans toward the awkward ones: drops that are tiny or
// nearly alike, and limits that whole drops just meet or just miss.
pub fn Patch.draw(edit rng: Rng, inks: Size) -> Patch {
  loop {
    smaller = List.filled_by([0, 1, 2, 2][rng.below(4)], _ => draw_volume(edit rng))
    volumes = Set.of(smaller).keys().sorted() + [solid]
    sums = List.filled_by(inks, _ => rng.below(2) * Int(volumes[rng.below(volumes.size)]))
    limit = [rng.below(inks * solid), sums.sum(), sums.sum() - 1][rng.below(3)]
    patch = Patch { volumes, limit, color: draw_color(edit rng, volumes, inks) }
    if limit >= volumes[0] and patch.has_enough_drops() { return patch }
  }
}

fn draw_volume(edit rng: Rng) -> u16 {
  (even, tiny) = (1 + rng.below(solid - 1), 1 + rng.below(1 << rng.below(16)))
  u16([even, even, even, tiny, solid - tiny][rng.below(5)])
}

// A paler color has too few drops in a patch this small to be measured to a point or two.
pub fn Patch.has_enough_drops(self) -> Bool {
  @asked() > 0 and @color.all(amount => (@allowed_drops(amount).last() else 0) <= 20 * @asked())
}
