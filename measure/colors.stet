// The drops and colors that the tests and measurements share. A color has an amount for each ink.
import random { Rng }
import ../drops { Color, Drops, solid }

pub const usual_drops: List<u16> = [16_000, 36_000, solid]

// One 8-bit level.
pub const level = 257

// The amount that's this percentage of solid.
pub fn percent(share: Int) -> Int { solid * share / 100 }

pub fn from_amounts(amounts: [Int]) -> List<u16> { amounts.map(amount => u16(amount)) }

pub fn from_percents(percents: [Int]) -> List<u16> { percents.map(share => u16(percent(share))) }

pub fn from_levels(levels: [Int]) -> List<u16> { levels.map(count => u16(level * count)) }

pub fn total(color: [u16]) -> Int { color.sum(amount => Int(amount)) }

// It leans toward the awkward colors: grays, and amounts that are solid, faint, alike, exactly a
// drop, near one, a little above one or anywhere below one.
pub fn draw_color(edit rng: Rng, volumes: [u16], inks: Size) -> List<u16> {
  gray = rng.below(solid)
  if rng.below(4) == 0 { return List.filled(inks, u16(gray)) }

  List.filled_by(inks, _ => {
    drop = Int(volumes[rng.below(volumes.size)])
    near = (drop + rng.between(-999, 999)).clamp(0, solid)
    over = min(solid, drop + 1 + rng.below(1 + (drop >> rng.between(1, 12))))
    (under, faint) = (rng.below(drop), rng.below(999))
    kinds = [0, solid, gray, gray, drop, near, over, under, faint, rng.below(solid)]
    u16(kinds[rng.below(kinds.size)])
  })
}

// A limit of at least 100%, which whole drops may just meet or just miss, and a color of four inks
// that's a shadow there.
pub fn draw_shadow(edit rng: Rng, volumes: [u16]) -> (Drops, List<u16>) {
  loop {
    sum = List.filled_by(rng.between(2, 4), _ => Int(volumes[rng.below(volumes.size)])).sum()
    limit = max(solid, [rng.below(4 * solid), sum, sum - 1, sum + rng.below(9_000)][rng.below(4)])
    (drops, color) = (Drops(volumes, limit), draw_color(edit rng, volumes, 4))
    if not is_tint(drops, color) { return (drops, color) }
  }
}

// Says whether the library takes a color of four inks for a tint.
pub fn is_tint(drops: Drops, color: [u16]) -> Bool {
  drops.is_tint(Color([color[0], color[1], color[2], color[3]]))
}
