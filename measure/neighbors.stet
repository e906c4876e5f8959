// Prints two flat colors that could be side by side in a smooth gradient, and compares them.
import random { Rng }
import ../drops { solid }
import ./colors { level, total }
import ./patch { Patch }
import ./sheet { Sheet, print_flat, widest_gap }

// The second color has each of the patch's amounts a level higher or lower, as far as there's room.
pub data Neighbors { patch: Patch, is_rising: List<Bool> }

// How far apart two colors print, in points.
pub data Step {
  total: F64,
  // For the ink that differs most.
  ink: F64,
}

pub fn step_between(one: Sheet, other: Sheet) -> Step {
  (first, second) = (one.coverage(), other.coverage())
  Step { total: (first.sum() - second.sum()).abs(), ink: widest_gap(first, second) }
}

pub fn Neighbors.step(self) -> Step {
  color = List.filled_by(@patch.color.size, ink => {
    u16((Int(@patch.color[ink]) + if @is_rising[ink] { level } else { -level }).clamp(0, solid))
  })

  step_between(print_flat(@patch.drops(), @patch.color), print_flat(@patch.drops(), color))
}

// Draws two colors, and a limit of at least 100%. It leans toward amounts that are about to pass a
// drop or are a little above one, and limits that hold the color back.
pub fn Neighbors.draw(edit rng: Rng, volumes: [u16], inks: Size) -> Neighbors {
  var color = List<u16>()
  for ink in 0..inks {
    drop = Int(volumes[rng.below(max(1, volumes.size - 1))])
    (under, over) = (drop - rng.below(level), drop + rng.below(1 + drop / 3))
    same = if ink == 0 { solid } else { Int(color[ink - 1]) }
    color.push(u16([0, solid, under, over, same, rng.below(solid)][rng.below(6)].clamp(0, solid)))
  }

  asked = total(color)
  sum = List.filled_by(inks, _ => Int(volumes[rng.below(volumes.size)])).sum()
  limit = max(solid, [asked + rng.between(-solid, solid / 2), sum, sum - 1][rng.below(3)])
  are_all_rising = rng.below(2) == 0
  Neighbors {
    patch: Patch { volumes, limit, color },
    is_rising: List.filled_by(inks, _ => are_all_rising or rng.below(2) == 0),
  }
}
