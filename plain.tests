// A slow, plain halftoner for the tests to compare with. It holds the whole picture, and calls
// nothing in the library.

// `picture` and the result are indexed by row, column and ink.
pub fn plan(picture: [List<List<Int>>], drops: [Int], limit: Int) -> List<List<List<Int>>> {
  var sizes = copy picture
  var sixteenths = Map<(Int, Int, Int), Int>()
  for y, row in picture {
    forward = if y % 2 == 0 { 1 } else { -1 }
    for done in 0..row.size {
      x = if forward == 1 { done } else { row.size - 1 - done }
      owed = List.filled_by(row[x].size, ink => {
        if row[x][ink] == 0 { 0 } else { ((sixteenths.get((x, y, ink)) else 0) + 8).floor_div(16) }
      })

      for ink, (size, error) in plan_pixel(x, y, row[x], owed, [0] + copy drops, limit) {
        sizes[y][x][ink] = size
        for (across, down, weight) in [(1, 0, 7), (-1, 1, 3), (0, 1, 5), (1, 1, 1)] {
          sixteenths.get_or_insert((x + across * forward, y + down, ink), 0) += error * weight
        }
      }
    }
  }

  sizes
}

// Returns each ink's size, and the error that it leaves.
fn plan_pixel(
  x: Int,
  y: Int,
  amounts: [Int],
  owed: [Int],
  volumes: [Int],
  limit: Int,
) -> List<(Int, Int)> {
  widest_gap = List.filled_by(volumes.size - 1, at => volumes[at + 1] - volumes[at]).max() else 0
  budget = max(0, limit - max(0, owed.sum() - widest_gap))
  total = amounts.sum()
  scale = if total > budget { budget * 65_536 / total } else { 65_536 }
  targets = amounts.map(amount => amount * scale / 65_536)
  var sizes = targets.map(target => volumes.count(volume => volume <= target) - 1)

  var raised = List<(Int, Int)>()
  for ink, target in targets {
    below = volumes[sizes[ink]]
    if amounts[ink] == below { continue }
    noise = (x * 0xC13F_A9A9 + y * 0x91E1_0DA5 + ink * 0x9E37_79B9) % (1 << 32)
    threshold = below + (volumes[sizes[ink] + 1] - below) * (noise / 65_536) / 65_536
    if target + owed[ink] > threshold {
      sizes[ink] += 1
      raised.push((target + owed[ink] - threshold, ink))
    }
  }

  for (_, ink) in raised.sorted_by(((need, ink)) => (need, -ink)) {
    if sizes.sum(size => volumes[size]) > limit { sizes[ink] -= 1 }
  }

  List.filled_by(sizes.size, ink => (sizes[ink], targets[ink] + owed[ink] - volumes[sizes[ink]]))
}
