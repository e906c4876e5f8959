// Tests just which dots the dither plans. How they look on the paper is tested in measure/.
import random
import ./drops { fineness, solid }
import ./heads { draw_volumes }
import ./measure/colors { from_amounts, usual_drops }
import ./measure/sheet { print }
import ./plain

// This looks inside the dither after each row, which a Sheet doesn't show.
test "errors stay small in a long area that can never get the ink that it asks for" {
  var dither = Dither(Drops([solid], 2 * solid - 1), 8, 4)
  var sizes = List<DropSize>.filled(32, 0)
  for y in 0..5_000 {
    dither.plan_row(y, List.filled(32, u16(solid)), edit sizes)
    expect dither.errors.all(error => error.abs() <= 2 * solid * fineness)
  }
}

type Few = Int where 1 <= it <= 9
type Inks = Int where 1 <= it <= max_inks

test "the drops are those of the plain version" (seed: u32, width: Few, inks: Inks, rows: Few) {
  var rng = random.new(seed)
  head: List<u16> = each(usual_drops, [2_000, 49_151, solid], [9_000, 12_000, solid])
  volumes = head[rng.below(3)..]
  limit = volumes[0] + rng.below(inks * solid)
  picture = List.filled_by(rows, _ => List.filled_by(width, _ => List.filled_by(inks, _ => {
    over = min(solid, volumes[rng.below(volumes.size)] + rng.below(6_000))
    [0, 0, 16_000, solid, over, rng.below(solid), rng.below(solid), rng.below(999)][rng.below(8)]
  })))

  expected = plain.plan(picture, volumes.map(volume => Int(volume)), limit)
  colors = picture.map(row => row.map(pixel => from_amounts(pixel)))
  paper = print(Drops(volumes, limit), width, rows, (x, y) => colors[y][x])
  expect paper.sizes.map(size => Int(size))
    == expected.flat_map(row => row.flat_map(pixel => pixel))
}

// The sizes for a picture that has a row of each color.
fn sizes_for_rows(drops: Drops, colors: [List<u16>]) -> List<DropSize> {
  print(drops, 256, colors.size, (_, y) => colors[y]).sizes
}

// The number is from the first version of the library.
test "with the largest limit, every dot stays where it has always been" {
  var rng = random.new(1), hash = 0
  for sizes in 1..=3 {
    for inks in [1, 4, 7, 16] {
      colors = List.filled_by(12, _ => List.filled_by(inks, _ => {
        u16([0, 16_000, solid, rng.below(solid), rng.below(999)][rng.below(5)])
      }))

      for size in sizes_for_rows(Drops(usual_drops[3 - sizes..], Int.max_value()), colors) {
        hash = (hash * 5 + size) % 1_000_000_007
      }
    }
  }

  expect hash == 737_429_699
}

// This number is from the first version too.
test "with the largest limit, the dots of other heads stay where they've always been" {
  var rng = random.new(2), hash = 0
  heads: List<List<u16>> = [[1, 2, solid], [4_000, solid], [9_000, 12_000, solid], [65_534, solid]]
  for volumes in heads {
    for inks in [3, 8, 16] {
      colors = List.filled_by(12, _ => List.filled_by(inks, _ => {
        u16([0, Int(volumes[0]), solid, rng.below(solid), rng.below(999)][rng.below(5)])
      }))

      for size in sizes_for_rows(Drops(volumes, Int.max_value()), colors) {
        hash = (hash * 5 + size) % 1_000_000_007
      }
    }
  }

  expect hash == 151_412_430
}

test "where every ink can be rounded up, the limit changes no dot" (seed: u32, inks: Inks) {
  var rng = random.new(seed)
  volumes = each(copy usual_drops[rng.below(3)..], draw_volumes(edit rng, 1 + rng.below(3)))
  ceilings = List.filled_by(inks, _ => Int(volumes[rng.below(volumes.size)]))
  colors = List.filled_by(8, _ => {
    ceilings.map(ceiling => u16(ceiling - rng.below([1, min(999, ceiling), ceiling][rng.below(3)])))
  })

  unlimited = sizes_for_rows(Drops(volumes, Int.max_value()), colors)
  expect sizes_for_rows(Drops(volumes, ceilings.sum()), colors) == unlimited
}
