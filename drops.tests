import random
import ./measure/colors { usual_drops }

test "volumes have to rise from above nothing to solid" {
  expect are_valid_volumes([solid]) and are_valid_volumes([1, 2, solid])
  expect not are_valid_volumes([])
  expect not are_valid_volumes([0, solid])
  expect not are_valid_volumes([100, 200])
  expect not are_valid_volumes([200, 100, solid])
  expect not are_valid_volumes([solid, solid])
  expect not are_valid_volumes([1, 2, 3, solid])
}

test "an amount that's exactly a drop gets that drop, whatever the error" (noise: u32) {
  error = each(Error(-20_000 * fineness), 0, 20_000 * fineness)
  made = Drops(usual_drops, 4 * solid).choose(Color([0, 16_000, 36_000, solid]), [error; 4], noise)
  expect made.sizes == [0, 1, 2, 3] and made.errors == [0, error, error, error]
}

test "an amount between two sizes gets one of them, and leaves the difference" {
  drops = Drops(usual_drops, solid)
  halfway: u32 = 1 << 31
  expect drops.choose(Color([26_000]), [0], halfway)
    == Choice { sizes: [1], errors: [10_000 * fineness] }
  expect drops.choose(Color([26_000]), [fineness], halfway)
    == Choice { sizes: [2], errors: [-9_999 * fineness] }
}

test "amounts over the limit are scaled down together" {
  made = Drops(usual_drops, 32_000).choose(Color([64_000, 0, 64_000]), [0, 0, 0], 0)
  expect made.sizes == [1, 0, 1] and made.errors == [0, 0, 0]
}

test "when there's room for one drop, the ink that's owed most gets it" {
  drops = Drops([solid], solid)
  expect drops.choose(Color([30_000, 30_000]), [40_000 * fineness, 20_000 * fineness], 0).sizes
    == [1, 0]
  expect drops.choose(Color([30_000, 30_000]), [-20_000 * fineness, 60_000 * fineness], 0).sizes
    == [0, 1]
}

test "no error puts ink on white or passes the limit" (
  amounts: [u16; 8],
  errors: [i16; 8],
  limit: u16,
  noise: u32,
) {
  drops = Drops(usual_drops[each(0..3)..], 3 * Int(limit))
  var owed: [Error; 8] = [0; 8]
  for ink, error in errors { owed[ink] = i32(error) * 2_047 }
  made = drops.choose(Color(amounts), owed, noise)
  expect made.sizes.sum(size => drops.volume(size)) <= drops.limit
  expect every ink, amount in amounts { amount > 0 or made.sizes[ink] == 0 }
}

test "a debt that takes the whole budget is still paid, so an area can't stay white" {
  drops = Drops([solid], solid)
  made = drops.choose(Color([solid]), [2 * solid * fineness], 0)
  expect made.sizes == [1] and made.errors == [solid * fineness]

  shadow = drops.choose(Color([solid, solid]), [3 * solid * fineness, 0], 0)
  expect shadow.sizes == [1, 0] and shadow.errors == [2 * solid * fineness, 0]
}

test "no allowed pixel is nearer to the wishes than the one that's found" (seed: u32) {
  var rng = random.new(seed)
  volumes = Set.of(List.filled_by(rng.below(4), _ => u16(1 + rng.below(solid - 1)))).keys()
  drops = Drops(volumes.first_items(2).sorted() + [solid], rng.below(5 * solid))
  var amounts = [u16(0); 6], wishes = [F32(0); 6]
  for ink in 0..6 {
    amounts[ink] = u16([0, solid, rng.below(solid), rng.below(solid)][rng.below(4)])
    wishes[ink] = F32([50_000, rng.between(-solid, 3 * solid), rng.below(solid)][rng.below(3)])
  }

  allowed = List
    .filled_by(4.pow(6), code => List.filled_by(6, ink => code / 4.pow(ink) % 4))
    .filter(sizes => every ink, size in sizes {
      size == 0 or drops.volume(u8(size - 1)) < amounts[ink]
    })
    .map(sizes => sizes.map(size => drops.volume(u8(size))))
    .filter(pixel => pixel.sum() <= drops.limit)

  found = drops.nearest(amounts, wishes).map(volume => Int(volume))
  expect allowed.has(found)

  // An F32 has 24 bits, and a squared distance has up to 38.
  expect allowed.all(other => distance(found, wishes) <= distance(other, wishes) + 65_536.0)
}

fn distance(pixel: [Int], wishes: [F32]) -> F64 {
  List.filled_by(pixel.size, ink => (F64(pixel[ink]) - F64(wishes[ink])).powi(2)).sum()
}
