const three_sizes: [u16; 3] = [16_000, 36_000, solid]

data Choice { sizes: List<DropSize>, errors: List<i32> }

fn choice(drops: Drops, amounts: [u16], errors: [i32], noise: u32 = 0) -> Choice {
  var made = Choice { sizes: List.filled(amounts.size, 0), errors: copy errors }
  var needs = List.filled(amounts.size, i32(0))
  drops.choose(amounts, noise, edit made.errors, edit needs, edit made.sizes)
  made
}

test "volumes have to rise from above nothing to solid" {
  expect are_valid_volumes([solid]) and are_valid_volumes([1, 2, solid])
  expect not are_valid_volumes([])
  expect not are_valid_volumes([0, solid])
  expect not are_valid_volumes([100, 200])
  expect not are_valid_volumes([200, 100, solid])
  expect not are_valid_volumes([solid, solid])
  expect not are_valid_volumes([1, 2, 3, solid])
}

test "an amount that's exactly a drop gets that drop, whatever the error" (noise: u32) {
  error = each(i32(-20_000), 0, 20_000)
  made = choice(Drops(three_sizes, 4 * solid), [0, 16_000, 36_000, solid], [error; 4], noise)
  expect made == Choice { sizes: [0, 1, 2, 3], errors: [0, error, error, error] }
}

test "an amount between two sizes gets one of them, and leaves the difference" {
  drops = Drops(three_sizes, solid)
  halfway: u32 = 1 << 31
  expect choice(drops, [26_000], [0], halfway) == Choice { sizes: [1], errors: [10_000] }
  expect choice(drops, [26_000], [1], halfway) == Choice { sizes: [2], errors: [-9_999] }
}

test "amounts over the limit are scaled down together" {
  made = choice(Drops(three_sizes, 32_000), [solid, 0, solid], [0, 0, 0])
  expect made == Choice { sizes: [1, 0, 1], errors: [0, 0, 0] }
}

test "when there's room for one drop, the ink that's owed most gets it" {
  drops = Drops([solid], solid)
  expect choice(drops, [30_000, 30_000], [40_000, 20_000]).sizes == [1, 0]
  expect choice(drops, [30_000, 30_000], [-20_000, 60_000]).sizes == [0, 1]
}

data Ink { amount: u16, error: i16 }
type Pixel = List<Ink> where it.size <= max_inks

test "no error puts ink on white or passes the limit" (pixel: Pixel, limit: u16, noise: u32) {
  drops = Drops(three_sizes[each(0..3)..], 3 * Int(limit))
  made = choice(drops, pixel.map(ink => ink.amount), pixel.map(ink => i32(ink.error) * 9), noise)
  expect made.sizes.sum(size => drops.volume(size)) <= drops.limit
  expect every at, ink in pixel { ink.amount > 0 or made.sizes[at] == 0 }
}
