// A line is one row of one ink, as a head takes it: two bits for each pixel's drop size, with the
// first pixel in the top bits of the first byte. Bits past the last pixel are 0.
import ./drops { DropSize }
import ./roster { Share }

pub fn bytes_for(width: Size) -> Size { width.ceil_div(4) }

// Packs one ink of a row whose pixels each have `inks` sizes.
pub fn pack(sizes: [DropSize], ink: Size, inks: Size, edit line: [u8]) {
  require ink < inks, line.size == bytes_for(sizes.size / inks)

  width = sizes.size / inks
  var at = ink
  for edit byte in line[..width / 4] {
    byte = (sizes[at] << 6)
      | (sizes[at + inks] << 4)
      | (sizes[at + 2 * inks] << 2)
      | sizes[at + 3 * inks]
    at += 4 * inks
  }

  if width % 4 != 0 {
    var last: u8 = 0
    for place in 0..width % 4 { last |= sizes[at + place * inks] << (6 - 2 * place) }
    line[width / 4] = last
  }
}

// Fills `part` with the drops of `line` that are in the share, and says whether there are any.
pub simd fn copy_share(line: [u8], share: Share, edit part: [u8]) -> Bool {
  require part.size == line.size

  fill_with_mask(share, edit part)
  var seen: u8 = 0
  for at in 0..line.size {
    part[at] &= line[at]
    seen |= part[at]
  }

  seen != 0
}

// The mask repeats every `period` bytes, so most of it can be made by doubling.
fn fill_with_mask(share: Share, edit mask: [u8]) {
  var filled = min(share.period, mask.size)
  mask[..filled].fill(0)
  for column in share.first..4 * filled by share.period {
    mask[column / 4] |= u8(0xC0) >> (2 * (column % 4))
  }

  while filled < mask.size {
    count = min(filled, mask.size - filled)
    mask.copy_items(0, filled, count)
    filled += count
  }
}

pub simd fn count_drops(line: [u8]) -> Int {
  var count = 0
  for byte in line { count += ((byte | (byte >> 1)) & 0x55).count_ones() }
  count
}
