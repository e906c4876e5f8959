// A line is one row of one ink, as a head takes it: two bits for each pixel's drop size, with the
// first pixel in the top bits of the first byte. Bits past the last pixel are 0.
part proofs/line

import ./drops { DropSize }
import ./roster { Deal, Share, turns_repeat }

pub fn bytes_for(width: Size) -> Size { width.ceil_div(4) }

// The size in one of a byte's four places.
spec fn size_in(byte: u8, place: Int) -> Int {
  if place == 0 {
    byte / 64
  } else if place == 1 {
    byte / 16 % 4
  } else if place == 2 {
    byte / 4 % 4
  } else {
    byte % 4
  }
}

// The size of the drop in a column, as a head reads it. There's none outside the line.
pub spec fn size_at(line: [u8], column: Int) -> Int {
  if 0 <= column < 4 * line.size { size_in(line[column / 4], column % 4) } else { 0 }
}

pub spec fn is_blank(line: [u8]) -> Bool {
  every byte in line { byte == 0 }
}

pub spec fn drops_before(line: [u8], end: Int) -> Int {
  range_list(0, end).count(column => size_at(line, column) > 0)
}

// The size that a planned row has for one ink in a column. There's none outside the row.
pub spec fn size_of_ink(sizes: [DropSize], ink: Int, inks: Int, column: Int) -> Int {
  if 0 <= ink < inks and 0 <= column < sizes.size / inks { sizes[column * inks + ink] } else { 0 }
}

// One of several lines of this size that lie end to end.
pub spec fn nth(lines: [u8], index: Int, size: Int) -> [u8] {
  opaque

  if 0 <= index * size <= index * size + size <= lines.size {
    lines[index * size..index * size + size]
  } else {
    []
  }
}

// Packs one ink of a row whose pixels each have `inks` sizes.
pub fn pack(sizes: [DropSize], ink: Size, inks: Size, edit line: [u8]) {
  require ink < inks, line.size == bytes_for(sizes.size / inks)
  claim every column in 0..4 * line.size {
    size_at(line, column) == size_of_ink(sizes, ink, inks, column)
  }

  width = sizes.size / inks
  var at = ink
  for done, edit byte in line[..width / 4] {
    invariant at == 4 * done * inks + ink
    invariant every column in 0..4 * done {
      size_at(line, column) == size_of_ink(sizes, ink, inks, column)
    }

    byte = (sizes[at] << 6)
      | (sizes[at + inks] << 4)
      | (sizes[at + 2 * inks] << 2)
      | sizes[at + 3 * inks]
    at += 4 * inks
  }

  if width % 4 != 0 {
    var last: u8 = 0
    for place in 0..width % 4 { last |= sizes[at + place * inks] << (6 - 2 * place) }
    line[width / 4] = last
  }
}

// Fills `part` with the drops of `line` that are in the share, and says whether there are any.
pub simd fn copy_share(line: [u8], share: Share, edit part: [u8]) -> Bool {
  require part.size == line.size
  claim every column in 0..4 * line.size {
    size_at(part, column) == if share.has(column) { size_at(line, column) } else { 0 }
  }

  claim result == not is_blank(part)

  fill_with_mask(share, edit part)
  spec mask = part
  var seen: u8 = 0
  for at in 0..line.size {
    part[at] &= line[at]
    seen |= part[at]
  }

  prove every column in 0..4 * line.size {
    size_at(part, column) == if share.has(column) { size_at(line, column) } else { 0 }
  } by {
    masking_keeps_or_clears(mask[column / 4], line[column / 4], column % 4)
  }

  seen != 0
}

// The mask repeats every `period` bytes, so most of it can be made by doubling.
fn fill_with_mask(share: Share, edit mask: [u8]) {
  claim every column in 0..4 * mask.size {
    size_at(mask, column) == if share.has(column) { 3 } else { 0 }
  }

  var filled = min(share.period, mask.size)
  mask[..filled].fill(0)
  for column in share.first..4 * filled by share.period {
    invariant every other in 0..4 * filled {
      size_at(mask, other) == if other < column and share.has(other) { 3 } else { 0 }
    }

    spec before = mask
    mask[column / 4] |= u8(0xC0) >> (2 * (column % 4))
    proof opens_one_column(before, mask, column)
    proof next_in_share(share, column)
  }

  while filled < mask.size {
    invariant filled == mask.size or filled % share.period == 0
    invariant every column in 0..4 * filled {
      size_at(mask, column) == if share.has(column) { 3 } else { 0 }
    }

    count = min(filled, mask.size - filled)
    mask.copy_items(0, filled, count)
    prove every column in 4 * filled..4 * (filled + count) {
      size_at(mask, column) == if share.has(column) { 3 } else { 0 }
    } by {
      share_repeats(share, column, filled)
    }

    filled += count
  }
}

// Clears the drops whose turn has passed, when only `left` of the deal's nozzles are still to come.
pub fn keep_waiting(edit line: [u8], deal: Deal, left: Size) {
  proved require left <= deal.period
  claim every column in 0..4 * line.size {
    size_at(line, column)
      == if deal.is_waiting(column, left) { size_at(old line, column) } else { 0 }
  }

  // The turns repeat every `period` bytes.
  period: Size = max(1, deal.period)
  for start in 0..min(period, line.size) {
    mask = waiting_mask(deal, left, start)
    for at in start..line.size by period {
      invariant at % period == start
      invariant every other in 0..line.size {
        if other % period < start or (other % period == start and other < at) {
          keeps_waiting((old line)[other], line[other], deal, left, other)
        } else {
          line[other] == (old line)[other]
        }
      }

      proof masking_keeps_waiting(line[at], mask, deal, left, at)
      line[at] &= mask
    }
  }
}

fn waiting_mask(deal: Deal, left: Size, at: Size) -> u8 {
  proved require left <= deal.period and at <= deal.period
  claim keeps_waiting(0xFF, result, deal, left, at)

  var mask: u8 = 0
  for place in 0..4 {
    invariant every other in 0..4 {
      size_in(mask, other)
        == if other < place and deal.is_waiting(4 * at + other, left) { 3 } else { 0 }
    }

    prove every other in 0..4 {
      size_in(mask | (u8(0xC0) >> (2 * place)), other)
        == if other == place { 3 } else { size_in(mask, other) }
    }

    if left > 0 and deal.turn_of(4 * at + place) <= left { mask |= u8(0xC0) >> (2 * place) }
  }

  mask
}

pub simd fn count_drops(line: [u8]) -> Int {
  claim result == drops_before(line, 4 * line.size)
  claim (result > 0) == any column in 0..4 * line.size { size_at(line, column) > 0 }

  var count = 0
  for done, byte in line {
    invariant count == drops_before(line, 4 * done)

    proof counts_one_byte(line, done)
    count += ((byte | (byte >> 1)) & 0x55).count_ones()
  }

  count
}
