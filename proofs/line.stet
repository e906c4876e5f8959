// Lemmas about the bits of a line.
part of line

proof fn masking_keeps_or_clears(mask: u8, byte: u8, place: Int) {
  require 0 <= place < 4
  claim if size_in(mask, place) == 3 { size_in(mask & byte, place) == size_in(byte, place) } by bits
  claim if size_in(mask, place) == 0 { size_in(mask & byte, place) == 0 } by bits
}

proof fn opens_one_place(byte: u8, opened: Int, place: Int) {
  require 0 <= opened < 4, 0 <= place < 4
  claim size_in(byte | (u8(0xC0) >> (2 * opened)), place)
    == if place == opened { 3 } else { size_in(byte, place) } by bits
}

proof fn opens_one_column(before: [u8], after: [u8], opened: Int) {
  require 0 <= opened < 4 * before.size
  require after
    == before.with_item_at(opened / 4, before[opened / 4] | (u8(0xC0) >> (2 * (opened % 4))))
  claim every column in 0..4 * before.size {
    size_at(after, column) == if column == opened { 3 } else { size_at(before, column) }
  } by {
    opens_one_place(before[opened / 4], opened % 4, column % 4)
  }
}

proof fn next_in_share(share: Share, column: Int) {
  require 0 <= column, share.has(column)
  claim share.has(column + share.period)
  claim every other in column + 1..column + share.period { not share.has(other) }
}

proof fn share_repeats(share: Share, column: Int, bytes: Int) {
  require 0 <= 4 * bytes <= column, bytes % share.period == 0
  claim share.has(column) == share.has(column - 4 * bytes)
}

// The byte at this place in a line has kept just its drops that are waiting.
spec fn keeps_waiting(before: u8, after: u8, deal: Deal, left: Int, at: Int) -> Bool {
  every place in 0..4 {
    size_in(after, place)
      == if deal.is_waiting(4 * at + place, left) { size_in(before, place) } else { 0 }
  }
}

proof fn masking_keeps_waiting(byte: u8, mask: u8, deal: Deal, left: Int, at: Int) {
  require 0 <= at, keeps_waiting(0xFF, mask, deal, left, at % max(1, deal.period))
  claim keeps_waiting(byte, byte & mask, deal, left, at)

  prove every place in 0..4 {
    size_in(byte & mask, place)
      == if deal.is_waiting(4 * at + place, left) { size_in(byte, place) } else { 0 }
  } by {
    masking_keeps_or_clears(mask, byte, place)
    turns_repeat(max(1, deal.period), deal.stagger, 4 * at + place)
  }
}

proof fn counts_places(byte: u8) {
  claim ((byte | (byte >> 1)) & 0x55).count_ones()
    == Int(size_in(byte, 0) > 0)
      + Int(size_in(byte, 1) > 0)
      + Int(size_in(byte, 2) > 0)
      + Int(size_in(byte, 3) > 0) by bits
}

proof fn counts_one_column(line: [u8], column: Int) {
  require 0 <= column
  claim drops_before(line, column + 1)
    == drops_before(line, column) + Int(size_at(line, column) > 0)
}

proof fn counts_one_byte(line: [u8], at: Int) {
  require 0 <= at < line.size
  claim drops_before(line, 4 * at + 4)
    == drops_before(line, 4 * at) + ((line[at] | (line[at] >> 1)) & 0x55).count_ones()

  counts_places(line[at])

  // Each of the byte's four columns adds its own drop.
  counts_one_column(line, 4 * at)
  counts_one_column(line, 4 * at + 1)
  counts_one_column(line, 4 * at + 2)
  counts_one_column(line, 4 * at + 3)
}
