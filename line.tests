fn packed(sizes: [DropSize], ink: Size = 0, inks: Size = 1) -> List<u8> {
  var line = List.filled(bytes_for(sizes.size / inks), u8(0xFF))
  pack(sizes, ink, inks, edit line)
  line
}

test "the first pixel is in the top bits, and spare bits are 0" {
  expect packed([3, 0, 1, 2]) == [0b11_00_01_10]
  expect packed([0, 0, 0, 1, 2]) == [0b00_00_00_01, 0b10_00_00_00]
  expect packed([3, 1, 3, 2, 3, 0, 3, 1, 3, 2, 3, 1], 1, 2) == [0b01_10_00_01, 0b10_01_00_00]
}

test "drops of every size are counted" (sizes: List<DropSize>) {
  expect count_drops(packed(sizes)) == sizes.count(size => size > 0)
}

test "a share has the drops of its own columns, and no others" {
  for width in [1, 3, 4, 5, 37, 301] {
    sizes = List.filled_by(width, column => DropSize(u8((column * column / 3) % 4)))
    for period in 1..=13 {
      for first in 0..period {
        own = List.filled_by(width, x => if x % period == first { sizes[x] } else { DropSize(0) })
        var part = List.filled(bytes_for(width), u8(0xFF))
        has_drops = copy_share(packed(sizes), Share { first, period }, edit part)
        expect part == packed(own) and has_drops == own.any(size => size > 0)
      }
    }
  }
}

test "the drops that still wait are those of the shares that are left" {
  stagger = each(0, 1, 14)
  for width in [1, 3, 4, 5, 37, 301] {
    sizes = List.filled_by(width, column => DropSize(u8((column * column / 3) % 4)))
    for period in 0..=9 {
      deal = Deal { period: u16(period), stagger }
      for left in 0..=period {
        firsts = List.filled_by(left, at => deal.share(at + 1).first)
        waiting = List.filled_by(width, x => {
          if firsts.any(first => x % period == first) { sizes[x] } else { DropSize(0) }
        })

        var line = packed(sizes)
        keep_waiting(edit line, deal, left)
        expect line == packed(waiting)
      }
    }
  }
}
