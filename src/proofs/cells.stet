// Why the shifts and shuffles put each dot in its proper bit.
part of cells

// One of the four cells that a byte of each row makes.
spec fn lane_cell(first: u8, second: u8, third: u8, fourth: u8, column: Int) -> u8 {
  shift = 6 - 2 * column.floor_mod(4)
  pair_bits[0][(first >> shift) & 3]
    | pair_bits[1][(second >> shift) & 3]
    | pair_bits[2][(third >> shift) & 3]
    | pair_bits[3][(fourth >> shift) & 3]
}

spec fn is_set(byte: u8, x: Int) -> Bool { byte & dot_bit(x) != 0 }

pub proof fn lane_has_dots(first: u8, second: u8, third: u8, fourth: u8, column: Size) {
  claim lane_cell(first, second, third, fourth, column)
    == 0x01 * Int(is_set(first, 2 * column))
      + 0x08 * Int(is_set(first, 2 * column + 1))
      + 0x02 * Int(is_set(second, 2 * column))
      + 0x10 * Int(is_set(second, 2 * column + 1))
      + 0x04 * Int(is_set(third, 2 * column))
      + 0x20 * Int(is_set(third, 2 * column + 1))
      + 0x40 * Int(is_set(fourth, 2 * column))
      + 0x80 * Int(is_set(fourth, 2 * column + 1))
}
