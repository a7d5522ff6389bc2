// Why the shifts and shuffles put each dot in its proper bit.
part of cells

// One of the four cells that a byte of each row makes.
spec fn lane_cell(first: u8, second: u8, third: u8, fourth: u8, column: Int) -> u8 {
  shift = 6 - 2 * column.floor_mod(4)
  pair_bits[0][(first >> shift) & 3]
    | pair_bits[1][(second >> shift) & 3]
    | pair_bits[2][(third >> shift) & 3]
    | pair_bits[3][(fourth >> shift) & 3]
}

spec fn is_set(byte: u8, x: Int) -> Bool { byte & dot_bit(x) != 0 }

proof fn lane_has_dots(first: u8, second: u8, third: u8, fourth: u8, column: Size) {
  claim lane_cell(first, second, third, fourth, column)
    == 0x01 * Int(is_set(first, 2 * column))
      + 0x08 * Int(is_set(first, 2 * column + 1))
      + 0x02 * Int(is_set(second, 2 * column))
      + 0x10 * Int(is_set(second, 2 * column + 1))
      + 0x04 * Int(is_set(third, 2 * column))
      + 0x20 * Int(is_set(third, 2 * column + 1))
      + 0x40 * Int(is_set(fourth, 2 * column))
      + 0x80 * Int(is_set(fourth, 2 * column + 1))
}

spec fn byte_at(bytes: [u8], at: Int) -> u8 { bytes.get(at) else 0 }

spec fn row_start(rows: Band, y: Int) -> Int {
  band.padding + (y - rows.top + rows.margin) * rows.stride()
}

// One of the four cells that the byte at `at` makes, with those below it.
spec fn packed_cell(bytes: [u8], at: Int, stride: Size, cell_height: Int, column: Int) -> u8 {
  fourth = if cell_height == 4 { byte_at(bytes, at + 3 * stride) } else { 0 }
  lane_cell(
    byte_at(bytes, at),
    byte_at(bytes, at + stride),
    byte_at(bytes, at + 2 * stride),
    fourth,
    column,
  )
}

proof fn packed_is_drawn(rows: Band, cell_height: CellHeight, top: Size, offset: Size, i: Size) {
  claim 2 * (4 * offset + i) + 1 >= rows.width
    or packed_cell(rows.bytes, row_start(rows, top) + offset + i / 4, rows.stride(), cell_height, i)
      == drawn_cell(rows, cell_height, 4 * offset + i, top)

  (bytes, stride, at) = (rows.bytes, rows.stride(), row_start(rows, top) + offset + i / 4)
  fourth = if cell_height == 4 { byte_at(bytes, at + 3 * stride) } else { 0 }
  lane_has_dots(
    byte_at(bytes, at),
    byte_at(bytes, at + stride),
    byte_at(bytes, at + 2 * stride),
    fourth,
    i,
  )
}
