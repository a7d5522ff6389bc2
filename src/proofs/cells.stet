// Why the shifts and shuffles put each dot in its proper bit.
part of cells

// One of the four cells that a byte of each row makes.
spec fn lane_cell(first: u8, second: u8, third: u8, fourth: u8, column: Int) -> u8 {
  shift = 6 - 2 * column.floor_mod(4)
  pair_bits[0][(first >> shift) & 3]
    | pair_bits[1][(second >> shift) & 3]
    | pair_bits[2][(third >> shift) & 3]
    | pair_bits[3][(fourth >> shift) & 3]
}

proof fn lane_has_dots(first: u8, second: u8, third: u8, fourth: u8, column: Size) {
  claim lane_cell(first, second, third, fourth, column)
    == 0x01 * Int(is_set(first, 2 * column))
      + 0x08 * Int(is_set(first, 2 * column + 1))
      + 0x02 * Int(is_set(second, 2 * column))
      + 0x10 * Int(is_set(second, 2 * column + 1))
      + 0x04 * Int(is_set(third, 2 * column))
      + 0x20 * Int(is_set(third, 2 * column + 1))
      + 0x40 * Int(is_set(fourth, 2 * column))
      + 0x80 * Int(is_set(fourth, 2 * column + 1))

  claim lane_cell(first, second, third, fourth, column) & left_dots
    == 0x01 * Int(is_set(first, 2 * column))
      + 0x02 * Int(is_set(second, 2 * column))
      + 0x04 * Int(is_set(third, 2 * column))
      + 0x40 * Int(is_set(fourth, 2 * column))
}

// Cell i of those that the bytes from `start` on make, with the ones below them.
spec fn packed_cell(bytes: [u8], start: Int, stride: Int, cell_height: Int, i: Int) -> u8 {
  opaque
  at = start + i / 4
  fourth = if cell_height == 4 { byte_at(bytes, at + 3 * stride) } else { 0 }
  lane_cell(
    byte_at(bytes, at),
    byte_at(bytes, at + stride),
    byte_at(bytes, at + 2 * stride),
    fourth,
    i,
  )
}

proof fn packed_is_drawn(
  picture: Bitmap,
  start: Int,
  stride: Int,
  cell_height: CellHeight,
  line: Size,
  offset: Size,
  i: Size,
) {
  spec column = 4 * offset + i
  spec packed = packed_cell(picture.bytes, start, stride, cell_height, i)
  spec drawn = drawn_cell(picture, cell_height, column, line)

  require stride == picture.stride(), start == picture.start + cell_height * line * stride + offset

  claim if 2 * column + 1 < picture.width { packed == drawn }
  claim if 2 * column + 1 == picture.width { packed & left_dots == drawn }

  (bytes, at, y) = (picture.bytes, start + i / 4, cell_height * line)
  fourth = if cell_height == 4 { byte_at(bytes, at + 3 * stride) } else { 0 }
  lane_has_dots(
    byte_at(bytes, at),
    byte_at(bytes, at + stride),
    byte_at(bytes, at + 2 * stride),
    fourth,
    i,
  )
  pair_is_in_byte(picture, at, y, offset, i)
  pair_is_in_byte(picture, at + stride, y + 1, offset, i)
  pair_is_in_byte(picture, at + 2 * stride, y + 2, offset, i)
  pair_is_in_byte(picture, at + 3 * stride, y + 3, offset, i)
  unfold drawn_cell(picture, cell_height, 4 * offset + i, line)
}

proof fn pair_is_in_byte(picture: Bitmap, at: Int, y: Int, offset: Size, i: Size) {
  spec x = 2 * (4 * offset + i)

  require at == picture.start + y * picture.stride() + offset + i / 4

  claim picture.has_dot(x, y) == (x < picture.width and is_set(byte_at(picture.bytes, at), 2 * i))
  claim picture.has_dot(x + 1, y)
    == (x + 1 < picture.width and is_set(byte_at(picture.bytes, at), 2 * i + 1))
}

pub proof fn same_cell(
  one: Bitmap,
  other: Bitmap,
  cell_height: CellHeight,
  first: Int,
  end: Int,
  column: Int,
  line: Int,
) {
  require one.matches(other, first * cell_height, end * cell_height), first <= line < end
  claim drawn_cell(one, cell_height, column, line) == drawn_cell(other, cell_height, column, line)
}
