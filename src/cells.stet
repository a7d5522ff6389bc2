// Gathers a drawing's dots into braille cells. A cell is a byte, with Unicode's bit for each dot:
//
//   0x01 0x08
//   0x02 0x10
//   0x04 0x20
//   0x40 0x80    only in an eight-dot cell
part proofs/cells

import ./drawing { Drawing, dot_bit, row_bytes, row_has_dot }

pub const cell_width = 2
pub type CellHeight = Int where 3 <= it <= 4

// One vector of each row of dots makes four vectors of cells.
const block_bytes = 32
const block_cells = 4 * block_bytes

// For each row of a cell, the bits that a pair of dots sets. The left dot is the pair's high bit.
const pair_bits: [[u8; 4]; 4] = [
  [0, 0x08, 0x01, 0x09],
  [0, 0x10, 0x02, 0x12],
  [0, 0x20, 0x04, 0x24],
  [0, 0x80, 0x40, 0xc0],
]

pub spec fn cell_at(lines: [List<u8>], column: Int, line: Int) -> u8 {
  if 0 <= line < lines.size and 0 <= column < lines[line].size { lines[line][column] } else { 0 }
}

// The cell that a drawing should have at this position.
pub spec fn drawn_cell(picture: Drawing, cell_height: CellHeight, column: Size, line: Size) -> Int {
  (x, y) = (2 * column, cell_height * line)
  0x01 * Int(picture.has_dot(x, y))
    + 0x08 * Int(picture.has_dot(x + 1, y))
    + 0x02 * Int(picture.has_dot(x, y + 1))
    + 0x10 * Int(picture.has_dot(x + 1, y + 1))
    + 0x04 * Int(picture.has_dot(x, y + 2))
    + 0x20 * Int(picture.has_dot(x + 1, y + 2))
    + if cell_height == 3 {
      0
    } else {
      0x40 * Int(picture.has_dot(x, y + 3)) + 0x80 * Int(picture.has_dot(x + 1, y + 3))
    }
}

// Returns the lines of cells, from the top. Dots beyond the drawing's edges are blank.
pub fn pack(picture: Drawing, cell_height: CellHeight) -> List<List<u8>> {
  claim every column: Size, line: Size {
    cell_at(result, column, line) == drawn_cell(picture, cell_height, column, line)
  }

  blank = List.filled(row_bytes(picture.width), u8(0))
  List.filled_by(
    picture.height.ceil_div(cell_height),
    line => pack_line(picture, cell_height, line, blank),
  )
}

// `blank` stands in for each row that the line doesn't have.
fn pack_line(picture: Drawing, cell_height: CellHeight, line: Size, blank: [u8]) -> List<u8> {
  proved require line * cell_height < picture.height
  proved require blank.size == row_bytes(picture.width), every byte in blank { byte == 0 }
  claim result.size == picture.width.ceil_div(cell_width)
  claim every column, cell in result { cell == drawn_cell(picture, cell_height, column, line) }

  top = line * cell_height
  row_count = min(cell_height, picture.height - top)
  first = picture.row(top)
  second = if row_count > 1 { picture.row(top + 1) } else { blank }
  third = if row_count > 2 { picture.row(top + 2) } else { blank }
  fourth = if row_count > 3 { picture.row(top + 3) } else { blank }
  var packed = pack_rows(first, second, third, fourth)
  prove every i, cell in packed { cell == drawn_cell(picture, cell_height, i, line) } by {
    lane_has_dots(first[i / 4], second[i / 4], third[i / 4], fourth[i / 4], i)
    pair_in_row(first, i)
    pair_in_row(second, i)
    pair_in_row(third, i)
    pair_in_row(fourth, i)
  }

  packed.truncate(picture.width.ceil_div(cell_width))
  packed
}

// Returns four cells for each byte of the rows.
simd fn pack_rows(first: [u8], second: [u8], third: [u8], fourth: [u8]) -> List<u8> {
  require second.size == first.size, third.size == first.size, fourth.size == first.size
  claim result.size == 4 * first.size
  claim every i, cell in result {
    cell == lane_cell(first[i / 4], second[i / 4], third[i / 4], fourth[i / 4], i)
  }

  var line = List<u8>()
  line.reserve(4 * first.size)
  for at in 0..first.size by block_bytes {
    block = pack_block([load(first, at), load(second, at), load(third, at), load(fourth, at)])
    line.extend(block[..4 * min(block_bytes, first.size - at)])
  }

  line
}

// Returns a vector of the row's bytes, with zeros past its end.
inline fn load(row: [u8], at: Size) -> [u8; block_bytes] {
  require at <= row.size
  claim every k in 0..min(block_bytes, row.size - at) { result[k] == row[at + k] }

  var bytes = [u8(0); block_bytes]
  if at + block_bytes <= row.size {
    for k in 0..block_bytes { bytes[k] = row[at + k] }
  } else {
    bytes[..row.size - at].copy_from(row[at..])
  }

  bytes
}

inline fn pack_block(rows: [[u8; block_bytes]; 4]) -> [u8; block_cells] {
  claim every i, cell in result {
    cell == lane_cell(rows[0][i / 4], rows[1][i / 4], rows[2][i / 4], rows[3][i / 4], i)
  }

  // A shift brings the same pair of every byte to the bottom, and a shuffle looks up its bits.
  var by_pair = [[u8(0); block_bytes]; 4]
  for pair in 0..4 {
    for row in 0..4 {
      bits = pair_bits[row]
      for k in 0..block_bytes {
        by_pair[pair][k] |= bits[(rows[row][k] >> (6 - 2 * pair)) & 3]
      }
    }
  }

  // More shuffles interleave the four vectors, which puts the cells in reading order.
  var block = [u8(0); block_cells]
  for k in 0..block_bytes {
    for pair in 0..4 { block[4 * k + pair] = by_pair[pair][k] }
  }

  block
}
