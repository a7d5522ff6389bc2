// Gathers a drawing's dots into braille cells. A cell is a byte, with Unicode's bit for each dot:
//
//   0x01 0x08
//   0x02 0x10
//   0x04 0x20
//   0x40 0x80    only in an eight-dot cell
part proofs/cells

import ./band { Band, load, store }
import ./bitmap { Bitmap, byte_at, is_set }

pub const cell_width = 2
pub type CellHeight = Int where 3 <= it <= 4

// One vector of each row of dots makes four vectors of cells.
const block_bytes = 64
pub const block_cells = 4 * block_bytes

// For each row of a cell, the bits that a pair of dots sets. The left dot is the pair's high bit.
const pair_bits: [[u8; 4]; 4] = [
  [0, 0x08, 0x01, 0x09],
  [0, 0x10, 0x02, 0x12],
  [0, 0x20, 0x04, 0x24],
  [0, 0x80, 0x40, 0xc0],
]

// The dots in the left half of a cell.
const left_dots: u8 = 0x47

// The cell that a drawing has in this column and line.
pub spec fn drawn_cell(picture: Bitmap, cell_height: Int, column: Int, line: Int) -> u8 {
  opaque

  claim if 2 * column >= picture.width { result == 0 }
  claim if cell_height == 3 { result < 64 }

  (x, y) = (2 * column, cell_height * line)
  u8(
    0x01 * Int(picture.has_dot(x, y))
      + 0x08 * Int(picture.has_dot(x + 1, y))
      + 0x02 * Int(picture.has_dot(x, y + 1))
      + 0x10 * Int(picture.has_dot(x + 1, y + 1))
      + 0x04 * Int(picture.has_dot(x, y + 2))
      + 0x20 * Int(picture.has_dot(x + 1, y + 2))
      + if cell_height == 3 {
        0
      } else {
        0x40 * Int(picture.has_dot(x, y + 3)) + 0x80 * Int(picture.has_dot(x + 1, y + 3))
      }
  )
}

// Fills `cells` with those of a line, whose dots start at the byte `offset` of its rows.
pub inline fn pack_line<cell_height>(rows: Band, line: Size, offset: Size, edit cells: [u8]) {
  require cells.size % block_cells == 0
  claim every i, cell in cells {
    cell == drawn_cell(rows.dots(), cell_height, 4 * offset + i, line)
  }

  (bytes, stride, start) = (rows.bytes[..], rows.stride(), rows.start(cell_height * line) + offset)
  for index in 0..cells.size / block_cells {
    invariant every i in 0..index * block_cells {
      cells[i] == packed_cell(bytes, start, stride, cell_height, i)
    }

    store(edit cells, index * block_cells, load_block<cell_height>(bytes, start, stride, index))
  }

  // What was loaded from beyond the right edge is a row's spare bits, or the start of the next.
  drawn = rows.width.ceil_div(cell_width) - 4 * offset
  if drawn <= cells.size {
    cells[drawn..].fill(0)
    if rows.width % cell_width == 1 { cells[drawn - 1] &= left_dots }
  }

  prove every i, cell in cells {
    cell == drawn_cell(rows.dots(), cell_height, 4 * offset + i, line)
  } by {
    packed_is_drawn(rows.dots(), start, stride, cell_height, line, offset, i)
  }
}

inline fn load_block<cell_height>(
  bytes: [u8],
  start: Int,
  stride: Size,
  index: Size,
) -> [u8; block_cells] {
  claim every i, cell in result {
    cell == packed_cell(bytes, start, stride, cell_height, index * block_cells + i)
  }

  var dots = [[u8(0); block_bytes]; cell_height]
  for row in 0..cell_height {
    dots[row] = load<block_bytes>(bytes, start + row * stride + index * block_bytes)
  }

  pack_block(dots)
}

inline fn pack_block<cell_height>(rows: [[u8; block_bytes]; cell_height]) -> [u8; block_cells] {
  claim every i, cell in result {
    fourth = if cell_height == 4 { rows[cell_height - 1][i / 4] } else { 0 }
    cell == lane_cell(rows[0][i / 4], rows[1][i / 4], rows[2][i / 4], fourth, i)
  }

  // A shift brings the same pair of every byte to the bottom, and a shuffle looks up its bits.
  var by_pair = [[u8(0); block_bytes]; 4]
  for pair in 0..4 {
    for row in 0..cell_height {
      bits = pair_bits[row]
      for k in 0..block_bytes {
        by_pair[pair][k] |= bits[(rows[row][k] >> (6 - 2 * pair)) & 3]
      }
    }
  }

  // More shuffles interleave the four vectors, which puts the cells in reading order.
  var block = [u8(0); block_cells]
  for k in 0..block_bytes {
    for pair in 0..4 { block[4 * k + pair] = by_pair[pair][k] }
  }

  block
}
