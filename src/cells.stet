// Gathers a drawing's dots into braille cells. A cell is a byte, with Unicode's bit for each dot:
//
//   0x01 0x08
//   0x02 0x10
//   0x04 0x20
//   0x40 0x80    only in an eight-dot cell
part proofs/cells

import ./band { Band, load, store }
import ./drawing { dot_bit }

pub const cell_width = 2
pub type CellHeight = Int where 3 <= it <= 4

// One vector of each row of dots makes four vectors of cells.
const block_bytes = 64
pub const block_cells = 4 * block_bytes

// For each row of a cell, the bits that a pair of dots sets. The left dot is the pair's high bit.
const pair_bits: [[u8; 4]; 4] = [
  [0, 0x08, 0x01, 0x09],
  [0, 0x10, 0x02, 0x12],
  [0, 0x20, 0x04, 0x24],
  [0, 0x80, 0x40, 0xc0],
]

spec fn is_dot(rows: Band, x: Int, y: Int) -> Bool {
  0 <= x < rows.width and is_set(byte_at(rows.bytes, row_start(rows, y) + x / 8), x)
}

// The cell that a drawing should have in this column, with its top in row y.
pub spec fn drawn_cell(rows: Band, cell_height: CellHeight, column: Size, y: Size) -> Int {
  x = 2 * column
  0x01 * Int(is_dot(rows, x, y))
    + 0x08 * Int(is_dot(rows, x + 1, y))
    + 0x02 * Int(is_dot(rows, x, y + 1))
    + 0x10 * Int(is_dot(rows, x + 1, y + 1))
    + 0x04 * Int(is_dot(rows, x, y + 2))
    + 0x20 * Int(is_dot(rows, x + 1, y + 2))
    + if cell_height == 3 {
      0
    } else {
      0x40 * Int(is_dot(rows, x, y + 3)) + 0x80 * Int(is_dot(rows, x + 1, y + 3))
    }
}

// Fills `line` with the cells whose dots start at the byte `offset` of the rows from `top`. Cells
// beyond the drawing's right edge may come out as anything.
pub inline fn pack_line<cell_height>(rows: Band, top: Size, offset: Size, edit line: [u8]) {
  require line.size % block_cells == 0
  claim every i, cell in line {
    column = 4 * offset + i
    2 * column + 1 >= rows.width or cell == drawn_cell(rows, cell_height, column, top)
  }

  (bytes, stride, start) = (rows.bytes[..], rows.stride(), rows.start(top) + offset)
  for index in 0..line.size / block_cells {
    invariant every i in 0..index * block_cells {
      line[i] == packed_cell(bytes, start + i / 4, stride, cell_height, i)
    }

    var dots = [[u8(0); block_bytes]; cell_height]
    for row in 0..cell_height {
      dots[row] = load<block_bytes>(bytes, start + row * stride + index * block_bytes)
    }

    store(edit line, index * block_cells, pack_block(dots))
  }

  prove every i, cell in line {
    column = 4 * offset + i
    2 * column + 1 >= rows.width or cell == drawn_cell(rows, cell_height, column, top)
  } by {
    packed_is_drawn(rows, cell_height, top, offset, i)
  }
}

inline fn pack_block<cell_height>(rows: [[u8; block_bytes]; cell_height]) -> [u8; block_cells] {
  claim every i, cell in result {
    fourth = if cell_height == 4 { rows[cell_height - 1][i / 4] } else { 0 }
    cell == lane_cell(rows[0][i / 4], rows[1][i / 4], rows[2][i / 4], fourth, i)
  }

  // A shift brings the same pair of every byte to the bottom, and a shuffle looks up its bits.
  var by_pair = [[u8(0); block_bytes]; 4]
  for pair in 0..4 {
    for row in 0..cell_height {
      bits = pair_bits[row]
      for k in 0..block_bytes {
        by_pair[pair][k] |= bits[(rows[row][k] >> (6 - 2 * pair)) & 3]
      }
    }
  }

  // More shuffles interleave the four vectors, which puts the cells in reading order.
  var block = [u8(0); block_cells]
  for k in 0..block_bytes {
    for pair in 0..4 { block[4 * k + pair] = by_pair[pair][k] }
  }

  block
}
