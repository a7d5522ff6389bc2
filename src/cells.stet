// Gathers a drawing's dots into braille cells. A cell is a byte, with Unicode's bit for each dot:
//
//   0x01 0x08
//   0x02 0x10
//   0x04 0x20
//   0x40 0x80    only in an eight-dot cell
import ./drawing { Drawing, row_bytes }

pub const cell_width = 2
pub type CellHeight = Int where 3 <= it <= 4

// One vector of each row of dots makes four vectors of cells.
const block_bytes = 32
const block_cells = 4 * block_bytes

// For each row of a cell, the bits that a pair of dots sets. The left dot is the pair's high bit.
const pair_bits: [[u8; 4]; 4] = [
  [0, 0x08, 0x01, 0x09],
  [0, 0x10, 0x02, 0x12],
  [0, 0x20, 0x04, 0x24],
  [0, 0x80, 0x40, 0xc0],
]

pub spec fn cell_at(lines: [List<u8>], column: Int, line: Int) -> u8 {
  if 0 <= line < lines.size and 0 <= column < lines[line].size { lines[line][column] } else { 0 }
}

// Returns the lines of cells, from the top. Dots beyond the drawing's edges are blank.
pub fn pack(picture: Drawing, cell_height: CellHeight) -> List<List<u8>> {
  blank = List.filled(row_bytes(picture.width), u8(0))
  List.filled_by(picture.height.ceil_div(cell_height), line => {
    top = line * cell_height
    row_count = min(cell_height, picture.height - top)
    var packed = pack_line(
      picture.row(top),
      if row_count > 1 { picture.row(top + 1) } else { blank },
      if row_count > 2 { picture.row(top + 2) } else { blank },
      if row_count > 3 { picture.row(top + 3) } else { blank },
    )

    packed.truncate(picture.width.ceil_div(cell_width))
    packed
  })
}

// Returns four cells for each byte of the rows.
simd fn pack_line(first: [u8], second: [u8], third: [u8], fourth: [u8]) -> List<u8> {
  require second.size == first.size, third.size == first.size, fourth.size == first.size

  var line = List<u8>()
  line.reserve(4 * first.size)
  for at in 0..first.size by block_bytes {
    block = pack_block([load(first, at), load(second, at), load(third, at), load(fourth, at)])
    line.extend(block[..4 * min(block_bytes, first.size - at)])
  }

  line
}

// Returns a vector of the row's bytes, with zeros past its end.
inline fn load(row: [u8], at: Size) -> [u8; block_bytes] {
  require at <= row.size

  var bytes = [u8(0); block_bytes]
  if at + block_bytes <= row.size {
    for k in 0..block_bytes { bytes[k] = row[at + k] }
  } else {
    bytes[..row.size - at].copy_from(row[at..])
  }

  bytes
}

inline fn pack_block(rows: [[u8; block_bytes]; 4]) -> [u8; block_cells] {
  // A shift brings the same pair of every byte to the bottom, and a shuffle looks up its bits.
  var by_pair = [[u8(0); block_bytes]; 4]
  for pair in 0..4 {
    for row in 0..4 {
      bits = pair_bits[row]
      for k in 0..block_bytes {
        by_pair[pair][k] |= bits[(rows[row][k] >> (6 - 2 * pair)) & 3]
      }
    }
  }

  // More shuffles interleave the four vectors, which puts the cells in reading order.
  var block = [u8(0); block_cells]
  for k in 0..block_bytes {
    for pair in 0..4 { block[4 * k + pair] = by_pair[pair][k] }
  }

  block
}
