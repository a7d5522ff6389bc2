// The cells on one sheet, which are a view of a grid's. The parts hold that grid, search a sheet
// for clear space and write it as text.
part grid, clear_space, page_text, proofs/page

import masks
import cpu/simd512
import ./band { Band, load, store }
import ./bitmap { has_bit }
import ./braille { Encoding, used_height, used_width, vector_cells }
import ./breaks { Span }
import ./cells { CellHeight, block_cells, drawn_cell }

// A cell's position on its page.
pub data Spot { column: Size, line: Size }

// Each line ends with this many zeros, so that a vector can start at any cell.
const slack = 64

spec fn has_blank_slack(line: [u8]) -> Bool {
  every i, byte in line { i < line.size - slack or byte == 0 }
}

// The size is that of the part of the sheet that may be used, which ends at a page break. Anything
// past the end of a line, or below the last one, is free, so large paper takes no memory. `number`
// is where the cells for the page's number start, which may be beyond a break.
pub type Page {
  pub readonly width: Int,
  pub readonly height: Int,
  pub readonly number: Spot?,
  left: Size,
  lines: [List<u8>],
}
  claim every line in @lines { has_blank_slack(line) }

pub spec fn Page.line_count(self) -> Int { @lines.size }

pub spec fn Page.cells(self) -> List<List<u8>> {
  opaque

  claim result.size == max(@height, 0)
  claim every line in result { line.size == max(@width, 0) }
  claim every line in 0..@height {
    every column in 0..@width { result[line][column] == @cell(column, line) }
  }

  range_list(0, @height).map(line => range_list(0, @width).map(column => @cell(column, line)))
}

pub spec fn Page.cell(self, column: Int, line: Int) -> u8 {
  if 0 <= line < @lines.size and 0 <= column < min(@width, @lines[line].size - slack - @left) {
    @lines[line][@left + column]
  } else {
    0
  }
}

inline fn Page.stored_width(self, line: [u8]) -> Int {
  min(@width, max(line.size - slack - @left, 0))
}

// Has a bit for each cell, from the lowest, which is set if it has dots.
inline fn used_bits(block: [u8; 64]) -> u64 {
  claim every k in 0..64 { has_bit(result, k) == (block[k] != 0) }

  masks.bitmask_x64(k => block[k] != 0)
}

inline fn lowest_bits(count: Int) -> u64 {
  if count >= 64 { ~u64(0) } else { (u64(1) << count) - 1 }
}
