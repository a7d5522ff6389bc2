// Picks out the few dots that might be crowded, 448 or so positions at a time.
//
// Take a crowded dot, and the nearest one that isn't joined to it. That one has no neighbor on the
// side that faces the crowded dot, since the neighbor would be nearer still. So a dot is a suspect
// only if such a bare side or corner faces it from within the gap. No straight line has a suspect.
import cpu/filters
import cpu/simd512
import ./band { Band, inside_bits, load, max_rows }
import ./crowding { Gap }
import ./regions { Run, RunLength }

type Words = [u64; 8]

// A row of a strip, with the dot to the left and the dot to the right of each position.
data Row { dots: Words, left: Words, right: Words }

// The suspects in each word of one strip, by rows, and the indexes of the words that have any.
type Marks {
  words: [u64; 8 * max_rows] = [0; 8 * max_rows],
  used: [u32; 8 * max_rows + 8] = [0; 8 * max_rows + 8],
}

// The byte at which the first strip starts, which is far enough left for any overlap.
const first_offset = -2

// So few runs stay in the cache while they're tested.
const batch_runs = 1500

// Passes on batches of unbroken runs of edge dots, which include all the crowded ones.
pub fn find(rows: Band, gap: Gap, max_length: RunLength, visit: fn([Run])) {
  var found = List<Run>(), offset = first_offset
  while offset < rows.stride() {
    offset = match gap {
      1 => return
      2 => find_within<2, 7>(rows, offset, max_length, edit found)
      3 => find_within<3, 7>(rows, offset, max_length, edit found)
      4 => find_within<4, 7>(rows, offset, max_length, edit found)
      5..=7 => find_within<7, 6>(rows, offset, max_length, edit found)
      else => find_within<10, 5>(rows, offset, max_length, edit found)
    }

    visit(found)
    found.clear()
  }
}

// Goes down one strip of the band after another. A strip's words start `step` bytes apart, so that
// they overlap enough for each to hold all that's within `radius` of its own dots. Stops once it
// has a batch, and returns where the next strip starts.
simd fn find_within<radius, step>(
  rows: Band,
  start: Int,
  max_length: RunLength,
  edit found: List<Run>,
) -> Int {
  require rows.margin > radius, 0 <= rows.bottom - rows.top <= max_rows

  simd512.enable()
  var marks = Marks {}, offset = start
  while offset < rows.stride() and found.size < batch_runs {
    var count = marks.mark_strip<radius, step>(rows, offset)
    while count > 0 {
      count = marks.take_runs<step>(count, offset, rows.top, max_length, edit found)
    }

    offset += 8 * step
  }

  offset
}

// Takes one run from each used word, with no branch on the dots. Returns how many words have more.
inline fn Marks.take_runs<step>(
  edit self,
  count: Int,
  offset: Int,
  top: Size,
  max_length: RunLength,
  edit found: List<Run>,
) -> Int {
  var kept = 0
  for position in 0..count {
    index = @used[position]
    word = @words[index]
    skipped = word.trailing_zeros()
    length = min((~(word >> skipped)).trailing_zeros(), max_length)
    right = 8 * (offset + step * Int(index % 8)) + 63 - skipped
    found.push(Run { y: top + index / 8, left: right - length + 1, right })

    rest = word & ((~u64(0) <<% skipped) <<% length)
    (@words[index], @used[kept]) = (rest, index)
    kept += Int(rest != 0)
  }

  kept
}

// Returns how many words are used.
inline fn Marks.mark_strip<radius, step>(edit self, rows: Band, offset: Int) -> Int {
  (bytes, stride) = (rows.bytes[..], rows.stride())
  own_bits = ((u64(1) << (8 * step)) - 1) << (32 - 4 * step)
  var inside = [u64(0); 8]
  for k in 0..8 { inside[k] = inside_bits(8 * (offset + step * k), rows.width) }

  var at: Int = rows.start(rows.top - radius) + offset
  var above = load_row<step>(bytes, at - stride, inside), row = load_row<step>(bytes, at, inside)

  // These start `radius` rows above the current one. `faced` goes on as far below it.
  var faced = [[u64(0); 8]; 2 * radius + 1], edges = [[u64(0); 8]; radius + 1]
  var count = 0
  for finished in -2 * radius..rows.bottom - rows.top {
    at += stride
    below = load_row<step>(bytes, at, inside)
    (upward, downward) = (faced_past<radius>(row, above), faced_past<radius>(row, below))
    sideways = faced_along<radius>(above, row, below)
    for i in 0..radius {
      for k in 0..8 { faced[i][k] = faced[i + 1][k] | upward[k] }
      edges[i] = edges[i + 1]
    }

    for k in 0..8 { faced[radius][k] = faced[radius + 1][k] | sideways[k] }
    for i in radius + 1..2 * radius {
      for k in 0..8 { faced[i][k] = faced[i + 1][k] | downward[k] }
    }

    faced[2 * radius] = downward
    for k in 0..8 {
      surrounded = row.left[k] & row.right[k] & above.dots[k] & below.dots[k]
      edges[radius][k] = row.dots[k] & ~surrounded
    }

    if finished >= 0 {
      var marked = [u64(0); 8], used = u8(0)
      for k in 0..8 { marked[k] = faced[0][k] & edges[0][k] & own_bits }
      for k in 0..8 {
        used |= if marked[k] != 0 { u8(1) << k } else { 0 }
      }

      for k in 0..8 { @words[8 * finished + k] = marked[k] }
      var indexes = [u32(8 * finished); 8]
      for k in 0..8 { indexes[k] |= u32(k) }
      count = filters.append_selected_u32(indexes, used, edit @used, count)
    }

    (above, row) = (row, below)
  }

  count
}

inline fn load_row<step>(bytes: [u8], at: Int, inside: Words) -> Row {
  loaded = load<64>(bytes, at)
  var spread = [u8(0); 64], row = Row { dots: [0; 8], left: [0; 8], right: [0; 8] }
  for k in 0..64 { spread[k] = loaded[step * (k / 8) + 7 - k % 8] }
  for k in 0..8 { row.dots[k] = spread.load_le64(8 * k) & inside[k] }
  for k in 0..8 {
    (row.left[k], row.right[k]) = (row.dots[k] >> 1, row.dots[k] <<% 1)
  }

  row
}

// Returns the columns that a row's bare sides and corners face, in the direction of the next row.
inline fn faced_past<radius>(row: Row, next: Row) -> Words {
  var faced = [u64(0); 8]
  for k in 0..8 {
    bare = row.dots[k] & ~next.dots[k]
    faced[k] = (bare & ~next.left[k] & ~next.right[k])
      | left_of<radius>(bare & ~next.left[k] & ~row.left[k])
      | right_of<radius>(bare & ~next.right[k] & ~row.right[k])
  }

  faced
}

// Returns the positions in a row that its own bare sides face.
inline fn faced_along<radius>(above: Row, row: Row, below: Row) -> Words {
  var faced = [u64(0); 8]
  for k in 0..8 {
    faced[k] = left_of<radius>(row.dots[k] & ~(above.left[k] | row.left[k] | below.left[k]))
      | right_of<radius>(row.dots[k] & ~(above.right[k] | row.right[k] | below.right[k]))
  }

  faced
}

// Returns the positions from 1 to `radius` to the left of any of the dots.
inline fn left_of<radius>(dots: u64) -> u64 {
  smear<radius>(dots <<% 1, (bits, count) => bits <<% count)
}

inline fn right_of<radius>(dots: u64) -> u64 {
  smear<radius>(dots >> 1, (bits, count) => bits >> count)
}

// Makes each bit into `length` of them, from 2 to 16, by doubling.
inline fn smear<length>(bits: u64, shift: fn(u64, Int) -> u64) -> u64 {
  var wide = bits | shift(bits, 1)
  if length > 2 { wide |= shift(wide, (length - 2).clamp(0, 2)) }
  if length > 4 { wide |= shift(wide, (length - 4).clamp(0, 4)) }
  if length > 8 { wide |= shift(wide, (length - 8).clamp(0, 8)) }
  wide
}
