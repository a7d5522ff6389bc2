// Picks out the few dots that might be crowded, 448 or so positions at a time.
//
// Take a crowded dot, and the nearest one that isn't joined to it. That one has no neighbor on the
// side that faces the crowded dot, since the neighbor would be nearer still. So a dot is a suspect
// only if such a bare side or corner faces it from within the gap. No straight line has a suspect.
part proofs/facing, proofs/strips

import cpu/filters
import cpu/simd512
import ./band { Band, inside_bits, load, max_rows }
import ./bitmap { Bitmap, byte_at, is_inside_mask, is_on, is_set, shows_row }
import ./closeness { Dot, has_all_joined, is_crowded, is_on_edge, joins }
import ./crowding { Gap }
import ./regions { Run, RunLength, is_in_runs }

type Words = [u64; 8]

// A row of a strip, with the dot to the left and the dot to the right of each position.
data Row { dots: Words, left: Words, right: Words }

// The suspects in each word of one strip, by rows, and the indexes of the words that have any.
type Marks {
  words: [u64; 8 * max_rows] = [0; 8 * max_rows],
  used: [u32; 8 * max_rows + 8] = [0; 8 * max_rows + 8],
}

// The byte at which the first strip starts, which is far enough left for any overlap.
pub const first_offset = -2

// So few runs stay in the cache while they're tested.
const batch_runs = 1500

pub spec fn has_all_crowded(runs: [Run], rows: Band, left: Int, right: Int, gap: Gap) -> Bool {
  every y in rows.top..rows.bottom {
    every x in left..right {
      if is_crowded(rows.dots(), x, y, gap) { is_in_runs(runs, x, y) }
    }
  }
}

// The first x that a batch which starts at this byte answers for.
pub spec fn batch_left(offset: Int, gap: Gap) -> Int { strip_left(offset, step_for(gap)) }

// Replaces `found` with a batch of runs of edge dots, and returns where the next batch starts.
pub fn find(
  rows: Band,
  gap: Gap,
  offset: Int,
  max_length: RunLength,
  edit found: List<Run>,
) -> Int {
  // It misses no crowded dot.
  claim has_all_crowded(found, rows, batch_left(offset, gap), batch_left(result, gap), gap)
  claim are_unbroken(found, rows.dots(), max_length)

  found.clear()
  next = match gap {
    1 => rows.stride()
    2 => find_within<2, 7>(rows, offset, max_length, edit found)
    3 => find_within<3, 7>(rows, offset, max_length, edit found)
    4 => find_within<4, 7>(rows, offset, max_length, edit found)
    5..=7 => find_within<7, 6>(rows, offset, max_length, edit found)
    else => find_within<10, 5>(rows, offset, max_length, edit found)
  }

  prove every y in rows.top..rows.bottom {
    every x in batch_left(offset, gap)..batch_left(next, gap) {
      if is_crowded(rows.dots(), x, y, gap) { is_in_runs(found, x, y) }
    }
  } by {
    crowded_is_suspect(rows.dots(), x, y, gap, radius_for(gap))
  }

  next
}

pub spec fn are_unbroken(runs: [Run], picture: Bitmap, max_length: Int) -> Bool {
  every run in runs {
    0 <= run.right - run.left < max_length and run.is_unbroken(picture)
  }
}

// Goes down one strip of the band after another. A strip's words start `step` bytes apart, so that
// they overlap enough for each to hold all that's within `radius` of its own dots. Stops once it
// has a batch, and returns where the next strip starts.
simd fn find_within<radius, step>(
  rows: Band,
  start: Int,
  max_length: RunLength,
  edit found: List<Run>,
) -> Int {
  require rows.margin > radius, 0 <= rows.bottom - rows.top <= max_rows
  proved require found.is_empty()
  claim are_unbroken(found, rows.dots(), max_length)
  claim has_all_suspects(found, rows, strip_left(start, step), strip_left(result, step), radius)

  simd512.enable()
  var marks = Marks {}, offset = start
  while offset < rows.stride() and found.size < batch_runs {
    var count = marks.mark_strip<radius, step>(rows, offset)
    spec (marked, earlier) = (marks.words[..8 * (rows.bottom - rows.top)], found)
    while count > 0 {
      count = marks.take_runs<step>(
        proof_only(rows.dots()),
        proof_only(marked),
        count,
        offset,
        rows.top,
        max_length,
        edit found,
      )
    }

    proof marks.finishes_strip(marked, found, rows, offset, step, radius)
    offset += 8 * step
  }

  offset
}

// Takes one run from each used word, with no branch on the dots. Returns how many words have more.
inline fn Marks.take_runs<step>(
  edit self,
  picture: ProofOnly<Bitmap>,
  marked: ProofOnly<List<u64>>,
  count: Int,
  offset: Int,
  top: Size,
  max_length: RunLength,
  edit found: List<Run>,
) -> Int {
  proved require are_unbroken(found, picture, max_length),
    @has_only_dots(picture, marked.size, offset, step, top)
  proved require @keeps(marked, found, offset, step, top)
  proved require every other in 0..marked.size {
    @words[other] == 0 or is_listed(@used, 0, count, other)
  }

  claim are_unbroken(found, picture, max_length),
    @has_only_dots(picture, marked.size, offset, step, top)
  claim @keeps(marked, found, offset, step, top), (old found).is_prefix_of(found)
  claim every other in 0..marked.size { @words[other] == 0 or is_listed(@used, 0, result, other) }

  var kept = 0
  for position in 0..count {
    invariant are_unbroken(found, picture, max_length),
      @has_only_dots(picture, marked.size, offset, step, top)
    invariant 0 <= kept <= position,
      @keeps(marked, found, offset, step, top),
      (old found).is_prefix_of(found)
    invariant every other in 0..marked.size {
      @words[other] == 0
        or is_listed(@used, 0, kept, other)
        or is_listed(@used, position, count, other)
    }

    index = @used[position]
    word = @words[index]
    skipped = word.trailing_zeros()
    length = min((~(word >> skipped)).trailing_zeros(), max_length)
    right = 8 * (offset + step * Int(index % 8)) + 63 - skipped
    run = Run { y: top + index / 8, left: right - length + 1, right }
    proof if index < marked.size {
      takes_run(word, marked[index], found, word_left(offset, step, index % 8), run, length)
    }

    rest = word & ((~u64(0) <<% skipped) <<% length)
    proof takes_only_dots(word, picture, word_left(offset, step, index % 8), run, length)
    found.push(run)
    (@words[index], @used[kept]) = (rest, index)
    kept += Int(rest != 0)
  }

  kept
}

// Returns how many words are used.
inline fn Marks.mark_strip<radius, step>(edit self, rows: Band, offset: Int) -> Int {
  spec height = rows.bottom - rows.top
  require 0 <= rows.bottom - rows.top <= max_rows
  claim marks_strip(@words, rows, offset, step, radius, height)
  claim every index in 8 * height..8 * max_rows { @words[index] == (old @words)[index] }
  claim every index in 0..8 * height { @words[index] == 0 or is_listed(@used, 0, result, index) }

  (bytes, stride) = (rows.bytes[..], rows.stride())
  own_bits = ((u64(1) << (8 * step)) - 1) << (32 - 4 * step)
  var inside = [u64(0); 8]
  for k in 0..8 { inside[k] = inside_bits(8 * (offset + step * k), rows.width) }

  var at: Int = rows.start(rows.top - radius) + offset
  spec first = Place { picture: rows.dots(), offset, step, y: rows.top - radius }
  var above = load_row<step>(proof_only(first.moved(-1)), bytes, at - stride, inside)
  var row = load_row<step>(proof_only(first), bytes, at, inside)

  // These start `radius` rows above the current one. `faced` goes on as far below it.
  var faced = [[u64(0); 8]; 2 * radius + 1], edges = [[u64(0); 8]; radius + 1]
  var count = 0
  for finished in -2 * radius..rows.bottom - rows.top {
    spec place = first.moved(finished + 2 * radius)

    at += stride
    below = load_row<step>(proof_only(place.moved(1)), bytes, at, inside)
    add_faced<radius>(proof_only(place), proof_only(rows.top), above, row, below, edit faced)
    add_edges<radius>(proof_only(place), proof_only(rows.top), above, row, below, edit edges)
    if finished >= 0 {
      var marked = [u64(0); 8]
      for k in 0..8 { marked[k] = faced[0][k] & edges[0][k] & own_bits }
      prove every k in 0..8 {
        has_suspects(marked[k], rows.dots(), place.left(k), rows.top + finished, step, radius)
      } by {
        marks_suspects(
          faced[0][k],
          edges[0][k],
          own_bits,
          rows.dots(),
          place.left(k),
          rows.top + finished,
          step,
          radius,
        )
      }

      count = @store_row(finished, marked, count)
    }

    (above, row) = (row, below)
  }

  count
}

// `count` words are used so far. Returns how many are then.
inline fn Marks.store_row(edit self, row: Int, marked: Words, count: Int) -> Int {
  require 0 <= row < max_rows
  proved require every index in 0..8 * row {
    @words[index] == 0 or is_listed(@used, 0, count, index)
  }

  claim every index in 0..8 * max_rows {
    @words[index] == if index / 8 != row { (old @words)[index] } else { marked[index % 8] }
  }

  claim every index in 0..8 * row + 8 { @words[index] == 0 or is_listed(@used, 0, result, index) }

  var used = u8(0)
  for k in 0..8 {
    used |= if marked[k] != 0 { u8(1) << k } else { 0 }
  }

  for k in 0..8 { @words[8 * row + k] = marked[k] }
  var indexes = [u32(8 * row); 8]
  for k in 0..8 { indexes[k] |= u32(k) }
  prove every k in 0..8 {
    indexes[k] == 8 * row + k and ((used >> k) & 1 == 1) == (marked[k] != 0)
  }

  total = append_selected(indexes, used, edit @used, count)

  total
}

inline fn append_selected(indexes: [u32; 8], selected: u8, edit used: [u32], count: Int) -> Int {
  claim 0 <= count <= result,
    every position, index in used { position >= count or index == (old used)[position] }
  claim every k in 0..8 {
    if (selected >> k) & 1 == 1 { is_listed(used, 0, result, indexes[k]) }
  }

  filters.append_selected_u32(indexes, selected, edit used, count)
}

inline fn add_faced<radius>(
  place: ProofOnly<Place>,
  top: ProofOnly<Int>,
  above: Row,
  row: Row,
  below: Row,
  edit faced: [Words; 2 * radius + 1],
) {
  proved require place.has_rows(above, row, below), place.tracks_faced(faced, top, radius)
  claim place.moved(1).tracks_faced(faced, top, radius)

  upward = faced_past<radius>(place, proof_only(-1), row, above)
  downward = faced_past<radius>(place, proof_only(1), row, below)
  sideways = faced_along<radius>(place, above, row, below)
  for i in 0..2 * radius {
    invariant every other in 0..i {
      place.moved(1).tracks_row(faced[other], place.y - radius + other, top, radius)
    }

    more = if i < radius { upward } else if i == radius { sideways } else { downward }
    next = in_either(faced[i + 1], more)
    proof place.adds_to_row(faced[i + 1], more, next, place.y - radius + i, top, radius)
    faced[i] = next
  }

  proof place.adds_to_row(downward, downward, downward, place.y + radius, top, radius)
  faced[2 * radius] = downward
}

inline fn in_either(one: Words, other: Words) -> Words {
  claim every k in 0..8 { result[k] == one[k] | other[k] }

  var either = one
  for k in 0..8 { either[k] |= other[k] }
  either
}

inline fn add_edges<radius>(
  place: ProofOnly<Place>,
  top: ProofOnly<Int>,
  above: Row,
  row: Row,
  below: Row,
  edit edges: [Words; radius + 1],
) {
  proved require place.has_rows(above, row, below), place.tracks_edges(edges, top, radius)
  claim place.moved(1).tracks_edges(edges, top, radius)

  var next = [u64(0); 8]
  for k in 0..8 {
    surrounded = row.left[k] & row.right[k] & above.dots[k] & below.dots[k]
    next[k] = row.dots[k] & ~surrounded
  }

  prove every k in 0..8 {
    every i in 1..63 {
      is_on(next[k], i) == is_on_edge(place.picture, place.left(k) + i, place.y)
    }
  } by {
    above.has_neighbors(place.moved(-1), k, i)
    row.has_neighbors(place, k, i)
    below.has_neighbors(place.moved(1), k, i)
  }

  for i in 0..radius { edges[i] = edges[i + 1] }
  edges[radius] = next
}

inline fn load_row<step>(place: ProofOnly<Place>, bytes: [u8], at: Int, inside: Words) -> Row {
  proved require bytes == place.picture.bytes, at == place.start(), step == place.step
  proved require every k in 0..8 {
    is_inside_mask(inside[k], place.left(k), place.picture.width)
  }

  claim result.shows(place)

  loaded = load<64>(bytes, at)
  var spread = [u8(0); 64], row = Row { dots: [0; 8], left: [0; 8], right: [0; 8] }
  for k in 0..64 { spread[k] = loaded[step * (k / 8) + 7 - k % 8] }
  prove every k in 0..8 {
    shows_row(spread.load_le64(8 * k) & inside[k], place.picture, place.left(k), place.y)
  } by {
    prove every i in 0..64 {
      is_on(spread.load_le64(8 * k), i) == is_set(byte_at(bytes, at + step * k + i / 8), i)
    } by {
      reverses_bytes(spread, k, i)
    }

    loads_word(place.picture, place.y, place.offset + step * k, spread.load_le64(8 * k), inside[k])
  }

  for k in 0..8 { row.dots[k] = spread.load_le64(8 * k) & inside[k] }
  for k in 0..8 {
    (row.left[k], row.right[k]) = (row.dots[k] >> 1, row.dots[k] <<% 1)
  }

  row
}

// Returns the columns that a row's bare sides and corners face, in the direction of the next row.
inline fn faced_past<radius>(
  place: ProofOnly<Place>,
  down: ProofOnly<Int>,
  row: Row,
  next: Row,
) -> Words {
  proved require down == 1 or down == -1, row.shows(place), next.shows(place.moved(down))
  claim place.is_faced_by(result, down, radius)

  var faced = [u64(0); 8]
  for k in 0..8 {
    bare = row.dots[k] & ~next.dots[k]
    straight = bare & ~next.left[k] & ~next.right[k]
    (leftward, rightward) =
      (bare & ~next.left[k] & ~row.left[k], bare & ~next.right[k] & ~row.right[k])
    prove every i in 0..64 { place.has_bare(k, i, down, leftward, straight, rightward) } by {
      row.has_neighbors(place, k, i)
      next.has_neighbors(place.moved(down), k, i)
    }

    faced[k] = spread_out<radius>(leftward, straight, rightward)
    proof place.faces_out(k, down, leftward, straight, rightward, faced[k], radius)
  }

  faced
}

// Returns the positions in a row that its own bare sides face.
inline fn faced_along<radius>(place: ProofOnly<Place>, above: Row, row: Row, below: Row) -> Words {
  proved require place.has_rows(above, row, below)
  claim place.is_faced_by(result, 0, radius)

  var faced = [u64(0); 8]
  for k in 0..8 {
    leftward = row.dots[k] & ~(above.left[k] | row.left[k] | below.left[k])
    rightward = row.dots[k] & ~(above.right[k] | row.right[k] | below.right[k])
    prove every i in 0..64 { place.has_bare(k, i, 0, leftward, 0, rightward) } by {
      above.has_neighbors(place.moved(-1), k, i)
      row.has_neighbors(place, k, i)
      below.has_neighbors(place.moved(1), k, i)
    }

    faced[k] = spread_out<radius>(leftward, 0, rightward)
    proof place.faces_out(k, 0, leftward, 0, rightward, faced[k], radius)
  }

  faced
}

// Adds the positions from 1 to `radius` to the left of any of some dots, and to the right of
// others.
inline fn spread_out<radius>(leftward: u64, straight: u64, rightward: u64) -> u64 {
  claim has_spread(result, leftward, straight, rightward, radius)

  straight
    | smear<radius>(leftward <<% 1, (bits, count) => bits <<% count)
    | smear<radius>(rightward >> 1, (bits, count) => bits >> count)
}

// Makes each bit into `length` of them, from 2 to 16, by doubling.
inline fn smear<length>(bits: u64, shift: fn(u64, Int) -> u64) -> u64 {
  var wide = bits | shift(bits, 1)
  if length > 2 { wide |= shift(wide, (length - 2).clamp(0, 2)) }
  if length > 4 { wide |= shift(wide, (length - 4).clamp(0, 4)) }
  if length > 8 { wide |= shift(wide, (length - 8).clamp(0, 8)) }
  wide
}
