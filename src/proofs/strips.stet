// Why the vector code marks every suspect in a strip, and each mark ends up in a run.
part of suspects

// The x of the highest bit of word k.
spec fn word_left(offset: Int, step: Int, k: Int) -> Int { 8 * (offset + step * k) }

// The first x that a strip answers for. The bits to the left of it only give the others context.
spec fn strip_left(offset: Int, step: Int) -> Int { 8 * offset + 32 - 4 * step }

// One row of a strip.
spec data Place { picture: Bitmap, offset: Int, step: Int, y: Int }

spec fn Place.moved(self, down: Int) -> Place { Place { ..self, y: @y + down } }

spec fn Place.left(self, k: Int) -> Int { word_left(@offset, @step, k) }

spec fn Place.start(self) -> Int { @picture.start + @y * @picture.stride() + @offset }

spec fn Place.has_rows(self, above: Row, row: Row, below: Row) -> Bool {
  above.shows(@moved(-1)) and row.shows(self) and below.shows(@moved(1))
}

spec fn Row.shows(self, place: Place) -> Bool {
  opaque
  every k in 0..8 {
    shows_row(@dots[k], place.picture, place.left(k), place.y)
      and @left[k] == @dots[k] >> 1
      and @right[k] == @dots[k] <<% 1
  }
}

proof fn Row.has_neighbors(self, place: Place, k: Int, i: Int) {
  spec x = place.left(k) + i

  require @shows(place), 0 <= k < 8, 0 <= i < 64

  claim is_on(@dots[k], i) == place.picture.has_dot(x, place.y)
  claim is_on(@left[k], i) == (i > 0 and place.picture.has_dot(x - 1, place.y))
  claim is_on(@right[k], i) == (i < 63 and place.picture.has_dot(x + 1, place.y))

  prove is_on(@left[k], i) == is_on(@dots[k], i - 1), is_on(@right[k], i) == is_on(@dots[k], i + 1)
}

proof fn loads_word(picture: Bitmap, y: Int, offset: Int, word: u64, mask: u64) {
  spec at = picture.start + y * picture.stride() + offset

  require is_inside_mask(mask, 8 * offset, picture.width)
  require every i in 0..64 {
    is_on(word, i) == is_set(byte_at(picture.bytes, at + i / 8), i)
  }

  claim shows_row(word & mask, picture, 8 * offset, y)

  prove every i in 0..64 { is_on(word & mask, i) == picture.has_dot(8 * offset + i, y) }
}

proof fn reverses_bytes(bytes: [u8; 64], k: Int, i: Int) {
  require 0 <= k < 8, 0 <= i < 64
  claim is_on(bytes.load_le64(8 * k), i) == is_set(bytes[8 * k + 7 - i / 8], i)
}

// Whether a word has each position that the bare sides and corners of row `from_y` face, in a row
// that's above that one, level with it or below it, as `down` says.
spec fn has_faced(
  word: u64,
  picture: Bitmap,
  left: Int,
  from_y: Int,
  down: Int,
  radius: Int,
) -> Bool {
  opaque
  every i in radius..64 - radius {
    every from in i - radius..i + radius + 1 {
      if is_bare(picture, left + from, from_y, (i - from).sign(), down) { is_on(word, i) }
    }
  }
}

// The same for row y, and all the rows that matter to it before `end`.
spec fn has_all_faced(
  word: u64,
  picture: Bitmap,
  left: Int,
  y: Int,
  end: Int,
  radius: Int,
) -> Bool {
  opaque
  every from_y in y - radius..end {
    has_faced(word, picture, left, from_y, (y - from_y).sign(), radius)
  }
}

proof fn adds_faced(
  word: u64,
  more: u64,
  picture: Bitmap,
  left: Int,
  y: Int,
  end: Int,
  radius: Int,
) {
  require end <= y - radius or has_all_faced(word, picture, left, y, end, radius),
    has_faced(more, picture, left, end, (y - end).sign(), radius)
  claim has_all_faced(word | more, picture, left, y, end + 1, radius)
}

spec fn shows_edges(word: u64, picture: Bitmap, left: Int, y: Int) -> Bool {
  opaque
  every i in 1..63 { is_on(word, i) == is_on_edge(picture, left + i, y) }
}

spec fn Place.is_faced_by(self, words: Words, down: Int, radius: Int) -> Bool {
  every k in 0..8 { has_faced(words[k], @picture, @left(k), @y, down, radius) }
}

spec fn Place.has_bare(
  self,
  k: Int,
  i: Int,
  down: Int,
  leftward: u64,
  straight: u64,
  rightward: u64,
) -> Bool {
  opaque
  (is_on(leftward, i) or not is_bare(@picture, @left(k) + i, @y, -1, down))
    and (is_on(straight, i) or not is_bare(@picture, @left(k) + i, @y, 0, down))
    and (is_on(rightward, i) or not is_bare(@picture, @left(k) + i, @y, 1, down))
}

spec fn has_spread(word: u64, leftward: u64, straight: u64, rightward: u64, radius: Int) -> Bool {
  opaque
  straight & ~word == 0 and every shift in 1..11 {
    shift > radius or ((leftward <<% shift) | (rightward >> shift)) & ~word == 0
  }
}

proof fn Place.faces_out(
  self,
  k: Int,
  down: Int,
  leftward: u64,
  straight: u64,
  rightward: u64,
  word: u64,
  radius: Int,
) {
  require 0 <= radius <= 10, has_spread(word, leftward, straight, rightward, radius)
  require every i in 0..64 { @has_bare(k, i, down, leftward, straight, rightward) }
  claim has_faced(word, @picture, @left(k), @y, down, radius)

  prove every i in radius..64 - radius {
    every from in i - radius..i + radius + 1 {
      if is_bare(@picture, @left(k) + from, @y, (i - from).sign(), down) { is_on(word, i) }
    }
  } by {
    prove @has_bare(k, from, down, leftward, straight, rightward)
    if from != i { shifts_into(word, leftward, rightward, i, (i - from).abs()) }
  }
}

proof fn shifts_into(word: u64, leftward: u64, rightward: u64, i: Int, shift: Int) {
  require 0 <= i < 64, 1 <= shift <= 10, ((leftward <<% shift) | (rightward >> shift)) & ~word == 0
  claim if is_on(leftward, i + shift) or is_on(rightward, i - shift) { is_on(word, i) }
}

// These three are about the rows from `top` on, just before this one is taken in.
spec fn Place.tracks_row(self, words: Words, y: Int, top: Int, radius: Int) -> Bool {
  opaque
  y < top
    or y - radius >= @y
    or every k in 0..8 { has_all_faced(words[k], @picture, @left(k), y, @y, radius) }
}

spec fn Place.tracks_faced(self, faced: [Words], top: Int, radius: Int) -> Bool {
  every i, words in faced { @tracks_row(words, @y - 1 - radius + i, top, radius) }
}

spec fn Place.tracks_edges(self, edges: [Words], top: Int, radius: Int) -> Bool {
  every i, words in edges {
    y = @y - 1 - radius + i
    y < top or every k in 0..8 { shows_edges(words[k], @picture, @left(k), y) }
  }
}

proof fn Place.adds_to_row(
  self,
  words: Words,
  more: Words,
  both: Words,
  y: Int,
  top: Int,
  radius: Int,
) {
  require @tracks_row(words, y, top, radius), @is_faced_by(more, (y - @y).sign(), radius)
  require every k in 0..8 { both[k] == words[k] | more[k] }
  claim @moved(1).tracks_row(both, y, top, radius)

  prove every k in 0..8 {
    y < top or has_all_faced(both[k], @picture, @left(k), y, @y + 1, radius)
  } by {
    adds_faced(words[k], more[k], @picture, @left(k), y, @y, radius)
  }
}

spec fn are_dots(word: u64, picture: Bitmap, left: Int, y: Int) -> Bool {
  opaque
  every i in 0..64 {
    if is_on(word, i) { picture.has_dot(left + i, y) }
  }
}

spec fn has_suspects(
  word: u64,
  picture: Bitmap,
  left: Int,
  y: Int,
  step: Int,
  radius: Int,
) -> Bool {
  opaque

  claim if result { are_dots(word, picture, left, y) }

  are_dots(word, picture, left, y) and every i in 32 - 4 * step..32 + 4 * step {
    if is_suspect(picture, left + i, y, radius) { is_on(word, i) }
  }
}

proof fn marks_suspects(
  faced: u64,
  edges: u64,
  own_bits: u64,
  picture: Bitmap,
  left: Int,
  y: Int,
  step: Int,
  radius: Int,
) {
  require 1 <= radius <= 32 - 4 * step,
    every i in 0..64 { is_on(own_bits, i) == (32 - 4 * step <= i < 32 + 4 * step) }
  require has_all_faced(faced, picture, left, y, y + radius + 1, radius),
    shows_edges(edges, picture, left, y)
  claim has_suspects(faced & edges & own_bits, picture, left, y, step, radius)

  prove every i in 0..64 {
    if is_on(faced & edges & own_bits, i) { picture.has_dot(left + i, y) }
  }

  prove every i in radius..64 - radius {
    every from_y in y - radius..y + radius + 1 {
      every from_x in left + i - radius..left + i + radius + 1 {
        if faces(picture, from_x, from_y, left + i, y) { is_on(faced, i) }
      }
    }
  }
}

spec fn is_listed(used: [u32], start: Int, end: Int, index: Int) -> Bool {
  any position, other in used { start <= position < end and other == index }
}

// Whether each of the dots that `marked` has is in one of the runs, or is still in `word`.
spec fn keeps_marks(word: u64, marked: u64, runs: [Run], left: Int, y: Int) -> Bool {
  opaque
  every i in 0..64 {
    if is_on(marked, i) { is_on(word, i) or is_in_runs(runs, left + i, y) }
  }
}

spec fn Marks.keeps(self, marked: [u64], runs: [Run], offset: Int, step: Int, top: Int) -> Bool {
  marked.size <= @words.size and every index, word in marked {
    keeps_marks(@words[index], word, runs, word_left(offset, step, index % 8), top + index / 8)
  }
}

proof fn takes_run(word: u64, marked: u64, runs: [Run], left: Int, run: Run, length: Int) {
  spec skipped = word.trailing_zeros()

  require keeps_marks(word, marked, runs, left, run.y), 0 <= length <= 8, skipped < 64
  require run.right == left + 63 - skipped, run.left == run.right - length + 1

  claim keeps_marks(word & ((~u64(0) <<% skipped) <<% length), marked, runs + [run], left, run.y)
}

spec fn Marks.has_only_dots(
  self,
  picture: Bitmap,
  size: Int,
  offset: Int,
  step: Int,
  top: Int,
) -> Bool {
  every index in 0..8 * max_rows {
    @words[index] == 0
      or (index < size
        and are_dots(@words[index], picture, word_left(offset, step, index % 8), top + index / 8))
  }
}

proof fn takes_only_dots(word: u64, picture: Bitmap, left: Int, run: Run, length: Int) {
  spec skipped = word.trailing_zeros()

  require skipped < 64,
    are_dots(word, picture, left, run.y),
    0 <= length <= min((~(word >> skipped)).trailing_zeros(), 8)
  require run.right == left + 63 - skipped, run.left == run.right - length + 1

  claim (~(word >> skipped)).trailing_zeros() >= 1, run.is_unbroken(picture)
  claim are_dots(word & ((~u64(0) <<% skipped) <<% length), picture, left, run.y)

  prove every x in run.left..run.right + 1 { picture.has_dot(x, run.y) } by {
    prove is_on(word, x - left)
  }
}

spec fn has_all_suspects(runs: [Run], rows: Band, left: Int, right: Int, radius: Int) -> Bool {
  every y in rows.top..rows.bottom {
    every x in left..right {
      if is_suspect(rows.dots(), x, y, radius) { is_in_runs(runs, x, y) }
    }
  }
}

spec fn marks_strip(
  words: [u64],
  rows: Band,
  offset: Int,
  step: Int,
  radius: Int,
  height: Int,
) -> Bool {
  8 * height <= words.size and every index in 0..8 * height {
    has_suspects(
      words[index],
      rows.dots(),
      word_left(offset, step, index % 8),
      rows.top + index / 8,
      step,
      radius,
    )
  }
}

proof fn Marks.finishes_strip(
  self,
  marked: [u64],
  runs: [Run],
  rows: Band,
  offset: Int,
  step: Int,
  radius: Int,
) {
  spec left = strip_left(offset, step)

  require 5 <= step <= 7,
    marked.size == 8 * (rows.bottom - rows.top),
    marks_strip(marked, rows, offset, step, radius, rows.bottom - rows.top)
  require @keeps(marked, runs, offset, step, rows.top),
    every index in 0..marked.size { @words[index] == 0 }

  claim has_all_suspects(runs, rows, left, left + 64 * step, radius)

  prove every y in rows.top..rows.bottom {
    every x in left..left + 64 * step {
      if is_suspect(rows.dots(), x, y, radius) { is_in_runs(runs, x, y) }
    }
  } by {
    k = (x - left) / (8 * step)
    (index, i) = (8 * (y - rows.top) + k, x - word_left(offset, step, k))
    prove index % 8 == k, index / 8 == y - rows.top
  }
}

spec fn radius_for(gap: Gap) -> Int {
  if gap <= 4 { gap } else if gap <= 7 { 7 } else { 10 }
}

spec fn step_for(gap: Gap) -> Int {
  if gap <= 4 { 7 } else if gap <= 7 { 6 } else { 5 }
}
