// Why the carries and the combs count the lines that a cut between two rows severs.
part of cuts

spec fn shows_contacts(word: u64, cut: Cut, left: Int) -> Bool {
  opaque
  every i in 0..64 { is_on(word, i) == cut.has_contact(left + i) }
}

spec fn shows_changes(word: u64, cut: Cut, left: Int) -> Bool {
  opaque
  every i in 0..64 { is_on(word, i) == cut.changes_side(left + i) }
}

spec fn are_combs(combs: [u64], line_width: LineWidth) -> Bool {
  opaque
  combs.size == min(line_width, 64) and every index, comb in combs {
    every bit in 0..64 { ((comb >> bit) & 1 == 1) == (bit % line_width == index) }
  }
}

// The teeth that the contacts cover, of each comb that has a tooth at the contact's end.
spec fn teeth(contact: u64, combs: [u64], count: Int) -> u64 {
  opaque
  if not 0 < count <= combs.size { return 0 }
  teeth(contact, combs, count - 1) | covered_teeth(contact, combs[count - 1])
}

proof fn loads_row(picture: Bitmap, y: Int, first: Int, bytes: [u8; 64], k: Int, mask: u64) {
  spec word = first + k
  spec at = picture.start + y * picture.stride() + 8 * first

  require first >= 0,
    0 <= k < 8,
    0 <= at <= picture.bytes.size - 64,
    every i in 0..64 { bytes[i] == picture.bytes[at + i] }
  require is_inside_mask(mask, 64 * word, picture.width)

  claim shows_row(bytes.load_be64(8 * k) & mask, picture, 64 * word, y)

  loaded = bytes.load_be64(8 * k)
  prove every i in 0..64 { is_on(loaded & mask, i) == picture.has_dot(64 * word + i, y) } by {
    prove is_on(loaded, i) == is_set(bytes[8 * k + i / 8], i)
    prove is_on(mask, i) == (64 * word + i < picture.width)
    prove is_on(loaded & mask, i) == (is_on(loaded, i) and is_on(mask, i))
    bitmap.finds_dot(picture, 64 * word + i, y, at + 8 * k + i / 8, i)
  }
}

proof fn shifts_row(picture: Bitmap, y: Int, left: Int, earlier: u64, word: u64) {
  require shows_row(earlier, picture, left - 64, y), shows_row(word, picture, left, y)
  claim shows_row((word >> 1) | (earlier <<% 63), picture, left - 1, y)
}

proof fn compares_rows(
  cut: Cut,
  left: Int,
  above: u64,
  below: u64,
  left_above: u64,
  left_below: u64,
) {
  spec changes = (above ^ below) & (above ^ left_above) & (below ^ left_below)

  require cut.axis is :y
  require shows_row(above, cut.picture, left, cut.position - 1),
    shows_row(left_above, cut.picture, left - 1, cut.position - 1)
  require shows_row(below, cut.picture, left, cut.position),
    shows_row(left_below, cut.picture, left - 1, cut.position)

  claim shows_contacts(above & below, cut, left), shows_changes(changes, cut, left)

  prove every i in 0..64 {
    is_on(above & below, i) == cut.has_contact(left + i)
      and is_on(changes, i) == cut.changes_side(left + i)
  } by {
    prove is_on(above, i) == cut.has_dot_before(left + i),
      is_on(left_above, i) == cut.has_dot_before(left + i - 1)
  }
}

spec fn carried(contact: u64, comb: u64) -> u64 { contact +% (contact & ~(contact <<% 1) & comb) }

proof fn carries_one_dot(contact: u64, comb: u64, i: Int) {
  require 0 <= i < 64
  claim if is_on(contact, i) {
    is_on(carried(contact, comb), i)
      == if is_on(contact, i + 1) {
        is_on(carried(contact, comb), i + 1)
      } else {
        not is_on(comb, i)
      }
  }
}

// `last` is where the contact that has `i` ends.
proof fn carries_to_teeth(contact: u64, comb: u64, i: Int, last: Int) {
  require 0 <= i <= last < 64,
    not is_on(contact, last + 1),
    every j in i..last + 1 { is_on(contact, j) }
  decreases last - i
  claim is_on(carried(contact, comb), i) != is_on(comb, last)
  claim is_on(covered_teeth(contact, comb), i) == (is_on(comb, i) and is_on(comb, last))

  prove is_on(contact, i)

  carries_one_dot(contact, comb, i)
  if i < last { carries_to_teeth(contact, comb, i + 1, last) }
}

proof fn finds_teeth(
  contact: u64,
  combs: [u64],
  count: Int,
  line_width: LineWidth,
  i: Int,
  last: Int,
) {
  spec own = (63 - i) % line_width

  require are_combs(combs, line_width), 0 <= count <= combs.size
  require 0 <= i <= last < 64,
    not is_on(contact, last + 1),
    every j in i + 1..last + 1 { is_on(contact, j) }
  decreases count

  claim is_on(teeth(contact, combs, count), i)
    == (is_on(contact, i) and own < count and own == (63 - last) % line_width)

  if count > 0 {
    comb = combs[count - 1]
    finds_teeth(contact, combs, count - 1, line_width, i, last)
    if is_on(contact, i) { carries_to_teeth(contact, comb, i, last) }
  }
}

proof fn counts_word(
  cut: Cut,
  left: Int,
  contact: u64,
  changes: u64,
  combs: [u64],
  line_width: LineWidth,
) {
  spec marks = changes | teeth(contact, combs, combs.size)

  require shows_contacts(contact, cut, left),
    shows_changes(changes, cut, left),
    are_combs(combs, line_width)

  claim marks.count_ones() == cut.lines_cut(left, left + 64, line_width)

  prove every i in 0..64 {
    is_on(marks, i) == cut.counts_from_end(left + i, left + 64, line_width)
  } by {
    rest = cut.first_contact(left + i + 1, left + 64)
    cut.finds_first_contact(left + i + 1, left + 64)
    unfold shows_contacts(contact, cut, left)
    finds_teeth(contact, combs, combs.size, line_width, i, i + rest)
  }

  counts_marks(cut, left, marks, 64, line_width)
}

spec fn low_bits(word: u64, count: Int) -> u64 {
  if count >= 64 { word } else if count <= 0 { 0 } else { word & ~(~u64(0) <<% count) }
}

proof fn counts_marks(cut: Cut, left: Int, marks: u64, count: Int, line_width: LineWidth) {
  require 0 <= count <= 64
  require every i in 0..64 {
    is_on(marks, i) == cut.counts_from_end(left + i, left + 64, line_width)
  }

  decreases count
  claim low_bits(marks, count).count_ones()
    == cut.lines_cut(left + 64 - count, left + 64, line_width)

  if count > 0 {
    counts_marks(cut, left, marks, count - 1, line_width)
    cut.counts_backward(left + 64 - count, left + 64, line_width)
    counts_one_more(marks, count)
  }
}

proof fn counts_one_more(word: u64, count: Int) {
  require 1 <= count <= 64
  claim low_bits(word, count).count_ones()
    == low_bits(word, count - 1).count_ones() + Int(is_on(word, 64 - count))
}

// The count for the first words, if each stood alone.
spec fn word_counts(cut: Cut, count: Int, line_width: LineWidth) -> Int {
  opaque
  if count <= 0 { return 0 }
  word_counts(cut, count - 1, line_width) + cut.lines_cut(64 * count - 64, 64 * count, line_width)
}

spec fn word_excess(cut: Cut, count: Int, line_width: LineWidth) -> Int {
  opaque
  word_counts(cut, count, line_width) - cut.lines_cut(0, 64 * count, line_width)
}

spec fn crosses(cut: Cut, along: Int) -> Bool {
  cut.has_contact(along - 1) and cut.has_contact(along)
}

proof fn adds_word(cut: Cut, count: Int, line_width: LineWidth) {
  spec added = excess(
    cut.last_contact(0, 64 * count),
    cut.first_contact(64 * count, 64 * count + 64),
    line_width,
  )

  require count >= 0

  claim word_excess(cut, count + 1, line_width) == word_excess(cut, count, line_width) + added
  claim if count == 0 or not crosses(cut, 64 * count) { added == 0 }

  cut.joins(0, 64 * count, 64 * count + 64, line_width)
}

proof fn skips_words(cut: Cut, count: Int, more: Int, line_width: LineWidth) {
  require 0 <= count <= more, every word in count..more { not crosses(cut, 64 * word) }
  decreases more
  claim word_excess(cut, more, line_width) == word_excess(cut, count, line_width)

  if count < more {
    skips_words(cut, count, more - 1, line_width)
    adds_word(cut, more - 1, line_width)
  }
}

proof fn measures_ends(cut: Cut, left: Int, contact: u64) {
  require shows_contacts(contact, cut, left)
  claim (~contact).trailing_zeros() == cut.last_contact(left, left + 64)
  claim (~contact).leading_zeros() == cut.first_contact(left, left + 64)

  (head, tail) = ((~contact).leading_zeros(), (~contact).trailing_zeros())
  prove not is_on(contact, head), not is_on(contact, 63 - tail)
  prove every i in 0..64 { head <= i < 64 - tail or is_on(contact, i) }
  cut.finds_first_contact(left, left + 64)
  cut.finds_last_contact(left, left + 64)
}

proof fn adds_eight_words(
  cut: Cut,
  word: Int,
  earlier: [Int; 8],
  totals: [Int; 8],
  line_width: LineWidth,
) {
  require word >= 0, earlier.sum() == word_counts(cut, word, line_width)
  require every k in 0..8 {
    totals[k] == earlier[k] + cut.lines_cut(64 * (word + k), 64 * (word + k) + 64, line_width)
  }

  claim totals.sum() == word_counts(cut, word + 8, line_width)

  unfold word_counts(cut, word + 8, line_width) 8
}

proof fn sees_crossing(cut: Cut, along: Int, contact: u64, next: u64) {
  require shows_contacts(contact, cut, along - 64), shows_contacts(next, cut, along)
  claim goes_on(contact, next) == crosses(cut, along)
}

// `word` is the first after `last_word` whose contact goes on into the next.
proof fn reaches_crossing(
  cut: Cut,
  last_word: Int,
  word: Int,
  contact: u64,
  next: u64,
  line_width: LineWidth,
) {
  spec tail = (~contact).trailing_zeros()
  spec length = cut.last_contact(0, 64 * word + 64)

  require -1 <= last_word < word,
    every index in last_word + 2..word + 1 { not crosses(cut, 64 * index) }
  require shows_contacts(contact, cut, 64 * word), shows_contacts(next, cut, 64 * word + 64)

  claim length
    == tail + if tail == 64 and last_word == word - 1 { cut.last_contact(0, 64 * word) } else { 0 }
  claim word_excess(cut, word + 2, line_width)
    == word_excess(cut, last_word + 2, line_width)
      + excess(length, (~next).leading_zeros(), line_width)

  measures_ends(cut, 64 * word, contact)
  measures_ends(cut, 64 * word + 64, next)
  skips_words(cut, last_word + 2, word + 1, line_width)
  adds_word(cut, word + 1, line_width)
}
