// Why a flood never joins two dots that no path joins, and so misses no crowded dot.
part of flood

// Bit `column` of the window that starts at the byte `at`.
spec fn raw_bit(bytes: [u8], at: Int, column: Int) -> Bool {
  column >= 0 and is_set(byte_at(bytes, at + column / 8), column)
}

spec fn window_left(run: Run, gap: Gap) -> Int { 8 * (run.left - 2 * gap).floor_div(8) }

spec fn is_same_outside(bytes: RawRow, before: RawRow, at: Int, size: Int) -> Bool {
  every i in 0..8 * words { at <= i < at + size or bytes[i] == before[i] }
}

spec fn shows_run(runs: RawRow, at: Int, size: Int, run: Run, gap: Gap) -> Bool {
  every column in 0..8 * size {
    raw_bit(runs, at, column) == (run.left <= window_left(run, gap) + column <= run.right)
  }
}

spec fn shows_inside(inside: RawRow, at: Int, size: Int, left: Int, width: Int) -> Bool {
  every column in 0..8 * size { raw_bit(inside, at, column) == (0 <= left + column < width) }
}

spec fn is_copy(copied: RawRow, at: Int, size: Int, picture: Bitmap, left: Int, y: Int) -> Bool {
  opaque
  every column in 0..8 * size {
    if 0 <= left + column < picture.width {
      raw_bit(copied, at, column) == picture.has_dot(left + column, y)
    }
  }
}

proof fn copies_row(copied: RawRow, at: Int, size: Int, picture: Bitmap, left: Int, y: Int) {
  spec from = picture.start + y * picture.stride() + left.floor_div(8)

  require left.floor_mod(8) == 0,
    every i in 0..size { byte_at(copied, at + i) == byte_at(picture.bytes, from + i) }

  claim is_copy(copied, at, size, picture, left, y)
}

spec fn Windows.is_open(
  self,
  at: Int,
  size: Int,
  picture: Bitmap,
  run: Run,
  gap: Gap,
  radius: Int,
) -> Bool {
  opaque
  left = window_left(run, gap)
  shows_run(@runs, at, size, run, gap)
    and shows_inside(@inside, at, size, left, picture.width)
    and every row in 0..min(2 * radius + 1, max_side) {
      is_copy(@copied[row], at, size, picture, left, run.y - radius + row)
    }
}

spec fn Windows.differs_only_at(self, before: Windows, at: Int, size: Int) -> Bool {
  is_same_outside(@runs, before.runs, at, size)
    and is_same_outside(@inside, before.inside, at, size)
    and every row in 0..max_side { is_same_outside(@copied[row], before.copied[row], at, size) }
}

proof fn Windows.stays_open(
  self,
  before: Windows,
  changed: Int,
  at: Int,
  size: Int,
  picture: Bitmap,
  run: Run,
  gap: Gap,
  radius: Int,
) {
  require @differs_only_at(before, changed, size), 0 <= at <= changed - size, changed <= 8 * words
  require before.is_open(at, size, picture, run, gap, radius)
  claim @is_open(at, size, picture, run, gap, radius)

  prove every row in 0..max_side {
    every column in 0..8 * size {
      raw_bit(@copied[row], at, column) == raw_bit(before.copied[row], at, column)
    }
  }
}

// Whether each run is so far from its window's sides that its area leaves out the last column.
spec fn has_walls(runs: RawRow, size: Int, gap: Gap) -> Bool {
  opaque
  size == 8 or every slot in 0..2 * words {
    every column in 0..32 {
      if raw_bit(runs, 4 * slot, column) { 2 * gap <= column <= 30 - 2 * gap }
    }
  }
}

// One dot's window, as `width` bits from `start` of word k, with a set that has all that's joined
// to that dot. The highest bit of the word's first row is at `left` and `top` in the drawing.
spec data Probe {
  picture: Bitmap,
  joined: SpecSet<Dot>,
  center: Dot,
  gap: Int,
  k: Int,
  start: Int,
  width: Int,
  left: Int,
  top: Int,
  side: Int,
}

spec fn Probe.dot(self, i: Int, row: Int) -> Dot { Dot { x: @left + i, y: @top + row } }

// Whether a word's dots in the window are real ones, inside the square and off the walls.
spec fn Probe.admits(self, word: u64, row: Int) -> Bool {
  opaque
  has_all_joined(@joined, @picture, @center, 2 * @gap)
    and not is_on(word, @start - 1)
    and not is_on(word, @start + @width - 1)
    and every i in @start..@start + @width {
      if is_on(word, i) {
        @picture.has_dot(@left + i, @top + row)
          and @center.distance(@left + i, @top + row) <= 2 * @gap
      }
    }
}

// Whether a word's dots in the window are all in the set.
spec fn Probe.holds(self, word: u64, row: Int) -> Bool {
  opaque

  claim if word == 0 { result }

  not is_on(word, @start - 1) and every i in @start..@start + @width {
    if is_on(word, i) { @joined.has(@dot(i, row)) }
  }
}

spec fn Probe.is_sound(self, dots: [Words; max_side], joined: [Words; max_side]) -> Bool {
  0 <= @k < words
    and @side <= max_side
    and every row in 0..@side { @admits(dots[row][@k], row) and @holds(joined[row][@k], row) }
}

proof fn Probe.steps(self, dots: u64, row: Int, i: Int, from: Int, from_row: Int) {
  require @admits(dots, row), -1 <= from - i <= 1, -1 <= from_row - row <= 1
  claim if @start <= i < @start + @width and is_on(dots, i) and @joined.has(@dot(from, from_row)) {
    @joined.has(@dot(i, row))
  }

  claim not is_on(dots, @start - 1), not is_on(dots, @start + @width - 1)
}

proof fn Probe.follows_carry(self, dots: u64, found: u64, row: Int, i: Int) {
  spec leftward = dots & ~(dots +% found)

  require @admits(dots, row),
    @holds(found, row),
    found & ~dots == 0,
    @start <= i < @start + @width,
    is_on(leftward, i)
  decreases 64 - i

  claim @joined.has(@dot(i, row))

  @steps(dots, row, i, i + 1, row)
  if is_on(leftward, i + 1) { @follows_carry(dots, found, row, i + 1) }
}

proof fn Probe.touches(self, dots: u64, joined: u64, last: u64, row: Int, last_row: Int) {
  require @admits(dots, row), @holds(joined, row), @holds(last, last_row), -1 <= last_row - row <= 1
  claim @holds(touching(dots, joined | last), row)

  seeds = joined | last
  first = (seeds | (seeds <<% 1) | (seeds >> 1)) & dots
  leftward = dots & ~(dots +% first)
  second = first | ((first >> 1) & dots)
  third = second | ((second >> 2) & dots & (dots >> 1))
  prove every i in @start..@start + @width {
    if is_on(first, i) { @joined.has(@dot(i, row)) }
  } by {
    from = if is_on(seeds, i) { i } else if is_on(seeds, i + 1) { i + 1 } else { i - 1 }
    @steps(dots, row, i, from, row)
    @steps(dots, row, i, from, last_row)
  }

  prove @holds(first, row), first & ~dots == 0
  prove every i in @start..@start + @width {
    if is_on(second, i) { @joined.has(@dot(i, row)) }
  } by {
    prove is_on(first, i) or (is_on(dots, i) and is_on(first, i - 1))
    @steps(dots, row, i, i - 1, row)
  }

  prove every i in @start..@start + @width {
    if is_on(third | leftward, i) { @joined.has(@dot(i, row)) }
  } by {
    prove is_on(leftward, i)
      or is_on(second, i)
      or (is_on(dots, i) and is_on(dots, i - 1) and is_on(dots, i - 2) and is_on(second, i - 2))
    @steps(dots, row, i, i - 1, row)
    @steps(dots, row, i - 1, i - 2, row)
    if is_on(leftward, i) { @follows_carry(dots, first, row, i) }
  }
}

spec fn is_widened(wide: u64, word: u64, distance: Int) -> Bool {
  opaque
  every i in 0..64 {
    is_on(wide, i) == any from in i - distance..i + distance + 1 { is_on(word, from) }
  }
}

proof fn widens_by_one(wide: u64, word: u64, distance: Int) {
  require distance >= 0, is_widened(wide, word, distance)
  claim is_widened(wide | ((wide <<% 1) | (wide >> 1)), word, distance + 1)

  wider = wide | ((wide <<% 1) | (wide >> 1))
  prove every i in 0..64 {
    is_on(wider, i) == (is_on(wide, i) or is_on(wide, i - 1) or is_on(wide, i + 1))
  }
}

spec fn is_area(columns: u64, runs: u64, inside: u64, gap: Gap, area: Area) -> Bool {
  opaque
  every i in 0..64 {
    near_first = any from in i - 2 * gap..i + 2 * gap + 1 {
      is_on(runs, from) and not is_on(runs, from - 1)
    }

    near_last = any from in i - 2 * gap..i + 2 * gap + 1 {
      is_on(runs, from) and not is_on(runs, from + 1)
    }

    is_on(columns, i)
      == (is_on(inside, i)
        and if area is :common { near_first and near_last } else { near_first or near_last })
  }
}

proof fn makes_area(
  columns: u64,
  runs: u64,
  inside: u64,
  leftmost: u64,
  rightmost: u64,
  gap: Gap,
  area: Area,
) {
  require is_widened(leftmost, runs & ~(runs >> 1), 2 * gap),
    is_widened(rightmost, runs & ~(runs <<% 1), 2 * gap)
  require columns
    == inside & if area is :common { leftmost & rightmost } else { leftmost | rightmost }
  claim is_area(columns, runs, inside, gap, area)

  prove every i: Int {
    is_on(runs & ~(runs >> 1), i) == (is_on(runs, i) and not is_on(runs, i - 1))
  }

  prove every i: Int {
    is_on(runs & ~(runs <<% 1), i) == (is_on(runs, i) and not is_on(runs, i + 1))
  }

  prove every i in 0..64 {
    is_on(columns, i)
      == (is_on(inside, i)
        and if area is :common {
          is_on(leftmost, i) and is_on(rightmost, i)
        } else {
          is_on(leftmost, i) or is_on(rightmost, i)
        })
  }
}

spec fn word_of(bytes: RawRow, k: Int) -> u64 {
  opaque
  if 0 <= k < words { bytes.load_be64(8 * k) } else { 0 }
}

proof fn reads_word(bytes: RawRow, at: Int, size: Int) {
  require 0 <= at < 8 * words, at % 8 + size <= 8
  claim every i in 8 * (at % 8)..8 * (at % 8 + size) {
    is_on(word_of(bytes, at / 8), i) == raw_bit(bytes, at, i - 8 * (at % 8))
  } by {
    reads_bit(bytes, at / 8, i)
  }
}

proof fn reads_bit(bytes: RawRow, k: Int, i: Int) {
  require 0 <= k < words, 0 <= i < 64
  claim is_on(word_of(bytes, k), i) == is_set(bytes[8 * k + i / 8], i) by {
    unfold word_of(bytes, k)
  }
}

proof fn shifts_window(row: RawRow, at: Int, size: Int, count: Size) {
  require size == 4 or size == 8, 0 <= at <= 8 * words - size
  claim every i in 0..8 {
    count > 8 * size - 8
      or raw_bit(row, at, count + i)
        == if size == 4 {
          is_set(u8((row.load_be32(at) <<% count) >> 24), i)
        } else {
          is_set(u8((row.load_be64(at) <<% count) >> 56), i)
        }
  }

  word = if size == 4 { u64(row.load_be32(at)) <<% 32 } else { row.load_be64(at) }
  prove every i in 0..8 * size { raw_bit(row, at, i) == is_on(word, i) }
  if count <= 8 * size - 8 { shifts_to_byte(word, count) }
}

proof fn shifts_to_byte(word: u64, count: Size) {
  require count <= 56
  claim every i in 0..8 {
    is_set(u8((word <<% count) >> 56), i) == is_on(word, count + i)
  }
}

// What `Windows.spread` leaves, where `columns` are the area's.
spec fn Windows.is_spread(self, columns: Words, gap: Gap, radius: Int, area: Area) -> Bool {
  0 <= 2 * radius < max_side
    and (every k in 0..words {
      is_area(columns[k], word_of(@runs, k), word_of(@inside, k), gap, area)
    })
    and (every row in 0..2 * radius + 1 {
      every k in 0..words { @dots[row][k] == word_of(@copied[row], k) & columns[k] }
    })
    and every probe: Probe {
      if probe.side == 2 * radius + 1
          and 0 <= probe.k < words
          and probe.holds(word_of(@runs, probe.k), radius)
          and every row in 0..probe.side { probe.admits(@dots[row][probe.k], row) } {
        probe.is_sound(@dots, @joined)
      }
    }
}

spec fn Windows.has_marks(self, marks: RawRow, gap: Gap, radius: Int) -> Bool {
  opaque
  gap <= radius and radius + gap < max_side and every k in 0..words {
    every i in 0..64 {
      every row in radius - gap..radius + gap + 1 {
        every from in i - gap..i + gap + 1 {
          if is_on(word_of(@runs, k), i)
              and is_on(@dots[row][k], from)
              and not is_on(@joined[row][k], from) {
            is_on(word_of(marks, k), i)
          }
        }
      }
    }
  }
}

spec fn suits_window(size: Int, gap: Gap, radius: Int) -> Bool {
  gap <= radius <= 2 * gap and (size == 8 or (size == 4 and gap <= 4))
}

// The area has the columns that are in the square of each of the run's dots, and neither wall.
proof fn Windows.bounds_area(
  self,
  columns: u64,
  at: Int,
  size: Int,
  picture: Bitmap,
  run: Run,
  gap: Gap,
  radius: Int,
  area: Area,
) {
  spec start = 8 * (at % 8)
  spec left = window_left(run, gap) - start

  require suits_window(size, gap, radius), 0 <= at < 8 * words, at % size == 0
  require @is_open(at, size, picture, run, gap, radius),
    has_walls(@runs, size, gap),
    is_short(run, gap, area)
  require is_area(columns, word_of(@runs, at / 8), word_of(@inside, at / 8), gap, area)

  claim every i in start - 1..start + 8 * size {
    is_on(word_of(@runs, at / 8), i) == (run.left <= left + i <= run.right)
      and is_on(columns, i)
        == (0 <= left + i < picture.width and run.right - 2 * gap <= left + i <= run.left + 2 * gap)
  }

  runs = word_of(@runs, at / 8)
  prove at % 8 == 0 or (at % 8 == 4 and size == 4)
  reads_word(@runs, at, size)
  reads_word(@inside, at, size)
  if size == 4 { keeps_off_the_middle(@runs, at / 8, gap) }
  prove every i in start - 1 - 2 * gap..start + 8 * size + 2 * gap {
    is_on(runs, i) == (run.left <= left + i <= run.right)
  }

  prove is_on(runs, run.left - left), not is_on(runs, run.left - left - 1)
  prove is_on(runs, run.right - left), not is_on(runs, run.right - left + 1)
}

proof fn keeps_off_the_middle(runs: RawRow, k: Int, gap: Gap) {
  require 0 <= k < words, has_walls(runs, 4, gap)
  claim every i in 31 - 2 * gap..32 + 2 * gap { not is_on(word_of(runs, k), i) } by {
    prove not raw_bit(runs, 4 * (2 * k + i / 32), i % 32)
  }
}

spec fn Windows.is_flooded(
  self,
  columns: Words,
  marks: RawRow,
  at: Int,
  size: Int,
  picture: Bitmap,
  run: Run,
  gap: Gap,
  radius: Int,
  area: Area,
) -> Bool {
  suits_window(size, gap, radius)
    and 0 <= at < 8 * words
    and at % size == 0
    and @is_open(at, size, picture, run, gap, radius)
    and has_walls(@runs, size, gap)
    and @is_spread(columns, gap, radius, area)
    and @has_marks(marks, gap, radius)
    and is_short(run, gap, area)
    and run.is_unbroken(picture)
}

proof fn Windows.marks_dot(
  self,
  columns: Words,
  marks: RawRow,
  at: Int,
  size: Int,
  picture: Bitmap,
  run: Run,
  gap: Gap,
  radius: Int,
  area: Area,
  x: Int,
  joined: SpecSet<Dot>,
  other: Dot,
) {
  require @is_flooded(columns, marks, at, size, picture, run, gap, radius, area),
    run.left <= x <= run.right
  require is_near_unjoined(joined, other, picture, x, run.y, gap)
  claim raw_bit(marks, at, x - window_left(run, gap))

  (k, start) = (at / 8, 8 * (at % 8))
  (left, top) = (window_left(run, gap) - start, run.y - radius)
  probe = Probe {
    picture,
    joined,
    center: Dot { x, y: run.y },
    gap,
    k,
    start,
    width: 8 * size,
    left,
    top,
    side: 2 * radius + 1,
  }

  prove at % 8 == 0 or (at % 8 == 4 and size == 4)
  @bounds_area(columns[k], at, size, picture, run, gap, radius, area)
  prove every row in 0..probe.side {
    every i in start - 1..start + 8 * size {
      is_on(@dots[row][k], i)
        == (picture.has_dot(left + i, top + row)
          and run.right - 2 * gap <= left + i <= run.left + 2 * gap)
    }
  } by {
    prove is_copy(@copied[row], at, size, picture, left + start, top + row)
    prove is_on(@dots[row][k], i) == (is_on(word_of(@copied[row], k), i) and is_on(columns[k], i))
  }

  prove every along in run.left..run.right + 1 { joined.has(Dot { x: along, y: run.y }) } by {
    joins_run(joined, picture, run, gap, x, along)
  }

  prove probe.holds(word_of(@runs, k), radius)
  prove probe.holds(@joined[other.y - top][k], other.y - top),
    probe.dot(other.x - left, other.y - top) == other
  reads_word(marks, at, size)
}

proof fn joins_run(joined: SpecSet<Dot>, picture: Bitmap, run: Run, gap: Gap, x: Int, along: Int) {
  require has_all_joined(joined, picture, Dot { x, y: run.y }, 2 * gap), run.is_unbroken(picture)
  require run.left <= x <= run.right <= run.left + gap, run.left <= along <= run.right
  decreases (along - x).abs()
  claim joined.has(Dot { x: along, y: run.y })

  if along != x {
    nearer = along + (x - along).sign()
    joins_run(joined, picture, run, gap, x, nearer)
  }
}

proof fn Windows.marks_run(
  self,
  columns: Words,
  marks: RawRow,
  at: Int,
  size: Int,
  picture: Bitmap,
  run: Run,
  gap: Gap,
  radius: Int,
  area: Area,
  byte: u8,
) {
  require not run.is_unbroken(picture)
    or @is_flooded(columns, marks, at, size, picture, run, gap, radius, area)
  require every i in 0..8 {
    is_set(byte, i) == raw_bit(marks, at, run.left - window_left(run, gap) + i)
  }

  claim marks_crowded(byte, picture, run, gap)

  prove every x in run.left..run.right + 1 {
    every joined: SpecSet<Dot> {
      every other: Dot {
        if run.is_unbroken(picture) and is_near_unjoined(joined, other, picture, x, run.y, gap) {
          is_set(byte, x - run.left)
        }
      }
    }
  } by {
    @marks_dot(columns, marks, at, size, picture, run, gap, radius, area, x, joined, other)
  }
}
