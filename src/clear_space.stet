// Finds which of a page's cells are taken, 64 at a time, and so where a label has room.
part of page

// How many of a line's cells a label may use, if it's to keep a cell away from the number.
pub inline fn Page.usable_width(self, line: Size) -> Int {
  if @number is some(start) and line + 1 >= start.line {
    min(@width, start.column - 1)
  } else {
    @width
  }
}

// Whether a label of `size` cells fits at `start`, with a free cell all around it. Without that
// margin, a finger would read the drawing's dots as part of the label.
pub spec fn Page.has_room(self, start: Spot, size: Size) -> Bool {
  start.column + size <= @usable_width(start.line)
    and start.line < @height
    and every column in start.column - 1..start.column + size + 1 {
      not @is_taken(column, start.line)
    }
}

// Whether there are dots in this cell, or in the one above or below it.
pub spec fn Page.is_taken(self, column: Int, line: Int) -> Bool {
  @cell(column, line - 1) != 0 or @cell(column, line) != 0 or @cell(column, line + 1) != 0
}

// Returns the first column from `start` up to `end` that `is_taken`.
pub inline fn Page.first_taken(self, line: Size, start: Int, end: Int) -> Int? {
  claim if result is some(column) {
    start <= column < end and @is_taken(column, line)
  } else {
    every column in start..end { not @is_taken(column, line) }
  }

  var from = max(start, 0)
  stop = min(end, @width)
  while from < stop {
    taken = @taken_bits(line, from, stop)
    if taken != 0 { return from + taken.trailing_zeros() }
    from += 64
  }

  none
}

pub inline fn Page.last_taken(self, line: Size, start: Int, end: Int) -> Int? {
  claim if result is some(column) {
    start <= column < end and @is_taken(column, line)
  } else {
    every column in start..end { not @is_taken(column, line) }
  }

  first = max(start, 0)
  var stop = min(end, @width)
  while first < stop {
    from = max(stop - 64, first)
    taken = @taken_bits(line, from, stop)
    proof highest_bit_is_set(taken)
    if taken != 0 { return from + taken.bit_width() - 1 }
    stop = from
  }

  none
}

// Has a bit for each of the first 64 columns from `start` up to `end`.
inline fn Page.taken_bits(self, line: Size, start: Size, end: Int) -> u64 {
  claim every k in 0..64 {
    has_bit(result, k) == (start + k < end and @is_taken(start + k, line))
  }

  var taken = u64(0)
  for near in max(line - 1, 0)..min(line + 2, @lines.size) {
    invariant every k in 0..64 {
      has_bit(taken, k)
        == (start + k < end and any other in line - 1..near { @cell(start + k, other) != 0 })
    }

    taken |= @line_bits(near, start, end)
  }

  taken
}

inline fn Page.line_bits(self, line: Size, start: Size, end: Int) -> u64 {
  claim every k in 0..64 {
    has_bit(result, k) == (start + k < end and @cell(start + k, line) != 0)
  }

  count = min(end, @stored_width(@lines[line])) - start
  if count <= 0 { return 0 }
  used_bits(load<64>(@lines[line], @left + start)) & lowest_bits(count)
}

proof fn highest_bit_is_set(mask: u64) {
  claim if mask != 0 { has_bit(mask, mask.bit_width() - 1) }
}
