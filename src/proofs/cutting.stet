// Why a cut can be counted in pieces, and from either end.
part of cutting

// The length of the contact that a stretch starts with.
pub spec fn Cut.first_contact(self, start: Int, end: Int) -> Int {
  opaque

  decreases end - start
  claim 0 <= result <= max(end - start, 0)

  if start < end and @has_contact(start) { @first_contact(start + 1, end) + 1 } else { 0 }
}

pub proof fn Cut.finds_first_contact(self, start: Int, end: Int) {
  spec stop = start + @first_contact(start, end)

  decreases end - start

  claim stop >= end or not @has_contact(stop), every along in start..stop { @has_contact(along) }

  if start < end { @finds_first_contact(start + 1, end) }
}

pub proof fn Cut.finds_last_contact(self, start: Int, end: Int) {
  spec first = end - @last_contact(start, end)

  decreases end - start

  claim first <= start or not @has_contact(first - 1),
    every along in first..end { @has_contact(along) }

  if start < end { @finds_last_contact(start, end - 1) }
}

// By how much the counts for two parts of a contact exceed the count for the whole.
pub spec fn excess(first: Int, second: Int, line_width: LineWidth) -> Int {
  opaque

  claim if first == 0 or second == 0 { result == 0 }

  (first_rest, second_rest) = (first % line_width, second % line_width)
  Int(first_rest > 0 and second_rest > 0 and first_rest + second_rest <= line_width)
}

pub proof fn adds_remainders(first: Int, second: Int, line_width: LineWidth) {
  spec sum = first % line_width + second % line_width

  require first >= 0, second >= 0

  claim (first + second) % line_width == if sum < line_width { sum } else { sum - line_width }
}

proof fn excess_grows(first: Int, second: Int, line_width: LineWidth) {
  require first >= 0, second >= 0
  claim excess(first, second + 1, line_width) - excess(first, second, line_width)
    == Int(second % line_width == 0) - Int((first + second) % line_width == 0)

  adds_remainders(first, second, line_width)
}

pub proof fn Cut.joins(self, start: Int, middle: Int, end: Int, line_width: LineWidth) {
  spec earlier = @last_contact(start, middle)
  spec later = @first_contact(middle, end)

  require start <= middle <= end
  decreases end - middle

  claim @last_contact(start, end)
    == @last_contact(middle, end)
      + if @last_contact(middle, end) == end - middle { earlier } else { 0 }
  claim @lines_cut(start, end, line_width)
    == @lines_cut(start, middle, line_width)
      + @lines_cut(middle, end, line_width)
      - excess(earlier, later, line_width)

  if middle < end {
    @joins(start, middle, end - 1, line_width)
    @extends_first_contact(middle, end)
    excess_grows(earlier, end - 1 - middle, line_width)
  }
}

proof fn Cut.extends_first_contact(self, start: Int, end: Int) {
  spec is_unbroken = @last_contact(start, end - 1) == end - 1 - start

  require start < end

  claim if is_unbroken { @first_contact(start, end - 1) == end - 1 - start }
  claim @first_contact(start, end)
    == @first_contact(start, end - 1) + Int(is_unbroken and @has_contact(end - 1))

  @finds_first_contact(start, end)
  @finds_last_contact(start, end - 1)
}

// A contact may as well count at its last dot, and at each width of a line before that.
pub spec fn Cut.counts_from_end(self, along: Int, end: Int, line_width: LineWidth) -> Bool {
  opaque
  if @has_contact(along) {
    @first_contact(along + 1, end) % line_width == 0
  } else {
    @changes_side(along)
  }
}

pub proof fn Cut.counts_backward(self, start: Int, end: Int, line_width: LineWidth) {
  require start < end
  claim @lines_cut(start, end, line_width)
    == @lines_cut(start + 1, end, line_width) + Int(@counts_from_end(start, end, line_width))

  @joins(start, start + 1, end, line_width)
}

pub proof fn Cut.ends_at_edge(self, end: Int, line_width: LineWidth) {
  require @axis is :y, 0 <= @picture.width <= end
  decreases end
  claim @lines_cut(0, end, line_width) == @lines_cut(0, @picture.width, line_width)

  if @picture.width < end { @ends_at_edge(end - 1, line_width) }
}
