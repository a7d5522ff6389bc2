// Chooses the page breaks along one axis of a drawing. `lines_cut` has an item for each cell along
// it, which is the count for a break just before that cell.

// How many cells a page has across, or how many lines it has down.
pub type PageLength = Int where it >= 1
pub type Percent = Int where 1 <= it <= 100

pub data Rules { page_length: PageLength, min_fill: Percent }

// The cells from `start` up to `end` go on one column or row of pages.
pub data Span { start: Size, end: Size }

pub spec fn Span.has(self, cell: Int) -> Bool { @start <= cell < @end }

pub spec fn Span.length(self) -> Int { @end - @start }

// Whether the spans cover the drawing, each fits a page, and no break could be better placed.
pub spec fn is_best_split(spans: [Span], lines_cut: [Int], rules: Rules) -> Bool {
  covers(spans, lines_cut.size)
    and every span in spans { span.end - span.start <= rules.page_length }
    and every i in 0..spans.size - 1 { ends_at_best_break(lines_cut, rules, spans[i]) }
}

// Whether the spans run from 0 to `length`, with no gap and no overlap, and none is empty.
pub spec fn covers(spans: [Span], length: Int) -> Bool {
  spans.size > 0
    and spans[0].start == 0
    and spans[spans.size - 1].end == length
    and every span in spans { span.start < span.end <= length }
    and every i in 1..spans.size { spans[i].start == spans[i - 1].end }
}

pub spec fn span_with(spans: [Span], cell: Int) -> Int {
  opaque

  claim if spans.last() is some(last) and covers(spans, last.end) and 0 <= cell < last.end {
    0 <= result < spans.size and spans[result].has(cell)
  }

  spans.find_where(span => cell < span.end) else 0
}

pub proof fn are_in_order(spans: [Span], length: Int, earlier: Int, later: Int) {
  require covers(spans, length)
  claim if 0 <= earlier < later < spans.size { spans[earlier].end <= spans[later].start }
}

// Whether a break may come after this many cells of a page.
spec fn is_allowed(rules: Rules, length: Int) -> Bool {
  length <= rules.page_length and 100 * length >= rules.min_fill * rules.page_length
}

spec fn ends_at_best_break(lines_cut: [Int], rules: Rules, span: Span) -> Bool {
  span.start + rules.page_length < lines_cut.size
    and is_allowed(rules, span.end - span.start)
    and every other: Size {
      if is_allowed(rules, other - span.start) {
        // Of equally good positions it's the last.
        lines_cut[span.end] < lines_cut[other]
          or (lines_cut[span.end] == lines_cut[other] and other <= span.end)
      }
    }
}

// Returns the spans in order. There's a break between each and the next.
pub fn split(lines_cut: [Int], rules: Rules) -> List<Span> {
  require lines_cut.size >= 1
  claim is_best_split(result, lines_cut, rules)

  length = lines_cut.size
  var spans = List<Span>(), start: Size = 0
  while length - start > rules.page_length {
    end = best_break(lines_cut, start + rules.shortest_span(), start + rules.page_length)
    spans.push(Span { start, end })
    start = end
  }

  spans.push(Span { start, end: length })
  spans
}

// Of equally good positions this takes the last, which makes the fullest page.
fn best_break(lines_cut: [Int], first: Size, last: Size) -> Size {
  require first <= last < lines_cut.size
  claim first <= result <= last
  claim every other in first..last + 1 { lines_cut[result] <= lines_cut[other] }
  claim every other in result + 1..last + 1 { lines_cut[result] < lines_cut[other] }

  var best = last, fewest = lines_cut[last]
  for position in reverse first..last {
    // No position that has been tried cuts fewer lines.
    invariant every other in position..last + 1 { fewest <= lines_cut[other] }

    lines = lines_cut[position]
    if lines < fewest { (best, fewest) = (position, lines) }
  }

  best
}

// Returns the index of the span that has this cell.
pub fn find_span(spans: [Span], cell: Size) -> Size {
  claim if spans.last() is some(last) and covers(spans, last.end) {
    if cell < last.end {
      result < spans.size and spans[result].has(cell)
    } else {
      result == spans.size
    }
  }

  spans.partition_point(span => span.end <= cell)
}

fn Rules.shortest_span(self) -> Size { (@page_length * @min_fill).ceil_div(100) }
