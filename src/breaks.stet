// Chooses the page breaks along one axis of a drawing.
import ./cuts { Axis, LineWidth }
import ./drawing { Drawing }

// How many cells a page has across, or how many lines it has down.
pub type PageLength = Int where it >= 1
pub type Percent = Int where 1 <= it <= 100
pub type CellLength = Int where 2 <= it <= 4

pub data Rules {
  axis: Axis,
  cell_length: CellLength,  // in dots
  page_length: PageLength,
  min_fill: Percent,
  line_width: LineWidth,
}

// The cells from `start` up to `end` go on one column or row of pages.
pub data Span { start: Size, end: Size }

pub spec fn Span.has(self, cell: Int) -> Bool { @start <= cell < @end }

// Whether the spans cover the drawing, each fits a page, and no break could be better placed.
pub spec fn is_best_split(spans: [Span], picture: Drawing, rules: Rules) -> Bool {
  covers(spans, rules.cell_count(picture))
    and every span in spans { span.end - span.start <= rules.page_length }
    and every i in 0..spans.size - 1 { ends_at_best_break(picture, rules, spans[i]) }
}

// Whether the spans run from 0 to `length`, with no gap and no overlap.
spec fn covers(spans: [Span], length: Int) -> Bool {
  spans.size > 0
    and spans[0].start == 0
    and spans[spans.size - 1].end == length
    and every span in spans { span.start <= span.end <= length }
    and every i in 1..spans.size { spans[i].start == spans[i - 1].end }
}

// Whether a break may come after this many cells of a page.
spec fn is_allowed(rules: Rules, length: Int) -> Bool {
  length <= rules.page_length and 100 * length >= rules.min_fill * rules.page_length
}

spec fn ends_at_best_break(picture: Drawing, rules: Rules, span: Span) -> Bool {
  is_allowed(rules, span.end - span.start) and every other: Size {
    if is_allowed(rules, other - span.start) {
      rules.lines_cut(picture, span.end) <= rules.lines_cut(picture, other)
    }
  }
}

// Returns the spans in order. There's a break between each and the next.
pub fn split(picture: Drawing, rules: Rules) -> List<Span> {
  claim is_best_split(result, picture, rules)

  length = rules.cell_count(picture)
  var spans = List<Span>(), start: Size = 0
  while length - start > rules.page_length {
    end = best_break(picture, rules, start + rules.shortest_span(), start + rules.page_length)
    spans.push(Span { start, end })
    start = end
  }

  spans.push(Span { start, end: length })
  spans
}

// Of equally good positions this takes the last, which makes the fullest page.
fn best_break(picture: Drawing, rules: Rules, first: Size, last: Size) -> Size {
  require first <= last
  claim first <= result <= last
  claim every other in first..last + 1 {
    rules.lines_cut(picture, result) <= rules.lines_cut(picture, other)
  }

  var best = last, fewest = rules.lines_cut(picture, last)
  for position in reverse first..last {
    invariant first <= best <= last and fewest == rules.lines_cut(picture, best)

    // No position that has been tried cuts fewer lines.
    invariant every other in position..last + 1 { fewest <= rules.lines_cut(picture, other) }

    lines = rules.lines_cut(picture, position)
    if lines < fewest { (best, fewest) = (position, lines) }
  }

  best
}

// Returns the index of the span that has this cell.
pub fn find_span(spans: [Span], cell: Size) -> Size {
  claim if spans.last() is some(last) and covers(spans, last.end) and cell < last.end {
    result < spans.size and spans[result].has(cell)
  }

  spans.partition_point(span => span.end <= cell)
}

// Counts for a break just before the cell at `position`.
pub fn Rules.lines_cut(self, picture: Drawing, position: Size) -> Int {
  cuts.lines_cut(picture, @axis, position * @cell_length, @line_width)
}

fn Rules.cell_count(self, picture: Drawing) -> Size {
  (if @axis is :x { picture.width } else { picture.height }).ceil_div(@cell_length)
}

fn Rules.shortest_span(self) -> Size { (@page_length * @min_fill).ceil_div(100) }
