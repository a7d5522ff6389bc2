// Chooses the page breaks along one axis of a drawing.
import ./cuts { Axis, LineWidth }
import ./drawing { Drawing }

// How many cells a page has across, or how many lines it has down.
pub type PageLength = Int where it >= 1
pub type Percent = Int where 1 <= it <= 100
pub type CellLength = Int where 2 <= it <= 4

pub data Rules {
  axis: Axis,
  cell_length: CellLength,  // in dots
  page_length: PageLength,
  min_fill: Percent,
  line_width: LineWidth,
}

// The cells from `start` up to `end` go on one column or row of pages.
pub data Span { start: Size, end: Size }

// Returns the spans in order. There's a break between each and the next.
pub fn split(picture: Drawing, rules: Rules) -> List<Span> {
  length = rules.cell_count(picture)
  var spans = List<Span>(), start: Size = 0
  while length - start > rules.page_length {
    end = best_break(picture, rules, start + rules.shortest_span(), start + rules.page_length)
    spans.push(Span { start, end })
    start = end
  }

  spans.push(Span { start, end: length })
  spans
}

// Of equally good positions this takes the last, which makes the fullest page.
fn best_break(picture: Drawing, rules: Rules, first: Size, last: Size) -> Size {
  var best = last, fewest = rules.lines_cut(picture, last)
  for position in reverse first..last {
    lines = rules.lines_cut(picture, position)
    if lines < fewest { (best, fewest) = (position, lines) }
  }

  best
}

// Counts for a break just before the cell at `position`.
pub fn Rules.lines_cut(self, picture: Drawing, position: Size) -> Int {
  cuts.lines_cut(picture, @axis, position * @cell_length, @line_width)
}

fn Rules.cell_count(self, picture: Drawing) -> Size {
  (if @axis is :x { picture.width } else { picture.height }).ceil_div(@cell_length)
}

fn Rules.shortest_span(self) -> Size { (@page_length * @min_fill).ceil_div(100) }
