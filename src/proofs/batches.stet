// Why a batch only needs its own band of the drawing, and no label is lost between the batches.
part of batches

spec fn are_dealt(jobs: [Job], row_count: Int, size: BatchSize) -> Bool {
  jobs.size == row_count.ceil_div(size) and every i, job in jobs {
    job.page_rows.start == i * size
      and job.page_rows.end == min(i * size + size, row_count)
      and job.settled.is_empty()
  }
}

proof fn rows_are_covered(jobs: [Job], row_count: Int, size: BatchSize) {
  require row_count >= 1, are_dealt(jobs, row_count, size)
  claim every job in jobs { job.page_rows.start < job.page_rows.end <= row_count }
  claim breaks.covers(jobs.map(job => job.page_rows), row_count)
}

spec fn times_dealt(jobs: [Job], outside: [Unplaced], label: Size) -> Int {
  jobs.sum(job => job.chosen.count_of(label)) + outside.count(entry => entry.label == label)
}

spec fn line_of(laid_out: Chart, wanted: Labels, label: Int) -> Int {
  if wanted.points.get(label) is some(point) { point.y / laid_out.settings.cell_height } else { -1 }
}

spec fn is_in_rows(laid_out: Chart, wanted: Labels, page_rows: Span, label: Int) -> Bool {
  opaque
  any row, down in laid_out.rows {
    page_rows.has(row) and down.has(line_of(laid_out, wanted, label))
  }
}

spec fn Job.has_its_points(self, laid_out: Chart, wanted: Labels) -> Bool {
  every label in @chosen { is_in_rows(laid_out, wanted, @page_rows, label) }
}

spec fn Job.is_counted_in(self, tried: Tried) -> Bool {
  every label: Size {
    mentions(tried.placed, tried.unplaced, label) == @chosen.count_of(label)
  }
}

spec fn Job.is_answered_by(self, tried: Tried, laid_out: Chart, wanted: Labels) -> Bool {
  @is_counted_in(tried) and laid_out.can_write(@page_rows, wanted, tried.placed)
}

spec fn has_lines_for(
  lines: Span,
  laid_out: Chart,
  page_rows: Span,
  wanted: Labels,
  label: Int,
) -> Bool {
  (line, reach) = (line_of(laid_out, wanted, label), laid_out.settings.reach)
  first = laid_out.rows.get(page_rows.start) else return false
  last = laid_out.rows.get(page_rows.end - 1) else return false
  lines.start <= max(line - reach - 1, first.start) and min(line + reach + 2, last.end) <= lines.end
}

proof fn Batch.has_same_text(
  self,
  laid_out: Chart,
  one: Bitmap,
  other: Bitmap,
  wanted: Labels,
  encoding: Encoding,
  end: Int,
) {
  spec first = laid_out.first_page(@page_rows.start)

  require @page_rows.start < @page_rows.end <= laid_out.rows.size,
    end <= laid_out.first_page(@page_rows.end)
  require shows_lines(one, other, laid_out, lines_of(laid_out, @page_rows))
  decreases end - first

  claim laid_out.pages_text(one, wanted, @placed, encoding, first, end)
    == laid_out.pages_text(other, wanted, @placed, encoding, first, end)

  if first < end {
    @has_same_text(laid_out, one, other, wanted, encoding, end - 1)
    laid_out.is_in_rows(@page_rows, end - 1)
    area = laid_out.area(end - 1)
    (sheet, other_sheet) = (
      laid_out.sheet(one, wanted, @placed, end - 1),
      laid_out.sheet(other, wanted, @placed, end - 1),
    )
    prove every line in 0..area.height {
      every column in 0..area.width { sheet[line][column] == other_sheet[line][column] }
    } by {
      is_drawn_alike(laid_out, one, other, lines_of(laid_out, @page_rows), end - 1, column, line)
    }
  }
}

proof fn Job.has_chosen(self, tried: Tried) {
  require @is_counted_in(tried)
  claim every entry in tried.placed { @chosen.has(entry.label) }

  claim every entry in tried.unplaced { @chosen.has(entry.label) }
}

proof fn Job.stays_in_its_rows(
  self,
  tried: Tried,
  laid_out: Chart,
  picture: Bitmap,
  wanted: Labels,
) {
  require @has_its_points(laid_out, wanted), @page_rows.start < @page_rows.end <= laid_out.rows.size
  require @is_counted_in(tried),
    laid_out.is_well_placed(picture, wanted, tried.placed),
    chart.is_in_page_order(tried.placed)
  claim laid_out.can_write(@page_rows, wanted, tried.placed)

  @has_chosen(tried)
  prove every entry in tried.placed {
    laid_out.first_page(@page_rows.start) <= entry.page < laid_out.first_page(@page_rows.end)
  } by {
    laid_out.is_in_rows(@page_rows, entry.page)
  }
}

proof fn fits_alike(
  laid_out: Chart,
  one: Bitmap,
  other: Bitmap,
  wanted: Labels,
  page_rows: Span,
  lines: Span,
  entry: Placed,
) {
  require page_rows.start < page_rows.end <= laid_out.rows.size,
    shows_lines(one, other, laid_out, lines)
  require is_in_rows(laid_out, wanted, page_rows, entry.label),
    has_lines_for(lines, laid_out, page_rows, wanted, entry.label)
  claim laid_out.fits(one, wanted, entry) == laid_out.fits(other, wanted, entry)

  if laid_out.is_by_its_point(wanted, entry) {
    laid_out.is_in_rows(page_rows, entry.page)
    prove every line in entry.start.line - 1..entry.start.line + 2 {
      every column in entry.start.column - 1..entry.end(wanted) + 1 {
        laid_out.drawn(one, entry.page, column, line)
          == laid_out.drawn(other, entry.page, column, line)
      }
    } by {
      is_drawn_alike(laid_out, one, other, lines, entry.page, column, line)
    }

    Point { x, y, .. } = wanted.points[entry.label]
    (to_x, to_y) = laid_out.nearest_pixel(wanted, entry, x, y)
    height = laid_out.settings.cell_height
    (top, bottom) = (lines.start * height, lines.end * height)
    sides.routes_alike(laid_out.paper(one), laid_out.paper(other), top, bottom, x, y, to_x, to_y)
  }
}

proof fn Job.needs_only_its_lines(
  self,
  tried: Tried,
  laid_out: Chart,
  one: Bitmap,
  other: Bitmap,
  wanted: Labels,
  lines: Span,
) {
  require @has_its_points(laid_out, wanted), @page_rows.start < @page_rows.end <= laid_out.rows.size
  require shows_lines(one, other, laid_out, lines),
    every label in @chosen { has_lines_for(lines, laid_out, @page_rows, wanted, label) }
  require @is_counted_in(tried),
    laid_out.is_fair(one, wanted, @settled, tried.placed, tried.unplaced)
  claim laid_out.is_fair(other, wanted, @settled, tried.placed, tried.unplaced)

  prove every entry: Placed {
    if @chosen.has(entry.label) {
      laid_out.fits(one, wanted, entry) == laid_out.fits(other, wanted, entry)
    }
  } by {
    fits_alike(laid_out, one, other, wanted, @page_rows, lines, entry)
  }
}

spec fn are_jobs_for(jobs: [Job], batches: [Batch]) -> Bool {
  jobs.size == batches.size and every i, job in jobs {
    job.page_rows == batches[i].page_rows and job.settled == batches[i].placed
  }
}

pub spec fn can_take_more(batches: [Batch], laid_out: Chart, wanted: Labels) -> Bool {
  breaks.covers(batches.map(batch => batch.page_rows), laid_out.rows.size)
    and every batch in batches { laid_out.can_place_around(wanted, batch.placed) }
}

// Whether a second round's batches are for the same rows as the first's, and are ready to write.
pub spec fn are_alongside(
  first: [Batch],
  second: [Batch],
  laid_out: Chart,
  wanted: Labels,
) -> Bool {
  second.size == first.size and every i, batch in second {
    batch.page_rows == first[i].page_rows
      and laid_out.can_write(batch.page_rows, wanted, batch.placed)
  }
}

// Whether a second round's labels are well placed around the first's, and no other could be.
pub spec fn is_fair_round(
  first: [Batch],
  second: [Batch],
  unplaced: [Unplaced],
  refused: [Unplaced],
  laid_out: Chart,
  dots: Bitmap,
  wanted: Labels,
) -> Bool {
  second.size == first.size
    and (every i, batch in second {
      laid_out.is_well_placed(dots, wanted, batch.placed)
        and chart.keeps_clear(wanted, first[i].placed, batch.placed)
    })
    and every entry in unplaced {
      refused.has(entry) or any i, batch in second {
        laid_out.has_no_spot(dots, wanted, first[i].placed + batch.placed, entry.label)
      }
    }
}

pub spec fn is_merged(both: [Batch], first: [Batch], second: [Batch]) -> Bool {
  both.size == first.size and second.size == first.size and every i, batch in both {
    batch.page_rows == first[i].page_rows
      and chart.is_in_page_order(batch.placed)
      and is_permutation(batch.placed, first[i].placed + second[i].placed)
  }
}
