// What `emboss` claims of each run that succeeds, a rule at a time. rules.stet says what a reader
// then finds on the pages.
part of main

// What a run worked out, and a record of what it wrote. `in_full` and `left_over` are how the
// labels stood before any keys were added.
data Embossed {
  found: survey.Survey,
  laid_out: Chart,
  wanted: Labels,
  in_full: ProofOnly<List<batches.Batch>>,
  left_over: ProofOnly<List<chart.Unplaced>>,
  plan: Plan,
  reported: report.Reported,
  pages: batches.Printed,
}

spec fn Embossed.shown(self) -> Labels { @plan.shown(@wanted) }

// The pages reach the drawing's last column and row. They're for the paper, the cells and the reach
// that were asked for.
spec fn Embossed.is_laid_out_as_asked(self, picture: Source, options: Options) -> Bool {
  chart.Settings { page_width, page_height, cell_height, reach, .. } = @laid_out.settings
  @laid_out.reaches(picture.width, picture.height)
    and page_width == options.width
    and page_height == options.height
    and 2 * cell_height == options.dots
    and reach == options.reach
}

// Each break cuts the fewest of the drawing's lines, among the positions that are allowed for it.
spec fn Embossed.has_best_breaks(self, picture: Source, options: Options) -> Bool {
  counts = @found.counts
  across = breaks.Rules { page_length: options.width, min_fill: options.min_fill }
  down = breaks.Rules { page_length: options.height, min_fill: options.min_fill }
  every contents: List<u8> {
    if picture.holds(contents) {
      counts.are_of(picture.dots(contents), picture.height, options.dots / 2, options.line_width)
        and breaks.is_best_split(@laid_out.columns, counts.columns, across)
        and breaks.is_best_split(@laid_out.rows, counts.lines, down)
    }
  }
}

// The report warns of each dot that's crowded at this gap, or at a narrower one.
spec fn Embossed.warns_of_close_lines(self, picture: Source, options: Options) -> Bool {
  every contents: List<u8> {
    if picture.holds(contents) {
      survey.warns_of_all(@found.crowded, picture.dots(contents), picture.height, options.gap)
        and @reported.warnings == report.warnings(@found.crowded, @laid_out)
    }
  }
}

// If numbers are asked for, each page has its own if there's room, or else the report lists it.
spec fn Embossed.numbers_its_pages(self, picture: Source, options: Options) -> Bool {
  @laid_out.settings.with_numbers == options.numbers
    and @plan.key_pages_follow(@laid_out)
    and @reported.unnumbered == report.unnumbered_listing(@laid_out, @plan)
    and every contents: List<u8> {
      if picture.holds(contents) { @laid_out.is_well_numbered(picture.dots(contents)) }
    }
}

// The labels are those that were read, if a file of them was named. Each label or its key is whole
// on a page, or else the report lists it as unplaced, and none is in two places.
spec fn Embossed.loses_no_label(self, options: Options) -> Bool {
  (options.labels is none or any labels.read(_, _) returned in_file { in_file == @wanted })
    and @plan.is_complete(@laid_out, @wanted)
    and @reported.listing == report.listing(@plan.unplaced, @wanted)
}

// A placed label is by its point and off the others', on its side of the lines, and clear of all
// else. An unplaced one has no such spot. That's so of the labels in full, and again once the keys
// are among them.
spec fn Embossed.places_labels_fairly(self, picture: Source) -> Bool {
  Plan { batches: planned, unplaced, .. } = @plan
  every contents: List<u8> {
    if picture.holds(contents) {
      batches.is_fair_plan(@in_full, @left_over, @laid_out, picture, contents, @wanted)
        and batches.is_fair_plan(planned, unplaced, @laid_out, picture, contents, @shown())
    }
  }
}

// A label or key is never nearer to another label's point on its page than to its own. Those other
// points are just those of the labels that are inside the drawing.
spec fn Embossed.names_the_right_points(self, picture: Source, options: Options) -> Bool {
  @laid_out.points.are_of(@wanted, picture.width, picture.height, options.dots / 2)
    and every contents: List<u8> {
      if picture.holds(contents) {
        every batch in @plan.batches {
          every entry in batch.placed {
            @laid_out.names_its_point(picture.width, picture.height, @shown(), entry)
          }
        }
      }
    }
}

// The labels are first placed in full, and keys move or lose none of those.
spec fn Embossed.keeps_labels_in_full(self) -> Bool {
  (any batches.place_labels(_, _, _, _) returned first {
    first.0 == @in_full and first.1 == @left_over
  })
    and batches.accounts_for(@wanted, @in_full, @left_over)
    and @plan.only_adds_keys(@in_full, @wanted)
}

// There are keys only if they're asked for.
spec fn Embossed.has_keys_only_if_asked(self, options: Options) -> Bool {
  Plan { batches: planned, unplaced, keyed, shortened, .. } = @plan
  options.keys
    or (planned == @in_full and unplaced == @left_over and keyed.is_empty() and shortened is none)
}

// The key pages explain just the keys that are on the drawing, and the report lists those.
spec fn Embossed.explains_its_keys(self) -> Bool {
  @plan.explains_its_keys(@wanted)
    and @plan.key_pages_fit(@laid_out.settings)
    and @reported.keyed == report.keyed_listing(@plan.keyed, @wanted, @shown())
}

// No label or key on a six-dot page has dot 7 or 8.
spec fn Embossed.keeps_to_its_dots(self, options: Options) -> Bool {
  if options.dots == 6 { @wanted.has_six_dots() and @shown().has_six_dots() }
}

// What's written is the text of every page, with the drawing's cells, the labels and the number.
// The key pages come last.
spec fn Embossed.writes_every_page(self, picture: Source, options: Options) -> Bool {
  @pages.last() == key_pages.text(@plan.key_pages, @laid_out.settings, options.format)
    and every contents: List<u8> {
      if picture.holds(contents) {
        @pages.size == @plan.batches.size + 1 and every i, batch in @plan.batches {
          @pages[i] == batch.pages_text(@laid_out, picture.dots(contents), @shown(), options.format)
        }
      }
    }
}

// The search goes by the chart's points, and those stand for all the labels' own.
proof fn Embossed.has_every_point(self, picture: Source) {
  spec (width, height) = (picture.width, picture.height)

  require @laid_out.points.are_of(@wanted, width, height, @laid_out.settings.cell_height)
  require @shown().points == @wanted.points

  claim every contents: List<u8> {
    every entry: chart.Placed {
      if @laid_out.fits(picture.dots(contents), @shown(), entry) {
        @laid_out.names_its_point(width, height, @shown(), entry)
      }
    }
  } by {
    // It holds for any one drawing, so it does for whatever the file has.
    @laid_out.keeps_labels_by_their_own(picture.dots(contents), width, height, @wanted, @shown())
  }
}
