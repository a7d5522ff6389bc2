// Goes through a drawing a band at a time, on all cores, for what has to be known before any page.
import cores
import ./band { Band }
import ./cells { CellHeight, cell_width }
import ./crowding { Gap }
import ./cuts { LineWidth }
import ./drawing { row_bytes }
import ./regions { Merger, Packed }
import ./source { Source }

pub type BandHeight = Int where 1 <= it <= band.max_rows

pub data Rules { cell_height: CellHeight, line_width: LineWidth, gap: Gap }

// The regions are in the reading order of their first dots.
pub data Survey { counts: cuts.Counts, crowded: List<Packed> }

// A band of about this size stays in a core's own cache.
const band_bytes = 384 * 1024
const min_band_height = 32

pub fn best_band_height(width: Size) -> BandHeight {
  (band_bytes / row_bytes(width)).clamp(min_band_height, band.max_rows)
}

pub fn run(picture: Source, rules: Rules, band_height: BandHeight) -> Survey {
  claim if succeeds {
    result.counts.columns.size == picture.width.ceil_div(cell_width)
      and result.counts.lines.size == picture.height.ceil_div(rules.cell_height)
  }

  claim every contents: List<u8> {
    if succeeds and picture.holds(contents) {
      result.counts.are_of(
        picture.dots(contents),
        picture.height,
        rules.cell_height,
        rules.line_width,
      )
    }
  }

  tops = List.filled_by(picture.height.ceil_div(band_height), index => index * band_height)
  (tally, merger) = add_up_bands(picture, rules, tops, band_height)
  Survey { counts: tally.finish(), crowded: merger.finish() }
}

fn add_up_bands(
  picture: Source,
  rules: Rules,
  tops: [Int],
  band_height: BandHeight,
) -> (cuts.Tally, Merger) {
  claim if succeeds {
    result.0.width == picture.width
      and result.0.line_width == rules.line_width
      and result.0.bands.size == tops.size
  }

  claim if succeeds {
    every i in 0..result.0.bands.size {
      tops.get(i) == result.0.bands[i].top
        and result.0.bands[i].bottom == min(result.0.bands[i].top + band_height, picture.height)
        and result.0.bands[i].has_each_line(rules.cell_height)
    }
  }

  claim every contents: List<u8> {
    if succeeds and picture.holds(contents) {
      every i in 0..result.0.bands.size {
        result.0.bands[i].describes(picture.dots(contents), rules.cell_height, rules.line_width)
      }
    }
  }

  cores.fold(
    tops,
    :in_order,
    (cuts.Tally.new(picture.width, rules.line_width), Merger.new(rules.gap)),
    top => survey_band(picture, rules, top, min(top + band_height, picture.height)),
    (edit totals, take found) => {
      totals.0.add(found.0)
      totals.1.add(found.1)
    },
  )
}

fn survey_band(
  picture: Source,
  rules: Rules,
  top: Size,
  bottom: Size,
) -> (cuts.BandCounts, regions.BandRegions) {
  claim if succeeds {
    result.0.top == top and result.0.bottom == bottom and result.0.has_each_line(rules.cell_height)
  }

  claim every contents: List<u8> {
    if succeeds and picture.holds(contents) {
      result.0.describes(picture.dots(contents), rules.cell_height, rules.line_width)
    }
  }

  margin = crowding.margin(rules.gap)
  picture.with_band(top, bottom, margin, rows => {
    counts = cuts.count(rows, rules.cell_height, rules.line_width)
    prove every contents: List<u8> {
      if rows.dots().matches(picture.dots(contents), top - margin, bottom + margin) {
        counts.describes(picture.dots(contents), rules.cell_height, rules.line_width)
      }
    } by {
      counts.describes_alike(
        rows.dots(),
        picture.dots(contents),
        margin,
        rules.cell_height,
        rules.line_width,
      )
    }

    (counts, crowding.find(rows, rules.gap))
  })
}
