// Goes through a drawing a band at a time, on all cores, for what has to be known before any page.
import cores
import ./band { Band }
import ./bitmap { Bitmap }
import ./cells { CellHeight, cell_width }
import ./closeness { is_too_close }
import ./crowding { Gap }
import ./cuts { LineWidth }
import ./drawing { row_bytes }
import ./regions { Merger, Packed }
import ./source { Source }

pub type BandHeight = Int where 1 <= it <= band.max_rows

pub data Rules { cell_height: CellHeight, line_width: LineWidth, gap: Gap }

// The regions are in the reading order of their first dots.
pub data Survey { counts: cuts.Counts, crowded: List<Packed> }

// A band of about this size stays in a core's own cache.
const band_bytes = 384 * 1024
const min_band_height = 32

pub fn best_band_height(width: Size) -> BandHeight {
  (band_bytes / row_bytes(width)).clamp(min_band_height, band.max_rows)
}

// Whether each dot that's crowded at this gap, or at a narrower one, is inside one of the regions.
pub spec fn warns_of_all(crowded: [Packed], picture: Bitmap, height: Int, gap: Gap) -> Bool {
  every y in 0..height {
    every x in 0..picture.width {
      if is_too_close(picture, x, y, gap) { regions.is_in_packed(crowded, x, y) }
    }
  }
}

// Asking for a wider gap never loses a warning.
pub proof fn keeps_narrower_warnings(
  crowded: [Packed],
  picture: Bitmap,
  height: Int,
  gap: Gap,
  narrower: Gap,
) {
  require warns_of_all(crowded, picture, height, gap), narrower <= gap
  claim warns_of_all(crowded, picture, height, narrower)
}

pub fn run(picture: Source, rules: Rules, band_height: BandHeight) -> Survey {
  claim if succeeds {
    result.counts.columns.size == picture.width.ceil_div(cell_width)
      and result.counts.lines.size == picture.height.ceil_div(rules.cell_height)
  }

  claim every contents: List<u8> {
    if succeeds and picture.holds(contents) {
      result.counts.are_of(
        picture.dots(contents),
        picture.height,
        rules.cell_height,
        rules.line_width,
      )
    }
  }

  claim every contents: List<u8> {
    if succeeds and picture.holds(contents) {
      warns_of_all(result.crowded, picture.dots(contents), picture.height, rules.gap)
    }
  }

  tops = List.filled_by(picture.height.ceil_div(band_height), index => index * band_height)
  (tally, merger) = add_up_bands(picture, rules, tops, band_height)
  spec bands = merger.bands
  crowded = merger.finish()
  prove every contents: List<u8> {
    if are_searched(bands, picture.dots(contents), picture.height, band_height, rules.gap) {
      warns_of_all(crowded, picture.dots(contents), picture.height, rules.gap)
    }
  } by {
    bands_have_every_row(bands, picture.dots(contents), picture.height, band_height, rules.gap)
  }

  Survey { counts: tally.finish(), crowded }
}

spec fn are_searched(
  bands: [regions.BandRegions],
  picture: Bitmap,
  height: Int,
  band_height: BandHeight,
  gap: Gap,
) -> Bool {
  bands.size == height.ceil_div(band_height) and every i, found in bands {
    crowding.misses_none(
      found,
      picture,
      i * band_height,
      min(i * band_height + band_height, height),
      gap,
    )
  }
}

proof fn bands_have_every_row(
  bands: [regions.BandRegions],
  picture: Bitmap,
  height: Int,
  band_height: BandHeight,
  gap: Gap,
) {
  require are_searched(bands, picture, height, band_height, gap)
  claim every y in 0..height {
    every x in 0..picture.width {
      if is_too_close(picture, x, y, gap) {
        any found in bands { regions.is_in_regions(found.regions, x, y) }
      }
    }
  } by {
    top = y / band_height * band_height
    prove crowding.misses_none(
      bands[y / band_height],
      picture,
      top,
      min(top + band_height, height),
      gap,
    )
  }
}

fn add_up_bands(
  picture: Source,
  rules: Rules,
  tops: [Int],
  band_height: BandHeight,
) -> (cuts.Tally, Merger) {
  claim if succeeds {
    result.0.width == picture.width
      and result.0.line_width == rules.line_width
      and result.0.bands.size == tops.size
  }

  claim if succeeds {
    every i in 0..result.0.bands.size {
      tops.get(i) == result.0.bands[i].top
        and result.0.bands[i].bottom == min(result.0.bands[i].top + band_height, picture.height)
        and result.0.bands[i].has_each_line(rules.cell_height)
    }
  }

  claim every contents: List<u8> {
    if succeeds and picture.holds(contents) {
      every i in 0..result.0.bands.size {
        result.0.bands[i].describes(picture.dots(contents), rules.cell_height, rules.line_width)
      }
    }
  }

  claim if succeeds { result.1.bands.size == tops.size }
  claim every contents: List<u8> {
    if succeeds and picture.holds(contents) {
      every i in 0..result.1.bands.size {
        crowding.misses_none(
          result.1.bands[i],
          picture.dots(contents),
          tops[i],
          min(tops[i] + band_height, picture.height),
          rules.gap,
        )
      }
    }
  }

  cores.fold(
    tops,
    :in_order,
    (cuts.Tally.new(picture.width, rules.line_width), Merger.new(rules.gap)),
    top => survey_band(picture, rules, top, min(top + band_height, picture.height)),
    (edit totals, take found) => {
      totals.0.add(found.0)
      totals.1.add(found.1)
    },
  )
}

fn survey_band(
  picture: Source,
  rules: Rules,
  top: Size,
  bottom: Size,
) -> (cuts.BandCounts, regions.BandRegions) {
  claim if succeeds {
    result.0.top == top and result.0.bottom == bottom and result.0.has_each_line(rules.cell_height)
  }

  claim every contents: List<u8> {
    if succeeds and picture.holds(contents) {
      result.0.describes(picture.dots(contents), rules.cell_height, rules.line_width)
        and crowding.misses_none(result.1, picture.dots(contents), top, bottom, rules.gap)
    }
  }

  margin = crowding.margin(rules.gap)
  picture.with_band(top, bottom, margin, rows => {
    counts = cuts.count(rows, rules.cell_height, rules.line_width)
    crowded = crowding.find(rows, rules.gap)
    prove every contents: List<u8> {
      if rows.dots().matches(picture.dots(contents), top - margin, bottom + margin) {
        counts.describes(picture.dots(contents), rules.cell_height, rules.line_width)
          and crowding.misses_none(crowded, picture.dots(contents), top, bottom, rules.gap)
      }
    } by {
      crowding.misses_none_alike(
        crowded,
        rows.dots(),
        picture.dots(contents),
        top,
        bottom,
        rules.gap,
      )
      counts.describes_alike(
        rows.dots(),
        picture.dots(contents),
        margin,
        rules.cell_height,
        rules.line_width,
      )
    }

    (counts, crowded)
  })
}
