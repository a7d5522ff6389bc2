// Goes through a drawing a band at a time, on all cores, for what has to be known before any page.
import cores
import ./band { Band }
import ./cells { CellHeight }
import ./crowding { Gap }
import ./cuts { LineWidth }
import ./drawing { row_bytes }
import ./regions { Merger, Packed }
import ./source { Source }

pub type BandHeight = Int where 1 <= it <= band.max_rows

pub data Rules { cell_height: CellHeight, line_width: LineWidth, gap: Gap }

// The regions are in the reading order of their first dots.
pub data Survey { counts: cuts.Counts, crowded: List<Packed> }

// A band of about this size stays in a core's own cache.
const band_bytes = 384 * 1024
const min_band_height = 32

pub fn best_band_height(width: Size) -> BandHeight {
  (band_bytes / row_bytes(width)).clamp(min_band_height, band.max_rows)
}

pub fn run(picture: Source, rules: Rules, band_height: BandHeight) -> Survey {
  tops = List.filled_by(picture.height.ceil_div(band_height), index => index * band_height)
  (tally, merger) = cores.fold(
    tops,
    :in_order,
    (cuts.Tally.new(picture.width, rules.line_width), Merger.new(rules.gap)),
    top => {
      bottom = min(top + band_height, picture.height)
      picture.with_band(top, bottom, crowding.margin(rules.gap), rows => {
        (cuts.count(rows, rules.cell_height, rules.line_width), crowding.find(rows, rules.gap))
      })
    },
    (edit totals, take found) => {
      totals.0.add(found.0)
      totals.1.add(found.1)
    },
  )

  Survey { counts: tally.finish(), crowded: merger.finish() }
}
