// Goes through a drawing a band at a time, on all cores, for what has to be known before any page.
import cores
import ./band { Band }
import ./cells { CellHeight }
import ./cuts { LineWidth }
import ./drawing { Drawing }

pub type BandHeight = Int where 1 <= it <= band.max_rows

pub fn count_cuts(
  picture: Drawing,
  cell_height: CellHeight,
  line_width: LineWidth,
  band_height: BandHeight = 128,
) -> cuts.Counts {
  tops = List.filled_by(picture.height.ceil_div(band_height), index => index * band_height)
  cores
    .fold(
      tops,
      :in_order,
      cuts.Tally.new(picture.width, line_width),
      top => {
        rows = Band.copy_of(picture, top, min(top + band_height, picture.height), 1)
        cuts.count(rows, cell_height, line_width)
      },
      (edit tally, take counts) => tally.add(counts),
    )
    .finish()
}
