import ./drawing { Drawing }
import ./plain { all_dots, anywhere, dots_near, reachable }
import ./regions { Region }
import ./sketches { scatter, sketch, strokes }
import ./source { Source }
import ./survey { BandHeight }

fn search(picture: Drawing, gap: Gap, band_height: BandHeight = 16) -> List<Region> {
  survey.run(
    Source.of(picture),
    survey.Rules { cell_height: 3, line_width: 4, gap },
    band_height,
  ).crowded.flat_map(part => part.regions())
}

test "two lines with one blank between them are too close, and with two they aren't" {
  expect search(sketch("#### .... ####"), 2)
    == [Region { left: 0, top: 0, right: 3, bottom: 2, first_x: 0 }]
  expect search(sketch("#### .... .... ####"), 2).is_empty()
  expect search(sketch("#### .... .... ####"), 3).size == 1
}

test "corners, crossings and filled areas aren't crowded" {
  shape = each(
    "#### #... #... #...",
    "..#.. ..#.. ##### ..#.. ..#..",
    "#...# .#.#. ..#.. .#.#. #...#",
    "#### #### ####",
  )
  expect search(sketch(shape), each(1, 2, 3, max_gap)).is_empty()
}

test "a mesh or a cross-hatching whose lines join nearby gets no warning" {
  mesh = "{"######### #.#.#.#.# ".repeat(4)}#########"
  hatching = "#...#...# .#.#.#.#. ..#...#.. .#.#.#.#. ".repeat(3)
  expect search(sketch(each(mesh, hatching)), each(2, 4, max_gap)).is_empty()
}

test "a mesh with long holes gets warnings where they don't" {
  cells = "{"#.".repeat(10)}# ".repeat(9)
  edge = "{"#".repeat(21)} "
  expect search(sketch("{edge}{cells}{edge}{cells}{edge}"), 2) == [
    Region { left: 0, top: 5, right: 20, bottom: 5, first_x: 0 },
    Region { left: 0, top: 15, right: 20, bottom: 15, first_x: 0 },
  ]
}

test "bars on one axis are still separate further up" {
  bars = sketch("#.# #.# #.# #.# #.# #.# #.# ###")
  expect search(bars, 2) == [Region { left: 0, top: 0, right: 2, bottom: 2, first_x: 0 }]
}

test "those bars are still too close when a wider gap is asked for" {
  found = search(sketch("#.# #.# #.# #.# #.# #.# #.# ###"), each(3, 4, max_gap))
  expect found == [Region { left: 0, top: 0, right: 2, bottom: 2, first_x: 0 }]
}

test "the largest gap is measured exactly" {
  expect search(sketch("#.........#"), max_gap).size == 1
  expect search(sketch("#..........#"), max_gap).is_empty()
}

type SmallGap = Int where 1 <= it <= 4

test "the search matches a plain version" (gap: SmallGap, is_wide: Bool, seed: u32) {
  picture = if is_wide { scatter(75, 4, seed) } else { scatter(13, 18, seed) }
  expect search(picture, gap) == plain.find_crowded(picture, gap)
}

type ShortBand = Int where 1 <= it <= 30

test "it matches on crossing lines, at any gap and in bands of any height" (
  gap: Gap,
  band_height: ShortBand,
  seed: u32,
) {
  picture = strokes(30, 26, seed)
  expect search(picture, gap, band_height) == plain.find_crowded(picture, gap)
}

test "it matches across the edges of words and vectors" {
  (picture, gap) = (scatter(each(440, 501), 3, u32(each(0..4))), each(2, 4, 5, 8))
  expect search(picture, gap) == plain.find_crowded(picture, gap)
}

test "close dots that are joined nowhere always get a warning between them" (gap: Gap, seed: u32) {
  picture = scatter(12, 12, seed)
  regions = search(picture, gap)
  for (x, y) in all_dots(picture) {
    line = reachable(picture, (x, y), 1, anywhere)
    for (other_x, other_y) in dots_near(picture, (x, y), gap).filter(dot => not line.has(dot)) {
      expect regions.any(
        region => region.left <= max(x, other_x)
          and region.right >= min(x, other_x)
          and region.top <= max(y, other_y)
          and region.bottom >= min(y, other_y)
      )
    }
  }
}

test "a wider gap warns of all that a narrower one does" (one: Gap, other: Gap, seed: u32) {
  picture = strokes(60, 40, seed)
  wider = search(picture, max(one, other))
  for Region { left, top, right, bottom, .. } in search(picture, min(one, other)) {
    expect wider.any(
      outer => outer.left <= left
        and outer.top <= top
        and right <= outer.right
        and bottom <= outer.bottom
    )
  }
}

test "a dot that's crowded at every gap is held just once" {
  picture = Source.of(sketch("#.#.# ..... #.#.#"))
  expect picture.with_band(0, 3, margin(max_gap), rows => close_runs(rows, max_gap)).size == 6
}

test "a region may run through many of the tallest bands, while later ones are finished" {
  var picture = Drawing.blank(20, 700)
  for y in 0..700 {
    for x in [3, 5, 14, 16] {
      if x < 10 or y % 9 == 1 { picture.raise(x, y) }
    }
  }

  expect search(picture, 2, band.max_rows) == plain.find_crowded(picture, 2)
}

test "every arrangement of nine dots gets just the plain version's warnings" {
  gap = each(2, 3)
  var picture = Drawing.blank(7 * 64, 7 * 8)
  for pattern in 0..512 {
    for bit in 0..9 {
      if (pattern >> bit) & 1 == 1 {
        picture.raise(7 * (pattern % 64) + bit % 3, 7 * (pattern / 64) + bit / 3)
      }
    }
  }

  expect search(picture, gap) == plain.find_crowded(picture, gap)
}

test "a line that winds to and fro is one line, however many sweeps it takes to follow" {
  (is_upright, side) = (each(false, true), 2 * max_gap + 1)
  var picture = Drawing.blank(side, side)
  for across in 0..side {
    for along in 0..side {
      is_turn = along == if across % 4 == 1 { 0 } else { side - 1 }
      if across % 2 == 1 and not is_turn { continue }
      if is_upright { picture.raise(across, along) } else { picture.raise(along, across) }
    }
  }

  at_widest =
    Source.of(picture).with_band(0, side, margin(max_gap), rows => crowded_runs(rows, max_gap))
  expect at_widest.is_empty()

  // A narrow gap doesn't reach its turns, and its strands are only a dot apart.
  found = search(picture, each(2, max_gap))
  expect found.map(area => (area.left, area.top, area.right, area.bottom))
    == [(0, 0, side - 1, side - 1)]
}
