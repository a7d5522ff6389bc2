import ./drawing { Drawing }
import ./regions { Region }
import ./sketches { scatter, sketch, strokes }
import ./source { Source }
import ./survey { BandHeight }

fn search(picture: Drawing, gap: Gap, band_height: BandHeight = 16) -> List<Region> {
  survey.run(
    Source.of(picture),
    survey.Rules { cell_height: 3, line_width: 4, gap },
    band_height,
  ).crowded.flat_map(part => part.regions())
}

test "two lines with one blank between them are too close, and with two they aren't" {
  expect search(sketch("#### .... ####"), 2)
    == [Region { left: 0, top: 0, right: 3, bottom: 2, first_x: 0 }]
  expect search(sketch("#### .... .... ####"), 2).is_empty()
  expect search(sketch("#### .... .... ####"), 3).size == 1
}

test "corners, crossings and filled areas aren't crowded" {
  shape = each(
    "#### #... #... #...",
    "..#.. ..#.. ##### ..#.. ..#..",
    "#...# .#.#. ..#.. .#.#. #...#",
    "#### #### ####",
  )
  expect search(sketch(shape), each(1, 2, 3, max_gap)).is_empty()
}

test "bars on one axis are still separate further up" {
  bars = sketch("#.# #.# #.# #.# #.# #.# #.# ###")
  expect search(bars, 2) == [Region { left: 0, top: 0, right: 2, bottom: 2, first_x: 0 }]
}

test "the largest gap is measured exactly" {
  expect search(sketch("#.........#"), max_gap).size == 1
  expect search(sketch("#..........#"), max_gap).is_empty()
}

type Dot = (Int, Int)

fn distance(a: Dot, b: Dot) -> Int { max((a.0 - b.0).abs(), (a.1 - b.1).abs()) }

// Returns them in reading order.
fn dots_near(picture: Drawing, center: Dot, radius: Int) -> List<Dot> {
  var dots = List<Dot>()
  for y in center.1 - radius..=center.1 + radius {
    for x in center.0 - radius..=center.0 + radius {
      if picture.has_dot(x, y) { dots.push((x, y)) }
    }
  }

  dots
}

fn all_dots(picture: Drawing) -> List<Dot> {
  List
    .filled_by(picture.width * picture.height, at => (at % picture.width, at / picture.width))
    .filter(((x, y)) => picture.has_dot(x, y))
}

const anywhere = Int.max_value()

// Returns the dots that `start` leads to, without going further from it than `radius`.
fn reachable(picture: Drawing, start: Dot, hop: Int, radius: Int) -> Set<Dot> {
  var found = Set.of([start]), waiting: List<Dot> = [start]
  while waiting.pop() is some(dot) {
    for next in dots_near(picture, dot, hop) {
      if found.has(next) or distance(start, next) > radius { continue }
      found.add(next)
      waiting.push(next)
    }
  }

  found
}

fn plain_find(picture: Drawing, gap: Gap) -> List<Region> {
  var crowded = Drawing.blank(picture.width, picture.height)
  for (x, y) in all_dots(picture) {
    if [(x - 1, y), (x + 1, y), (x, y - 1), (x, y + 1)].all(dot => picture.has_dot(dot.0, dot.1)) {
      continue
    }

    joined = reachable(picture, (x, y), 1, 2 * gap)
    if dots_near(picture, (x, y), gap).any(dot => not joined.has(dot)) { crowded.raise(x, y) }
  }

  var regions = List<Region>(), seen = Set<Dot>()
  for first in all_dots(crowded) {
    if seen.has(first) { continue }
    group = reachable(crowded, first, gap, anywhere)
    seen.add_all(group)
    (xs, ys) = (group.map(dot => dot.0).sorted(), group.map(dot => dot.1).sorted())
    last = group.size - 1
    regions.push(Region {
      left: xs[0],
      top: ys[0],
      right: xs[last],
      bottom: ys[last],
      first_x: first.0,
    })
  }

  regions
}

type SmallGap = Int where 1 <= it <= 4

test "the search matches a plain version" (gap: SmallGap, is_wide: Bool, seed: u32) {
  picture = if is_wide { scatter(75, 4, seed) } else { scatter(13, 18, seed) }
  expect search(picture, gap) == plain_find(picture, gap)
}

type ShortBand = Int where 1 <= it <= 30

test "it matches on crossing lines, at any gap and in bands of any height" (
  gap: Gap,
  band_height: ShortBand,
  seed: u32,
) {
  picture = strokes(30, 26, seed)
  expect search(picture, gap, band_height) == plain_find(picture, gap)
}

test "it matches across the edges of words and vectors" {
  (picture, gap) = (scatter(each(440, 501), 3, u32(each(0..4))), each(2, 4, 5, 8))
  expect search(picture, gap) == plain_find(picture, gap)
}

test "close dots that are joined nowhere always get a warning between them" (gap: Gap, seed: u32) {
  picture = scatter(12, 12, seed)
  regions = search(picture, gap)
  for (x, y) in all_dots(picture) {
    line = reachable(picture, (x, y), 1, anywhere)
    for (other_x, other_y) in dots_near(picture, (x, y), gap).filter(dot => not line.has(dot)) {
      expect regions.any(
        region => region.left <= max(x, other_x)
          and region.right >= min(x, other_x)
          and region.top <= max(y, other_y)
          and region.bottom >= min(y, other_y)
      )
    }
  }
}

test "a region may run through many of the tallest bands, while later ones are finished" {
  var picture = Drawing.blank(20, 700)
  for y in 0..700 {
    for x in [3, 5, 14, 16] {
      if x < 10 or y % 9 == 1 { picture.raise(x, y) }
    }
  }

  expect search(picture, 2, band.max_rows) == plain_find(picture, 2)
}
