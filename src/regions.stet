// Groups crowded dots that are within the gap of each other, in each band and then across them.
import ./crowding { Gap }

// Dots in one row, from `left` to `right`, of which each is within the gap of the next.
pub data Run { y: Int, left: Int, right: Int }

// The rectangle around a group of crowded dots, with its edges. `first_x` is a dot in its top row.
pub data Region { left: Int, top: Int, right: Int, bottom: Int, first_x: Int }

// Runs in reading order, each with the number of its region.
type Rim { runs: List<Run> = [], owners: List<Int> = [] }

// The regions of one band, and its runs that are within the gap of another band.
pub type BandRegions { bottom: Int, regions: List<Region> = [], rim: Rim = Rim {} }

// Joins up the bands' regions, from the top. A region's parent is itself, or else an earlier one
// that it's part of.
pub type Merger { gap: Gap, regions: List<Region> = [], parents: List<Int> = [], rim: Rim = Rim {} }

// The runs, which may overlap and be in any order, are those of the rows from `top` up to `bottom`.
pub fn group(take runs: List<Run>, top: Int, bottom: Int, gap: Gap) -> BandRegions {
  tidy(edit runs, top, gap)
  var parents = List.filled_by(runs.size, index => index)
  each_near_pair(runs, gap, (earlier, later) => unite(edit parents, earlier, later))

  // A parent comes before its children, so its entry has become a region's number by their turn.
  var found = BandRegions { bottom }
  for index, run in runs {
    region = Region {
      left: run.left,
      top: run.y,
      right: run.right,
      bottom: run.y,
      first_x: run.left,
    }

    if parents[index] == index {
      parents[index] = found.regions.size
      found.regions.push(region)
    } else {
      parents[index] = parents[parents[index]]
      found.regions[parents[index]].take_in(region)
    }

    if run.y < top + gap or run.y >= bottom - gap { found.rim.push(run, parents[index]) }
  }

  found
}

// Sorts the runs into reading order, and joins those of a row that are within the gap.
fn tidy(edit runs: List<Run>, top: Int, gap: Gap) {
  var width = 0
  for run in runs { width = max(width, run.left + 1) }
  runs.sort_by_int(run => (run.y - top) * width + run.left)
  var kept = 0
  for index in 0..runs.size {
    run = runs[index]
    if kept > 0 and runs[kept - 1].y == run.y and run.left - runs[kept - 1].right <= gap {
      runs[kept - 1].right = max(runs[kept - 1].right, run.right)
    } else {
      runs[kept] = run
      kept += 1
    }
  }

  runs.truncate(kept)
}

// Passes the indexes of each two tidy runs that are within the gap.
fn each_near_pair(runs: [Run], gap: Gap, visit: fn(Int, Int)) {
  for rise in 1..=gap {
    var first = 0
    for later, run in runs {
      y = run.y - rise
      while (runs[first].y < y) | ((runs[first].y == y) & (runs[first].right + gap < run.left)) {
        first += 1
      }

      var earlier = first
      while (runs[earlier].y == y) & (runs[earlier].left - gap <= run.right) {
        visit(earlier, later)
        earlier += 1
      }
    }
  }
}

fn unite(edit parents: [Int], one: Int, other: Int) {
  (one_root, other_root) = (find_root(edit parents, one), find_root(edit parents, other))
  parents[max(one_root, other_root)] = min(one_root, other_root)
}

// Also shortens the path, for the next search.
fn find_root(edit parents: [Int], start: Int) -> Int {
  var at = start
  while parents[at] != at {
    parents[at] = parents[parents[at]]
    at = parents[at]
  }

  at
}

pub fn Merger.new(gap: Gap) -> Merger { Merger { gap } }

pub fn Merger.add(edit self, next: BandRegions) {
  first_number = @regions.size
  @regions.extend(next.regions)
  for number in first_number..@regions.size { @parents.push(number) }

  var seam = replace(edit @rim, Rim {})
  for index, run in next.rim.runs { seam.push(run, first_number + next.rim.owners[index]) }
  each_near_pair(seam.runs, @gap, (earlier, later) => {
    unite(edit @parents, seam.owners[earlier], seam.owners[later])
  })

  for index, run in seam.runs {
    if run.y >= next.bottom - @gap { @rim.push(run, seam.owners[index]) }
  }
}

// Returns the regions in the reading order of their first dots.
pub fn Merger.finish(take self) -> List<Region> {
  var regions = take @regions, kept = 0
  for number, parent in reverse @parents { regions[parent].take_in(regions[number]) }
  for number, parent in @parents {
    regions[kept] = regions[number]
    kept += Int(parent == number)
  }

  regions.truncate(kept)
  regions
}

fn Rim.push(edit self, run: Run, owner: Int) {
  @runs.push(run)
  @owners.push(owner)
}

fn Region.take_in(edit self, later: Region) {
  @left = min(@left, later.left)
  @right = max(@right, later.right)
  @bottom = max(@bottom, later.bottom)
}
