// Groups crowded dots that are within the gap of each other, in each band and then across them.
import leb128
import masks
import ./band { load }
import ./bitmap { Bitmap }
import ./crowding { Gap }

pub const max_run_length = 8
pub type RunLength = Int where 1 <= it <= max_run_length

// Dots in one row, from `left` to `right`, of which each is within the gap of the next.
pub data Run { y: Int, left: Int, right: Int }

pub spec fn Run.is_unbroken(self, picture: Bitmap) -> Bool {
  every x in @left..@right + 1 { picture.has_dot(x, @y) }
}

pub spec fn is_in_runs(runs: [Run], x: Int, y: Int) -> Bool {
  any run in runs { run.y == y and run.left <= x <= run.right }
}

// The rectangle around a group of crowded dots, with its edges. `first_x` is a dot in its top row.
pub data Region { left: Int, top: Int, right: Int, bottom: Int, first_x: Int }

// Runs in the order of their rows, each with the number of its region.
type Rim { runs: List<Run> = [], owners: List<Int> = [] }

// The regions of one band, and its runs that are within the gap of another band.
pub type BandRegions { top: Int, bottom: Int, regions: List<Region> = [], rim: Rim = Rim {} }

// Joins up the bands' regions, from the top. `open` starts at the first one that may still grow. A
// region's parent is its own index there, or else that of an earlier one that it's part of.
pub type Merger {
  gap: Gap,
  finished: List<Packed> = [],
  open: List<Region> = [],
  parents: List<Int> = [],
  rim: Rim = Rim {},
}

// Some regions in a quarter of the memory, as numbers in LEB128.
pub type Packed { bytes: List<u8> }

const packed_regions = 512

// The runs, which may overlap and be in any order, are those of the rows from `top` up to `bottom`.
pub simd fn group(unsorted: [Run], top: Int, bottom: Int, gap: Gap) -> BandRegions {
  runs = sort_by_row(unsorted, top, bottom)
  var parents = List.filled_by(runs.size, index => index)
  link(runs, gap, (earlier, later) => unite(edit parents, earlier, later))

  // A parent comes before its children, so its entry has become a region's number by their turn.
  var found = BandRegions { top, bottom }
  for index, run in runs {
    region = Region {
      left: run.left,
      top: run.y,
      right: run.right,
      bottom: run.y,
      first_x: run.left,
    }

    if parents[index] == index {
      parents[index] = found.regions.size
      found.regions.push(region)
    } else {
      parents[index] = parents[parents[index]]
      found.regions[parents[index]].take_in(region)
    }

    if run.y < top + gap or run.y >= bottom - gap { found.rim.push(run, parents[index]) }
  }

  found
}

// A counting sort, which leaves the runs of a row in any order.
fn sort_by_row(runs: [Run], top: Int, bottom: Int) -> List<Run> {
  var starts = List.filled(bottom - top + 1, 0)
  for run in runs { starts[run.y - top + 1] += 1 }
  for row in 1..starts.size { starts[row] += starts[row - 1] }

  var sorted = List.filled(runs.size, Run { y: 0, left: 0, right: 0 })
  for run in runs {
    sorted[starts[run.y - top]] = run
    starts[run.y - top] += 1
  }

  sorted
}

// Passes enough pairs of indexes to link all the runs that are within the gap of each other. The
// runs are sorted by their rows, and are no further apart than a band's.
inline fn link(runs: [Run], gap: Gap, visit: fn(Int, Int)) {
  first = runs.first() else return
  var width = 0
  for run in runs { width = max(width, run.left) }

  // For each column from -gap on, its latest dot's row, counting from 1, and that dot's run.
  var rows = List.filled(width + 32, u8(0)), owners = List.filled(width + 32, u32(0))
  for index, run in runs {
    (row, length) = (u8(run.y - first.y + 1), RunLength(run.right - run.left + 1))
    (latest, oldest) = (load<32>(rows, run.left), u8(max(Int(row) - gap, 1)))
    var near =
      u64(masks.bitmask_x32(k => latest[k] >= oldest)) & ((u64(1) << (length + 2 * gap)) - 1)
    while near != 0 {
      column = near.trailing_zeros()
      visit(owners[run.left + column], index)

      // The dots in between are linked to that one already.
      near &= (~u64(0) <<% column) <<% (gap + 1)
    }

    fill_run(edit rows[run.left + gap..][..max_run_length], length, row)
    fill_run(edit owners[run.left + gap..][..max_run_length], length, u32(index))
  }
}

// Has no branch on the length.
inline fn fill_run<T: Plain>(edit columns: [T], length: RunLength, value: T) {
  require columns.size == max_run_length

  for k in 0..max_run_length {
    columns[k] = if k < length { value } else { columns[k] }
  }
}

inline fn unite(edit parents: [Int], one: Int, other: Int) {
  (one_root, other_root) = (find_root(edit parents, one), find_root(edit parents, other))
  parents[max(one_root, other_root)] = min(one_root, other_root)
}

// Also shortens the path, for the next search.
inline fn find_root(edit parents: [Int], start: Int) -> Int {
  var at = start
  while parents[at] != at {
    parents[at] = parents[parents[at]]
    at = parents[at]
  }

  at
}

pub fn Merger.new(gap: Gap) -> Merger { Merger { gap } }

pub simd fn Merger.add(edit self, next: BandRegions) {
  first_number = @open.size
  @open.extend(next.regions)
  for number in first_number..@open.size { @parents.push(number) }

  var seam = replace(edit @rim, Rim {})
  for index, run in seam.runs {
    if run.y >= next.bottom - @gap { @rim.push(run, seam.owners[index]) }
  }

  for index, run in next.rim.runs {
    owner = first_number + next.rim.owners[index]
    if run.y < next.top + @gap { seam.push(run, owner) }
    if run.y >= next.bottom - @gap { @rim.push(run, owner) }
  }

  link(seam.runs, @gap, (earlier, later) => {
    unite(edit @parents, seam.owners[earlier], seam.owners[later])
  })

  var first_open = @open.size
  for edit owner in @rim.owners {
    owner = find_root(edit @parents, owner)
    first_open = min(first_open, owner)
  }

  // Those that start in one row have to be sorted together.
  count = if @open.get(first_open) is some(growing) {
    @open.partition_point(region => region.top < growing.top)
  } else {
    first_open
  }

  // The rest are moved, so this waits until they're no more than half.
  if 2 * count >= @open.size { @close(count) }
}

// Returns the regions in the reading order of their first dots.
pub fn Merger.finish(take self) -> List<Packed> {
  @close(@open.size)
  @finished
}

// Packs the first `count` of the open regions, with any later parts that they have.
fn Merger.close(edit self, count: Size) {
  for index, parent in reverse @parents {
    if parent >= 0 { @open[parent].take_in(@open[index]) }
  }

  var whole = List<Region>()
  for index in 0..count {
    if @parents[index] == index { whole.push(@open[index]) }
  }

  whole.sort_with((one, other) => (one.top, one.first_x) < (other.top, other.first_x))
  for part in whole.chunks(packed_regions) { @finished.push(Packed.of(part)) }

  // A part of a finished region is left with a negative parent.
  @open.remove_range(0, count)
  @parents.remove_range(0, count)
  for edit parent in @parents { parent -= count }
  for edit owner in @rim.owners { owner -= count }
}

fn Packed.of(regions: [Region]) -> Packed {
  var bytes = List<u8>()
  for Region { left, top, right, bottom, first_x } in regions {
    for number in [left, top, right - left, bottom - top, first_x - left] {
      leb128.put(edit bytes, u64(number))
    }
  }

  bytes.shrink_to_fit()
  Packed { bytes }
}

pub fn Packed.regions(self) -> List<Region> {
  var regions = List<Region>(), at = 0
  while at < @bytes.size {
    (left, top) = (@next_number(edit at), @next_number(edit at))
    (right, bottom) = (left + @next_number(edit at), top + @next_number(edit at))
    regions.push(Region { left, top, right, bottom, first_x: left + @next_number(edit at) })
  }

  regions
}

inline fn Packed.next_number(self, edit at: Int) -> Int {
  Int(leb128.read(@bytes, edit at) else panic("Packed.of wrote five numbers for each region"))
}

fn Rim.push(edit self, run: Run, owner: Int) {
  @runs.push(run)
  @owners.push(owner)
}

fn Region.take_in(edit self, later: Region) {
  @left = min(@left, later.left)
  @right = max(@right, later.right)
  @bottom = max(@bottom, later.bottom)
  if later.top == @top { @first_x = min(@first_x, later.first_x) }
}
