// Groups crowded dots that are within the gap of each other, in each band and then across them.
part proofs/regions

import leb128
import masks
import ./band { load }
import ./bitmap { Bitmap }
import ./crowding { Gap }

pub const max_run_length = 8
pub type RunLength = Int where 1 <= it <= max_run_length

// Dots in one row, from `left` to `right`, of which each is within the gap of the next.
pub data Run { y: Int, left: Int, right: Int }

pub spec fn Run.is_unbroken(self, picture: Bitmap) -> Bool {
  every x in @left..@right + 1 { picture.has_dot(x, @y) }
}

pub spec fn is_in_runs(runs: [Run], x: Int, y: Int) -> Bool {
  any run in runs { run.y == y and run.left <= x <= run.right }
}

// The rectangle around a group of crowded dots, with its edges. `first_x` is a dot in its top row.
pub data Region { left: Int, top: Int, right: Int, bottom: Int, first_x: Int }

pub spec fn Region.has(self, x: Int, y: Int) -> Bool {
  @left <= x <= @right and @top <= y <= @bottom
}

pub spec fn is_in_regions(regions: [Region], x: Int, y: Int) -> Bool {
  any region in regions { region.has(x, y) }
}

pub spec fn is_in_packed(parts: [Packed], x: Int, y: Int) -> Bool {
  any part in parts { is_in_regions(part.held, x, y) }
}

// Runs in the order of their rows, each with the number of its region.
type Rim { runs: List<Run> = [], owners: List<Int> = [] }

// The regions of one band, and its runs that are within the gap of another band.
pub type BandRegions {
  top: Int,
  bottom: Int,
  pub readonly regions: List<Region> = [],
  rim: Rim = Rim {},
}

// Joins up the bands' regions, from the top. `open` starts at the first one that may still grow. A
// region's parent is its own index there, or else that of an earlier one that it's part of.
pub type Merger {
  gap: Gap,
  finished: List<Packed> = [],
  open: List<Region> = [],
  parents: List<Int> = [],
  rim: Rim = Rim {},
  is_closed: ProofOnly<List<Bool>> = proof_only([]),
  pub readonly bands: ProofOnly<List<BandRegions>> = proof_only([]),
}
  claim @open.size == @parents.size, is_forest(@parents, @is_closed)
  // Whatever a band's regions had is in a finished region, or in one that's yet to be finished.
  claim every added in @bands {
    every x: Int {
      every y: Int {
        if is_in_regions(added.regions, x, y) {
          is_in_packed(@finished, x, y) or is_in_open(@open, @is_closed, x, y)
        }
      }
    }
  }

// Some regions in a quarter of the memory, as numbers in LEB128.
pub type Packed { bytes: List<u8>, pub readonly held: ProofOnly<List<Region>> }
  claim @bytes == packed_bytes(@held), every region in @held { region.can_pack() }

const packed_regions = 512

// The runs, which may overlap and be in any order, are those of the rows from `top` up to `bottom`.
pub simd fn group(unsorted: [Run], top: Int, bottom: Int, gap: Gap) -> BandRegions {
  claim every x: Int {
    every y: Int {
      if is_in_runs(unsorted, x, y) { is_in_regions(result.regions, x, y) }
    }
  }

  runs = sort_by_row(unsorted, top, bottom)
  var parents = List.filled_by(runs.size, index => index)
  link(runs, gap, (earlier, later) => unite(edit parents, earlier, later))

  // A parent comes before its children, so its entry has become a region's number by their turn.
  var found = BandRegions { top, bottom }
  for index, run in runs {
    invariant every done in runs[..index] {
      any held in found.regions {
        held.top <= done.y <= held.bottom and held.left <= done.left and done.right <= held.right
      }
    }

    region = Region {
      left: run.left,
      top: run.y,
      right: run.right,
      bottom: run.y,
      first_x: run.left,
    }

    if parents[index] == index {
      parents[index] = found.regions.size
      found.regions.push(region)
    } else {
      parents[index] = parents[parents[index]]
      found.regions[parents[index]].take_in(region)
    }

    if run.y < top + gap or run.y >= bottom - gap { found.rim.push(run, parents[index]) }
  }

  found
}

// A counting sort, which leaves the runs of a row in any order.
fn sort_by_row(runs: [Run], top: Int, bottom: Int) -> List<Run> {
  claim every run in runs { result.has(run) }

  var starts = row_starts(runs, top, bottom)
  var sorted = List.filled(runs.size, Run { y: 0, left: 0, right: 0 })
  for done, run in runs {
    invariant every row, start in starts {
      start == count_above(runs, top + row) + count_in_row(runs[..done], top + row)
    }

    invariant every i in 0..done { sorted.get(slot_of(runs, i)) == runs[i] }

    prove every i in 0..done { slot_of(runs, i) != slot_of(runs, done) } by {
      slots_differ(runs, i, done)
    }

    sorted[starts[run.y - top]] = run
    starts[run.y - top] += 1
  }

  sorted
}

inline fn row_starts(runs: [Run], top: Int, bottom: Int) -> List<Int> {
  claim every row, start in result { start == count_above(runs, top + row) }

  var starts = List.filled(bottom - top + 1, 0)
  for run in runs { starts[run.y - top + 1] += 1 }

  for row in 1..starts.size {
    invariant every other, count in starts {
      count
        == if other < row {
          count_above(runs, top + other)
        } else {
          count_in_row(runs, top + other - 1)
        }
    }

    starts[row] += starts[row - 1]
  }

  starts
}

// Passes enough pairs of indexes to link all the runs that are within the gap of each other. The
// runs are sorted by their rows, and are no further apart than a band's.
inline fn link(runs: [Run], gap: Gap, visit: fn(Int, Int)) {
  first = runs.first() else return
  var width = 0
  for run in runs { width = max(width, run.left) }

  // For each column from -gap on, its latest dot's row, counting from 1, and that dot's run.
  var rows = List.filled(width + 32, u8(0)), owners = List.filled(width + 32, u32(0))
  for index, run in runs {
    (row, length) = (u8(run.y - first.y + 1), RunLength(run.right - run.left + 1))
    (latest, oldest) = (load<32>(rows, run.left), u8(max(Int(row) - gap, 1)))
    var near =
      u64(masks.bitmask_x32(k => latest[k] >= oldest)) & ((u64(1) << (length + 2 * gap)) - 1)
    while near != 0 {
      column = near.trailing_zeros()
      visit(owners[run.left + column], index)

      // The dots in between are linked to that one already.
      near &= (~u64(0) <<% column) <<% (gap + 1)
    }

    fill_run(edit rows[run.left + gap..][..max_run_length], length, row)
    fill_run(edit owners[run.left + gap..][..max_run_length], length, u32(index))
  }
}

// Has no branch on the length.
inline fn fill_run<T: Plain>(edit columns: [T], length: RunLength, value: T) {
  require columns.size == max_run_length

  for k in 0..max_run_length {
    columns[k] = if k < length { value } else { columns[k] }
  }
}

inline fn unite(edit parents: [Int], one: Int, other: Int) {
  claim every is_closed: List<Bool> {
    if is_forest(old parents, is_closed) { is_forest(parents, is_closed) }
  }

  (one_root, other_root) = (find_root(edit parents, one), find_root(edit parents, other))
  parents[max(one_root, other_root)] = min(one_root, other_root)
}

// Also shortens the path, for the next search.
inline fn find_root(edit parents: [Int], start: Int) -> Int {
  claim 0 <= result < parents.size, parents[result] == result
  claim every is_closed: List<Bool> {
    if is_forest(old parents, is_closed) { is_forest(parents, is_closed) }
  }

  var at = start
  while parents[at] != at {
    parents[at] = parents[parents[at]]
    at = parents[at]
  }

  at
}

pub fn Merger.new(gap: Gap) -> Merger { Merger { gap } }

pub simd fn Merger.add(edit self, next: BandRegions) {
  claim @bands == old @bands + [next]

  first_number = @open.size
  @open_regions(next)

  var seam = replace(edit @rim, Rim {})
  for index, run in seam.runs {
    if run.y >= next.bottom - @gap { @rim.push(run, seam.owners[index]) }
  }

  for index, run in next.rim.runs {
    owner = first_number + next.rim.owners[index]
    if run.y < next.top + @gap { seam.push(run, owner) }
    if run.y >= next.bottom - @gap { @rim.push(run, owner) }
  }

  link(seam.runs, @gap, (earlier, later) => {
    invariant is_forest(@parents, @is_closed)

    unite(edit @parents, seam.owners[earlier], seam.owners[later])
  })

  var first_open = @open.size
  for edit owner in @rim.owners {
    owner = find_root(edit @parents, owner)
    first_open = min(first_open, owner)
  }

  // Those that start in one row have to be sorted together.
  count = if @open.get(first_open) is some(growing) {
    @open.partition_point(region => region.top < growing.top)
  } else {
    first_open
  }

  // The rest are moved, so this waits until they're no more than half.
  if 2 * count >= @open.size { @close(count) }
}

inline fn Merger.open_regions(edit self, next: BandRegions) {
  claim @bands == old @bands + [next]

  first_number = @open.size
  @open.extend(next.regions)
  for number in first_number..@open.size { @parents.push(number) }
  @is_closed = proof_only(@is_closed + next.regions.map(_ => false))
  @bands = proof_only(@bands + [next])
}

// Returns the regions in the reading order of their first dots.
pub fn Merger.finish(take self) -> List<Packed> {
  claim every added in @bands {
    every x: Int {
      every y: Int {
        if is_in_regions(added.regions, x, y) { is_in_packed(result, x, y) }
      }
    }
  }

  @close(@open.size)
  @finished
}

// Packs the first `count` of the open regions, with any later parts that they have.
fn Merger.close(edit self, count: Size) {
  claim @bands == old @bands, @open.size == old @open.size - count

  merge_into_roots(edit @open, @parents, @is_closed)
  pack_roots(@open, @parents, count, edit @finished)

  // A part of a finished region is left with a negative parent.
  @open.remove_range(0, count)
  @parents.remove_range(0, count)
  for edit parent in @parents { parent -= count }
  for edit owner in @rim.owners { owner -= count }
  proof stays_a_forest(old @parents, @is_closed, count, @parents)
  @is_closed = proof_only(closed_after(old @parents, count))
}

fn merge_into_roots(edit open: [Region], parents: [Int], is_closed: ProofOnly<List<Bool>>) {
  proved require open.size == parents.size, is_forest(parents, is_closed)
  claim every x: Int {
    every y: Int {
      if is_in_open(old open, is_closed, x, y) { is_in_roots(open, parents, 0, open.size, x, y) }
    }
  }

  for index, parent in reverse parents {
    invariant every x: Int {
      every y: Int {
        if is_in_open(old open, is_closed, x, y) {
          any i, region in open {
            not is_closed[i] and (i < index or parents[i] == i) and region.has(x, y)
          }
        }
      }
    }

    if parent >= 0 { open[parent].take_in(open[index]) }
  }
}

fn pack_roots(open: [Region], parents: [Int], count: Size, edit finished: List<Packed>) {
  claim every x: Int {
    every y: Int {
      if is_in_packed(old finished, x, y) or is_in_roots(open, parents, 0, count, x, y) {
        is_in_packed(finished, x, y)
      }
    }
  }

  var whole = List<Region>()
  for index in 0..count {
    invariant every i, region in open {
      if i < index and parents.get(i) == i { whole.has(region) }
    }

    if parents[index] == index { whole.push(open[index]) }
  }

  whole.sort_with((one, other) => (one.top, one.first_x) < (other.top, other.first_x))
  pack_all(whole, edit finished)
}

fn pack_all(regions: [Region], edit finished: List<Packed>) {
  claim (old finished).is_prefix_of(finished),
    every region in regions {
      any part in finished { part.held.has(region) }
    }

  var start = 0
  while start < regions.size {
    end = min(start + packed_regions, regions.size)
    finished.push(Packed.of(regions[start..end]))
    start = end
  }
}

fn Packed.of(regions: [Region]) -> Packed {
  claim result.held == regions

  var bytes = List<u8>()
  for region in regions { region.pack(edit bytes) }

  bytes.shrink_to_fit()
  Packed { bytes, held: proof_only(regions) }
}

inline fn Region.pack(self, edit bytes: List<u8>) {
  claim bytes == old bytes + @packed(), @can_pack()

  for number in [@left, @top, @right - @left, @bottom - @top, @first_x - @left] {
    leb128.put(edit bytes, u64(number))
  }
}

pub fn Packed.regions(self) -> List<Region> {
  claim result == @held

  var regions = List<Region>(), at = 0
  while at < @bytes.size {
    invariant regions.is_prefix_of(@held), at == packed_bytes(@held[..regions.size]).size

    regions.push(read_region(@bytes, edit at, proof_only(@held[regions.size])))
  }

  proof if regions.size < @held.size { finds_region(@held, regions.size) }
  regions
}

inline fn read_region(bytes: [u8], edit at: Int, expected: ProofOnly<Region>) -> Region {
  spec size = expected.packed().size
  proved require expected.can_pack(),
    0 <= at <= bytes.size - size,
    bytes[at..at + size] == expected.packed()
  claim result == expected, at == old at + size

  left = read_number(bytes, edit at, proof_only(expected.left))
  top = read_number(bytes, edit at, proof_only(expected.top))
  right = left + read_number(bytes, edit at, proof_only(expected.right - left))
  bottom = top + read_number(bytes, edit at, proof_only(expected.bottom - top))
  first_x = left + read_number(bytes, edit at, proof_only(expected.first_x - left))
  Region { left, top, right, bottom, first_x }
}

inline fn read_number(bytes: [u8], edit at: Int, expected: ProofOnly<Int>) -> Int {
  proved require starts_with_number(bytes, at, expected)
  claim result == expected, at == old at + number_bytes(expected).size

  Int(leb128.read(bytes, edit at) else panic("Packed.of wrote five numbers for each region"))
}

fn Rim.push(edit self, run: Run, owner: Int) {
  @runs.push(run)
  @owners.push(owner)
}

fn Region.take_in(edit self, later: Region) {
  @left = min(@left, later.left)
  @right = max(@right, later.right)
  @bottom = max(@bottom, later.bottom)
  if later.top == @top { @first_x = min(@first_x, later.first_x) }
  @top = min(@top, later.top)
}
