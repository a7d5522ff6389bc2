// Why no dot is lost as the runs are sorted, and their regions are merged and packed.
part of regions

spec fn count_above(runs: [Run], y: Int) -> Int { runs.count(run => run.y < y) }

spec fn count_in_row(runs: [Run], y: Int) -> Int { runs.count(run => run.y == y) }

// Where the counting sort puts a run.
spec fn slot_of(runs: [Run], index: Int) -> Int {
  opaque
  run = runs.get(index) else return 0
  count_above(runs, run.y) + count_in_row(runs[..index], run.y)
}

proof fn counts_rows(runs: [Run], y: Int, lower: Int) {
  claim count_above(runs, y + 1) == count_above(runs, y) + count_in_row(runs, y)
  claim if y < lower { count_above(runs, y + 1) <= count_above(runs, lower) }
}

proof fn slots_differ(runs: [Run], earlier: Int, later: Int) {
  require 0 <= earlier < later < runs.size
  claim slot_of(runs, earlier) != slot_of(runs, later)

  (y, later_y) = (runs[earlier].y, runs[later].y)
  counts_rows(runs, y, later_y)
  counts_rows(runs, later_y, y)
  prove count_in_row(runs[..earlier], y)
    < count_in_row(runs[..earlier + 1], y)
    <= count_in_row(runs[..later], y)
    <= count_in_row(runs, y)
}

// Whether `is_closed` marks just the regions whose chain of parents leads to a finished one.
spec fn is_forest(parents: [Int], is_closed: [Bool]) -> Bool {
  parents.size == is_closed.size and every i, parent in parents {
    parent <= i and is_closed[i] == (parent < 0 or (parent < i and is_closed[parent]))
  }
}

spec fn root_of(parents: [Int], index: Int) -> Int {
  decreases index + 1
  claim result <= index

  parent = parents.get(index) else return index
  if parent >= index { index } else if parent < 0 { parent } else { root_of(parents, parent) }
}

// Which regions are closed once the first `count` have been taken out.
spec fn closed_after(parents: [Int], count: Int) -> List<Bool> {
  opaque

  claim result.size == max(parents.size - count, 0)
  claim every i, is_closed in result { is_closed == (root_of(parents, count + i) < count) }

  range_list(count, parents.size).map(index => root_of(parents, index) < count)
}

proof fn stays_a_forest(parents: [Int], is_closed: [Bool], count: Size, rest: [Int]) {
  require is_forest(parents, is_closed),
    rest.size == parents.size - count,
    every i, parent in rest { parent == parents[count + i] - count }
  claim is_forest(rest, closed_after(parents, count))
}

spec fn is_in_open(open: [Region], is_closed: [Bool], x: Int, y: Int) -> Bool {
  any i, region in open { is_closed.get(i) == false and region.has(x, y) }
}

spec fn is_in_roots(open: [Region], parents: [Int], start: Int, end: Int, x: Int, y: Int) -> Bool {
  any i, region in open {
    start <= i < end and parents.get(i) == i and region.has(x, y)
  }
}

spec fn number_bytes(number: Int) -> [u8] {
  opaque

  claim result.size >= 1

  leb128.encoding(max(number, 0))
}

spec fn Region.can_pack(self) -> Bool {
  0 <= @left <= @right and 0 <= @top <= @bottom and @left <= @first_x
}

spec fn Region.packed(self) -> [u8] {
  number_bytes(@left)
    + number_bytes(@top)
    + number_bytes(@right - @left)
    + number_bytes(@bottom - @top)
    + number_bytes(@first_x - @left)
}

spec fn packed_bytes(regions: [Region]) -> [u8] { regions.flat_map(region => region.packed()) }

spec fn starts_with_number(bytes: [u8], at: Int, number: Int) -> Bool {
  opaque
  0 <= number <= Int.max_value()
    and 0 <= at <= bytes.size - number_bytes(number).size
    and bytes[at..at + number_bytes(number).size] == number_bytes(number)
}

proof fn finds_region(regions: [Region], index: Int) {
  spec at = packed_bytes(regions[..index]).size

  require 0 <= index < regions.size

  claim packed_bytes(regions[..index + 1]).size
    == at + regions[index].packed().size
    <= packed_bytes(regions).size
  claim packed_bytes(regions)[at..at + regions[index].packed().size] == regions[index].packed()
}
