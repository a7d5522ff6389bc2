// Why a list that's printed in parts has each of its lines once, in order.
part of report

spec fn part_lines<L: Listing>(list: L, count: Int, start: Int) -> [u8] {
  lines_of(list, start, min(start + lines_per_write, count))
}

proof fn joins_parts<L: Listing>(list: L, count: Size, texts: [List<u8>]) {
  require (texts.size - 1) * lines_per_write < count
  require every i in 0..texts.size { texts[i] == part_lines(list, count, i * lines_per_write) }
  claim texts.flat_map(text => text) == lines_of(list, 0, min(texts.size * lines_per_write, count))

  if texts.size > 0 {
    joins_parts(list, count, texts[..texts.size - 1])
    splits_lines(list, (texts.size - 1) * lines_per_write, min(texts.size * lines_per_write, count))
  }
}

proof fn splits_lines<L: Listing>(list: L, middle: Int, end: Int) {
  require 0 <= middle <= end
  decreases end - middle
  claim lines_of(list, 0, end) == lines_of(list, 0, middle) + lines_of(list, middle, end)

  if middle < end { splits_lines(list, middle, end - 1) }
}
