// Why no crowded dot is dropped between one flood and the next.
part of crowding

spec fn spans_marks(part: Run, run: Run, marked: u8) -> Bool {
  opaque
  part.y == run.y and every i in 0..8 {
    if is_set(marked, i) { part.left <= run.left + i <= part.right }
  }
}

spec fn has_marked(found: [Run], run: Run, marked: u8) -> Bool {
  marked == 0 or any part in found { spans_marks(part, run, marked) }
}

// Whether each dot of a run is marked, is still waiting, or is among the `dots`.
spec fn has_unmarked(dots: [Run], run: Run, marked: u8, waiting: u8) -> Bool {
  every x in run.left..run.right + 1 {
    is_set(marked, x - run.left) or is_set(waiting, x - run.left) or is_in_runs(dots, x, run.y)
  }
}

spec fn keeps_crowded(kept: [Run], runs: [Run], picture: Bitmap, gap: Gap) -> Bool {
  every run in runs {
    every x in run.left..run.right + 1 {
      if is_crowded(picture, x, run.y, gap) { is_in_runs(kept, x, run.y) }
    }
  }
}

proof fn marked_are_kept(kept: [Run], runs: [Run], marks: [u8], picture: Bitmap, gap: Gap) {
  require marks.size >= runs.size
  require every run in runs {
    run.left == run.right or (run.right - run.left < 8 and run.is_unbroken(picture))
  }

  require every i, run in runs {
    flood.marks_crowded(marks[i], picture, run, gap) and has_marked(kept, run, marks[i])
  }

  claim keeps_crowded(kept, runs, picture, gap)
}

proof fn are_marked_or_doubted(runs: [Run], marks: [u8], kept: [Run], doubted: [Run]) {
  require marks.size >= runs.size, every run in runs { run.right - run.left < 8 }
  require every i, run in runs {
    has_marked(kept, run, marks[i]) and has_unmarked(doubted, run, marks[i], 0)
  }

  claim every i, run in runs {
    every x in run.left..run.right + 1 {
      is_in_runs(kept, x, run.y) or is_in_runs(doubted, x, run.y)
    }
  } by {
    cases is_set(marks[i], x - run.left)
  }
}

pub proof fn misses_none_alike(
  found: regions.BandRegions,
  one: Bitmap,
  other: Bitmap,
  top: Int,
  bottom: Int,
  gap: Gap,
) {
  require misses_none(found, one, top, bottom, gap),
    one.matches(other, top - margin(gap), bottom + margin(gap))
  claim misses_none(found, other, top, bottom, gap)

  prove every y in top..bottom {
    every x in 0..other.width {
      every narrower in 1..gap + 1 {
        if is_crowded(other, x, y, narrower) { is_crowded(one, x, y, narrower) }
      }
    }
  } by {
    closeness.is_crowded_alike(one, other, top - margin(gap), bottom + margin(gap), x, y, narrower)
  }
}
