// Why keys can take their stand-ins' spots, and leave the labels that are placed in full alone.
part of plans

spec fn is_divided(left_over: [Unplaced], trying: [Size], refused: [Unplaced]) -> Bool {
  every label: Size {
    trying.count_of(label) + refused.count(entry => entry.label == label)
      == left_over.count(entry => entry.label == label)
  }
}

proof fn leaves_others_alone(
  in_full: [Batch],
  left_over: [Unplaced],
  trying: [Size],
  refused: [Unplaced],
  laid_out: Chart,
  wanted: Labels,
) {
  require batches.covers_chart(in_full, laid_out, wanted),
    batches.accounts_for(wanted, in_full, left_over)
  require is_divided(left_over, trying, refused)
  claim batches.can_take_more(in_full, laid_out, wanted),
    every label in trying { label < wanted.points.size }
  claim every batch in in_full {
    every entry in batch.placed { not trying.has(entry.label) }
  }

  claim every entry in refused {
    not trying.has(entry.label) and is_listed(left_over, entry.label)
  }

  prove every batch in in_full {
    every entry in batch.placed {
      entry.label < wanted.points.size and not trying.has(entry.label)
    }
  } by {
    prove batches.times_listed(in_full, [], entry.label) >= 1
  }
}

spec fn is_listed(unplaced: [Unplaced], label: Int) -> Bool {
  any entry in unplaced { entry.label == label }
}

spec fn is_drafted(drafted: Labels, wanted: Labels, trying: [Size], length: Int) -> Bool {
  drafted.points == wanted.points and every label: Size {
    if trying.has(label) and label < wanted.points.size {
      drafted.cells_of(label).size == length
    } else {
      drafted.cells_of(label) == wanted.cells_of(label)
    }
  }
}

spec fn is_dealt(
  entries: [Entry],
  dealt: Map<Size, Key>,
  supply: [Key],
  keyed: [Placed],
  wanted: Labels,
) -> Bool {
  entries.size <= supply.size
    and (every index, entry in entries { entry.key == supply[index] })
    and (every later in 0..entries.size {
      every earlier in 0..later { entries[earlier].words != entries[later].words }
    })
    and (every entry in entries {
      any spot in keyed { entry.words == wanted.words_of(spot.label) }
    })
    and (every label: Size {
      dealt.has(label) == any spot in keyed { spot.label == label }
    })
    and every label, key in dealt {
      any entry in entries { entry.key == key and entry.words == wanted.words_of(label) }
    }
}

proof fn shows_keys(
  entries: [Entry],
  dealt: Map<Size, Key>,
  supply: keys.Supply,
  keyed: [Placed],
  trying: [Size],
  wanted: Labels,
  drafted: Labels,
  shown: Labels,
) {
  require keys.are_keys(supply.keys, supply.length),
    is_dealt(entries, dealt, supply.keys, keyed, wanted)
  require is_drafted(drafted, wanted, trying, supply.length), shown.points == drafted.points
  require every spot in keyed { trying.has(spot.label) and spot.label < wanted.points.size }
  require every index in 0..drafted.points.size {
    shown.cells_of(index) == (dealt.get(index) else drafted.cells_of(index))
  }

  claim is_drafted(shown, wanted, trying, supply.length), all_differ(entries)
  claim every spot in keyed {
    any entry in entries { explains(entry, spot.label, wanted, shown) }
  }

  claim every entry in entries {
    any spot in keyed { explains(entry, spot.label, wanted, shown) }
  }
}

// The two rounds of placing and the two together, and the labels' cells that each was made with.
spec data Rounds {
  in_full: List<Batch>,
  added: List<Batch>,
  planned: List<Batch>,
  wanted: Labels,
  drafted: Labels,
  shown: Labels,
}

// Whether each label is shown at the size that it was placed at.
spec fn Rounds.agree(self) -> Bool {
  batches.is_merged(@planned, @in_full, @added)
    and @shown.points == @wanted.points
    and @shown.points == @drafted.points
    and (every batch in @in_full {
      every entry in batch.placed { same_size(@shown, @wanted, entry.label) }
    })
    and every label: Size { same_size(@shown, @drafted, label) }
}

spec fn same_size(one: Labels, other: Labels, label: Int) -> Bool {
  one.cells_of(label).size == other.cells_of(label).size
}

proof fn Rounds.stay_whole(self, laid_out: Chart) {
  require @agree(), batches.covers_chart(@in_full, laid_out, @wanted)
  require batches.are_alongside(@in_full, @added, laid_out, @drafted)
  claim batches.covers_chart(@planned, laid_out, @shown)
}

proof fn Rounds.add_up(self) {
  require batches.is_merged(@planned, @in_full, @added)
  claim every entry: Placed {
    is_among(@planned, entry) == (is_among(@in_full, entry) or is_among(@added, entry))
  }

  claim every label: Size {
    batches.times_listed(@planned, [], label)
      == batches.times_listed(@in_full, [], label) + batches.times_listed(@added, [], label)
  } by {
    @counts_both(label, @planned.size)
  }
}

proof fn Rounds.counts_both(self, label: Size, end: Int) {
  require batches.is_merged(@planned, @in_full, @added), 0 <= end <= @planned.size
  decreases end
  claim batches.times_listed(@planned[..end], [], label)
    == batches.times_listed(@in_full[..end], [], label)
      + batches.times_listed(@added[..end], [], label)

  if end > 0 {
    @counts_both(label, end - 1)
    counts_alike(@planned[end - 1].placed, @in_full[end - 1].placed, @added[end - 1].placed, label)
  }
}

proof fn counts_alike(both: [Placed], first: [Placed], second: [Placed], label: Size) {
  require is_permutation(both, first + second)
  claim chart.mentions(both, [], label)
    == chart.mentions(first, [], label) + chart.mentions(second, [], label)
}

proof fn fits_by_size(laid_out: Chart, dots: Bitmap, one: Labels, other: Labels) {
  require one.points == other.points
  claim every entry: Placed {
    if same_size(one, other, entry.label) {
      laid_out.fits(dots, one, entry) == laid_out.fits(dots, other, entry)
    }
  }
}

proof fn Rounds.stay_well_placed(self, laid_out: Chart, dots: Bitmap, index: Int) {
  require @agree(), 0 <= index < @planned.size
  require laid_out.is_well_placed(dots, @wanted, @in_full[index].placed)
  require laid_out.is_well_placed(dots, @drafted, @added[index].placed)
  require chart.keeps_clear(@drafted, @in_full[index].placed, @added[index].placed)
  claim laid_out.is_well_placed(dots, @shown, @planned[index].placed)

  fits_by_size(laid_out, dots, @shown, @wanted)
  fits_by_size(laid_out, dots, @shown, @drafted)
  prove laid_out.is_well_placed(dots, @shown, @in_full[index].placed + @added[index].placed)
  in_any_order(
    laid_out,
    dots,
    @shown,
    @planned[index].placed,
    @in_full[index].placed + @added[index].placed,
  )
}

proof fn in_any_order(
  laid_out: Chart,
  dots: Bitmap,
  shown: Labels,
  one: [Placed],
  other: [Placed],
) {
  require is_permutation(one, other), laid_out.is_well_placed(dots, shown, other)
  claim laid_out.is_well_placed(dots, shown, one)
}

proof fn still_has_no_spot(
  laid_out: Chart,
  dots: Bitmap,
  before: Labels,
  shown: Labels,
  fewer: [Placed],
  more: [Placed],
  label: Size,
) {
  require shown.points == before.points, same_size(shown, before, label)
  require every entry in fewer { more.has(entry) and same_size(shown, before, entry.label) }
  require laid_out.has_no_spot(dots, before, fewer, label)
  claim laid_out.has_no_spot(dots, shown, more, label)

  fits_by_size(laid_out, dots, shown, before)
}

proof fn Rounds.stay_fair(
  self,
  left_over: [Unplaced],
  refused: [Unplaced],
  unplaced: [Unplaced],
  laid_out: Chart,
  picture: Source,
  contents: [u8],
) {
  spec dots = picture.dots(contents)

  require @agree(), batches.is_fair_plan(@in_full, left_over, laid_out, picture, contents, @wanted)
  require batches.is_fair_round(@in_full, @added, unplaced, refused, laid_out, dots, @drafted)
  require every entry in refused {
    is_listed(left_over, entry.label) and same_size(@shown, @wanted, entry.label)
  }

  claim batches.is_fair_plan(@planned, unplaced, laid_out, picture, contents, @shown)

  prove every index, batch in @planned { laid_out.is_well_placed(dots, @shown, batch.placed) } by {
    @stay_well_placed(laid_out, dots, index)
  }

  prove every index, batch in @planned {
    every label: Size {
      if same_size(@shown, @wanted, label)
          and laid_out.has_no_spot(dots, @wanted, @in_full[index].placed, label) {
        laid_out.has_no_spot(dots, @shown, batch.placed, label)
      }
    }
  } by {
    still_has_no_spot(laid_out, dots, @wanted, @shown, @in_full[index].placed, batch.placed, label)
  }

  prove every index, batch in @planned {
    every label: Size {
      if laid_out.has_no_spot(
        dots,
        @drafted,
        @in_full[index].placed + @added[index].placed,
        label,
      ) {
        laid_out.has_no_spot(dots, @shown, batch.placed, label)
      }
    }
  } by {
    still_has_no_spot(
      laid_out,
      dots,
      @drafted,
      @shown,
      @in_full[index].placed + @added[index].placed,
      batch.placed,
      label,
    )
  }
}
