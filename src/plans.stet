// What becomes of each label, and how keys are given to those that don't fit in full.
part proofs/plans

import ./batches { Batch }
import ./bitmap { Bitmap }
import ./chart { Chart, Placed, Settings, Unplaced }
import ./key_pages { Entry, KeyPage }
import ./keys { Key }
import ./labels { Labels, Word }
import ./source { Source }

// `keyed` has those of the batches' labels that are embossed as keys, in the file's order.
pub data Plan {
  batches: List<Batch>,
  unplaced: List<Unplaced>,
  keyed: List<Placed> = [],
  key_pages: List<KeyPage> = [],
  shortened: Labels? = none,
}

// The labels as the drawing's pages have them, with a key in place of each that's keyed. One whose
// key found no spot keeps its stand-in, which is never written.
pub fn Plan.shown(self, wanted: Labels) -> read Labels {
  if @shortened is some(with_keys) { with_keys } else { wanted }
}

// Whether each label is whole on a page, in full or as a key, or else is unplaced, and just once.
pub spec fn Plan.is_complete(self, laid_out: Chart, wanted: Labels) -> Bool {
  @shown(wanted).points == wanted.points
    and batches.covers_chart(@batches, laid_out, @shown(wanted))
    and batches.accounts_for(wanted, @batches, @unplaced)
}

// Whether the labels that were placed in full have the same spots and cells, and all else that's
// placed is just what's `keyed`.
pub spec fn Plan.only_adds_keys(self, in_full: [Batch], wanted: Labels) -> Bool {
  opaque
  (every entry: Placed {
    is_among(@batches, entry) == (is_among(in_full, entry) or @keyed.has(entry))
  })
    and every entry: Placed {
      if is_among(in_full, entry) {
        not @keyed.has(entry)
          and @shown(wanted).cells_of(entry.label) == wanted.cells_of(entry.label)
      }
    }
}

spec fn is_among(planned: [Batch], entry: Placed) -> Bool {
  any batch in planned { batch.placed.has(entry) }
}

// Whether each key on the drawing has one entry, with its label's words, and each entry's key is on
// the drawing. No text has two keys, and no key is a word of a label.
pub spec fn Plan.explains_its_keys(self, wanted: Labels) -> Bool {
  opaque
  (entries, shown) = (key_pages.all_entries(@key_pages), @shown(wanted))
  (every spot in @keyed {
    any entry in entries { explains(entry, spot.label, wanted, shown) }
  })
    and (every entry in entries {
      any spot in @keyed { explains(entry, spot.label, wanted, shown) }
    })
    and (every entry in entries { not wanted.has_word(entry.key) })
    and all_differ(entries)
}

spec fn explains(entry: Entry, label: Int, wanted: Labels, shown: Labels) -> Bool {
  entry.key == shown.cells_of(label) and entry.words == wanted.words_of(label)
}

spec fn all_differ(entries: [Entry]) -> Bool {
  every later in 0..entries.size {
    every earlier in 0..later {
      entries[earlier].key != entries[later].key and entries[earlier].words != entries[later].words
    }
  }
}

// Whether each key page has an entry, and is no larger than the paper.
pub spec fn Plan.key_pages_fit(self, settings: Settings) -> Bool {
  every one in @key_pages {
    one.entries.size >= 1 and key_pages.fit_paper(one.lines(), settings)
  }
}

// Whether the key pages' numbers go on from the drawing's last page.
pub spec fn Plan.key_pages_follow(self, laid_out: Chart) -> Bool {
  every i, one in @key_pages { one.index == laid_out.page_count() + i }
}

// Tries a key for each label that was left over when the others were placed in full.
pub fn add_keys(
  picture: Source,
  laid_out: Chart,
  wanted: Labels,
  in_full: [Batch],
  left_over: [Unplaced],
) -> Plan {
  proved require laid_out.reaches(picture.width, picture.height)
  proved require batches.covers_chart(in_full, laid_out, wanted),
    batches.accounts_for(wanted, in_full, left_over)
  claim if succeeds { result.is_complete(laid_out, wanted) }
  claim if succeeds { result.only_adds_keys(in_full, wanted) }
  claim if succeeds {
    result.explains_its_keys(wanted)
      and result.key_pages_fit(laid_out.settings)
      and result.key_pages_follow(laid_out)
  }

  claim if succeeds and wanted.has_six_dots() { result.shown(wanted).has_six_dots() }
  claim every contents: List<u8> {
    if succeeds
        and picture.holds(contents)
        and batches.is_fair_plan(in_full, left_over, laid_out, picture, contents, wanted) {
      batches.is_fair_plan(
        result.batches,
        result.unplaced,
        laid_out,
        picture,
        contents,
        result.shown(wanted),
      )
    }
  }

  settings = laid_out.settings
  supply = keys.supply(wanted, count_texts(wanted, left_over))

  // Which key a label gets depends on where they all go, so a stand-in of their length is placed.
  stand_in = List.filled(supply.length, u8(0))
  (trying, refused) = screen(wanted, left_over, stand_in, settings)
  drafted = with_stand_ins(wanted, trying, stand_in)
  proof leaves_others_alone(in_full, left_over, trying, refused, laid_out, wanted)
  spec turned_away = refused
  (added, unplaced) = batches.place_more(picture, laid_out, drafted, in_full, trying, refused)

  var keyed = in_reading_order(added)
  (entries, dealt) = deal(supply.keys, keyed, wanted, settings)
  shown = drafted.with_cells(dealt)
  proof shows_keys(entries, dealt, supply, keyed, trying, wanted, drafted, shown)
  keyed.sort_by_int(entry => entry.label)

  planned = batches.merge(in_full, added)
  spec rounds = Rounds { in_full, added, planned, wanted, drafted, shown }
  proof rounds.stay_whole(laid_out)
  proof rounds.add_up()
  prove every contents: List<u8> {
    if picture.holds(contents)
        and batches.is_fair_plan(in_full, left_over, laid_out, picture, contents, wanted) {
      batches.is_fair_plan(planned, unplaced, laid_out, picture, contents, shown)
    }
  } by {
    rounds.stay_fair(left_over, turned_away, unplaced, laid_out, picture, contents)
  }

  Plan {
    batches: planned,
    unplaced,
    keyed,
    key_pages: key_pages.lay_out(entries, laid_out.rows.size * laid_out.columns.size, settings),
    shortened: shown,
  }
}

fn count_texts(wanted: Labels, left_over: [Unplaced]) -> Size {
  inside = left_over.filter(entry => entry.reason is not :outside)
  Set.of(inside.map(entry => wanted.words(entry.label))).size
}

// Returns the labels whose keys are to be placed, and those that can't have one wherever it goes.
fn screen(
  wanted: Labels,
  left_over: [Unplaced],
  key: Key,
  settings: Settings,
) -> (List<Size>, List<Unplaced>) {
  claim is_divided(left_over, result.0, result.1)

  var trying = List<Size>(), refused = List<Unplaced>()
  for entry in left_over {
    if entry.reason is :outside {
      refused.push(entry)
    } else if Entry.new(copy key, wanted.words(entry.label), settings) is none {
      refused.push(Unplaced { label: entry.label, reason: :too_long })
    } else {
      trying.push(entry.label)
    }
  }

  (trying, refused)
}

fn with_stand_ins(wanted: Labels, trying: [Size], stand_in: Key) -> Labels {
  proved require stand_in.size >= 1, stand_in.all(dots => dots < 64)
  claim is_drafted(result, wanted, trying, stand_in.size)
  claim if wanted.has_six_dots() { result.has_six_dots() }

  wanted.with_cells(Map.of(trying, label => (label, stand_in)))
}

fn in_reading_order(planned: [Batch]) -> List<Placed> {
  claim every entry: Placed { result.has(entry) == is_among(planned, entry) }

  var placed = planned.flat_map(batch => batch.placed)
  placed.sort_by(entry => (entry.page, entry.start.line, entry.start.column))
  placed
}

// Gives each text the next key where it first appears. Returns the entries, and each label's key.
fn deal(
  supply: [Key],
  keyed: [Placed],
  wanted: Labels,
  settings: Settings,
) -> (List<Entry>, Map<Size, Key>) {
  claim is_dealt(result.0, result.1, supply, keyed, wanted)
  claim every entry in result.0 { entry.fits(settings) }

  var entries = List<Entry>(), numbers = Map<List<Word>, Size>(), dealt = Map<Size, Key>()
  for done, Placed { label, .. } in keyed {
    invariant is_dealt(entries, dealt, supply, keyed[..done], wanted)
    invariant every index, entry in entries { numbers.get(entry.words) == index }
    invariant every text, index in numbers { index < entries.size and entries[index].words == text }

    words = wanted.words(label)
    number = numbers.get(words) else entries.size
    if number == entries.size {
      numbers[words] = number
      entries.push(
        Entry.new(supply[number], words, settings) else panic("it fit with the stand-in")
      )
    }

    dealt[label] = supply[number]
  }

  (entries, dealt)
}
