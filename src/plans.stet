// What becomes of each label, and how keys are given to those that don't fit in full.
import ./batches { Batch }
import ./chart { Chart, Placed, Settings, Unplaced }
import ./key_pages { Entry, KeyPage }
import ./keys { Key }
import ./labels { Labels, Word }
import ./source { Source }

// `keyed` has those of the batches' labels that are embossed as keys, in the file's order.
pub data Plan {
  batches: List<Batch>,
  unplaced: List<Unplaced>,
  keyed: List<Placed> = [],
  key_pages: List<KeyPage> = [],
  shortened: Labels? = none,
}

// The labels as the drawing's pages have them, with a key in place of each that's keyed.
pub fn Plan.shown(self, wanted: Labels) -> read Labels {
  if @shortened is some(with_keys) { with_keys } else { wanted }
}

// Tries a key for each label that was left over when the others were placed in full.
pub fn add_keys(
  picture: Source,
  laid_out: Chart,
  wanted: Labels,
  in_full: [Batch],
  left_over: [Unplaced],
) -> Plan {
  settings = laid_out.settings
  supply = keys.supply(wanted, count_texts(wanted, left_over))

  // Which key a label gets depends on where they all go, so a stand-in of their length is placed.
  stand_in = List.filled(supply.length, u8(0))
  (trying, refused) = screen(wanted, left_over, stand_in, settings)
  drafted = wanted.with_cells(Map.of(trying, label => (label, stand_in)))
  (added, unplaced) = batches.place_more(picture, laid_out, drafted, in_full, trying, refused)

  var keyed = added.flat_map(batch => batch.placed)
  keyed.sort_by(entry => (entry.page, entry.start.line, entry.start.column))
  (entries, dealt) = deal(supply.keys, keyed, wanted, settings)
  keyed.sort_by_int(entry => entry.label)
  Plan {
    batches: batches.merge(in_full, added),
    unplaced,
    keyed,
    key_pages: key_pages.lay_out(entries, settings),
    shortened: drafted.with_cells(dealt),
  }
}

fn count_texts(wanted: Labels, left_over: [Unplaced]) -> Size {
  inside = left_over.filter(entry => entry.reason is not :outside)
  Set.of(inside.map(entry => wanted.words(entry.label))).size
}

// Returns the labels whose keys are to be placed, and those that can't have one wherever it goes.
fn screen(
  wanted: Labels,
  left_over: [Unplaced],
  key: Key,
  settings: Settings,
) -> (List<Size>, List<Unplaced>) {
  var trying = List<Size>(), refused = List<Unplaced>()
  for entry in left_over {
    if entry.reason is :outside {
      refused.push(entry)
    } else if Entry.new(copy key, wanted.words(entry.label), settings) is none {
      refused.push(Unplaced { label: entry.label, reason: :too_long })
    } else {
      trying.push(entry.label)
    }
  }

  (trying, refused)
}

// Gives each text the next key where it first appears. Returns the entries, and each label's key.
fn deal(
  supply: [Key],
  keyed: [Placed],
  wanted: Labels,
  settings: Settings,
) -> (List<Entry>, Map<Size, Key>) {
  var entries = List<Entry>(), numbers = Map<List<Word>, Size>(), dealt = Map<Size, Key>()
  for Placed { label, .. } in keyed {
    words = wanted.words(label)
    number = numbers.get(words) else entries.size
    if number == entries.size {
      numbers[words] = number
      entries.push(
        Entry.new(supply[number], words, settings) else panic("it fit with the stand-in")
      )
    }

    dealt[label] = supply[number]
  }

  (entries, dealt)
}
