import ./sketches { Label, cells_of, parse_labels }

fn label_with(words: [Word]) -> Labels {
  parse_labels([Label { line_number: 1, x: -1, y: 0, cells: words.join([0]) }])
}

test "keys come in alphabetical order, from ka to zz" {
  alphabet = cells_of("⠁⠃⠉⠙⠑⠋⠛⠓⠊⠚⠅⠇⠍⠝⠕⠏⠟⠗⠎⠞⠥⠧⠺⠭⠽⠵")
  keys = alphabet[10..].flat_map(first => alphabet.map(second => [first, second].list()))
  expect supply(Labels.new(), 416) == Supply { length: 2, keys }
}

test "keys are only as long as they have to be" {
  expect [0, 1, 416, 417, 10_816, 10_817].map(count => supply(Labels.new(), count).length)
    == [2, 2, 2, 3, 3, 4]

  keys = supply(Labels.new(), 10_816).keys
  expect [0, 1, 26, 676, 10_815].map(at => keys[at]).join([0]) == cells_of("⠅⠁⠁ ⠅⠁⠃ ⠅⠃⠁ ⠇⠁⠁ ⠵⠵⠵")
}

test "a key is skipped only if it's a whole word of a label" {
  wanted = label_with([cells_of("⠼⠑  ⠅⠁ ⠠⠅⠃ ⠅⠉⠲ ⠅⠙")])
  expect supply(wanted, 3).keys.join([0]) == cells_of("⠅⠃ ⠅⠉ ⠅⠑")
}

test "keys get longer when skipping leaves too few, and a word that's repeated counts once" {
  all_but_zz = supply(Labels.new(), 415).keys
  wanted = label_with(all_but_zz + all_but_zz + [cells_of("⠅⠁⠁")])
  expect supply(wanted, 1).keys == [cells_of("⠵⠵")]
  expect supply(wanted, 2).keys.join([0]) == cells_of("⠅⠁⠃ ⠅⠁⠉")
}
