// The short keys that may stand for labels: ka, kb and so on up to zz, or longer ones like them.
import ./labels { Labels, Word }

pub type Key = List<u8>

// The cells for a to z.
const letters: [u8; 26] = [
  0x01, 0x03, 0x09, 0x19, 0x11, 0x0b, 0x1b, 0x13, 0x0a, 0x1a, 0x05, 0x07, 0x0d,
  0x1d, 0x15, 0x0f, 0x1f, 0x17, 0x0e, 0x1e, 0x25, 0x27, 0x3a, 0x2d, 0x3d, 0x35,
]

// A key's first letter is k or a later one.
const index_of_k = 10

pub data Supply { length: Size, keys: List<Key> }

// Whether they're all different, and each has this many six-dot cells.
pub spec fn are_keys(keys: [Key], length: Int) -> Bool {
  (every key in keys { key.size == length and key.all(dots => dots < 64) })
    and every later in 0..keys.size {
      every earlier in 0..later { keys[earlier] != keys[later] }
    }
}

// Returns the first `count` keys that aren't words of any label, of the least length that has
// enough.
pub fn supply(wanted: Labels, count: Size) -> Supply {
  claim result.length >= 2, result.keys.size == count, are_keys(result.keys, result.length)
  claim every key in result.keys { not wanted.has_word(key) }

  used = all_words(wanted)
  var length: Size = 2
  loop {
    keys = first_unused(used, length, count)
    if keys.size == count { return Supply { length, keys } }
    length += 1
  }
}

fn all_words(wanted: Labels) -> Set<Word> {
  claim every label in 0..wanted.points.size {
    every word: Word {
      if wanted.words_of(label).has(word) { result.has(word) }
    }
  }

  var words = Set<Word>()
  for label in 0..wanted.points.size { words.extend(wanted.words(label)) }

  words
}

// Returns fewer than `count` if the keys of this length run out.
fn first_unused(used: Set<Word>, length: Size, count: Size) -> List<Key> {
  require length >= 1
  claim are_keys(result, length), every key in result { not used.has(key) }

  var keys = List<Key>()
  for number in 0..(letters.size - index_of_k) * letters.size.pow(length - 1) {
    invariant are_keys(keys, length),
      every key in keys { number_of(key) < number and not used.has(key) }

    if keys.size == count { break }
    key = spell(number, length)
    if not used.has(key) { keys.push(key) }
  }

  keys
}

// Returns the key that comes after `number` others of its length, in alphabetical order.
fn spell(number: Size, length: Size) -> Key {
  require length >= 1
  claim number_of(result) == number, result.size == length, result.all(dots => dots < 64)

  if length == 1 { return [letters[index_of_k + number]] }
  spell(number / letters.size, length - 1) + [letters[number % letters.size]]
}

// This undoes `spell`, so no two numbers have the same key.
spec fn number_of(key: [u8]) -> Int {
  last = key.last() else return 0
  if key.size == 1 { return index_of(last) - index_of_k }
  letters.size * number_of(key[..key.size - 1]) + index_of(last)
}

spec fn index_of(letter: u8) -> Int {
  opaque

  claim every index in 0..letters.size {
    if letters[index] == letter { result == index }
  }

  letters.find_where(dots => dots == letter) else 0
}
