// Keeps large lists for reuse, so that they aren't cleared or given back to the system each time.

pub type Purpose = rows | text

pub type Shelf { spare: [List<List<u8>>; 2] = [[], []] }

// The list may have any size and contents.
pub fn Shelf.fetch(edit self, purpose: Purpose) -> List<u8> { @spare[Int(purpose)].pop() else [] }

pub fn Shelf.put_back(edit self, purpose: Purpose, take buffer: List<u8>) {
  @spare[Int(purpose)].push(buffer)
}

pub locked port Buffers = Shelf { fetch, put_back }

default Buffers = Shelf {}
