// The names of floors and occupants. Each is saved as a chain of text records, so it can be any
// length. A text record has a link to the next, and then a piece of the name, padded with zeros.
import ./records { Id, Store, damaged, field_count, link }

// A name is one word, so that any line of output can be split at its spaces.
pub type Name = Text where is_word(it), "must be one word, with no control characters"

const piece_size = 4 * (field_count - 1)

fn is_word(text: Str) -> Bool {
  not text.is_empty() and text.chars.all(c => not c.is_space() and not c.is_unsafe_to_print())
}

// Returns the first record of the chain.
pub fn save(edit store: Store, name: Name) -> Id {
  var padded = copy name.bytes
  padded.grow_to(name.size.round_up(piece_size), 0)

  var next: Id? = none
  for piece in reverse 0..padded.size / piece_size {
    var fields = [link(next); field_count]
    for word in 1..field_count {
      fields[word] = padded.load_le32(piece * piece_size + 4 * word - 4)
    }

    id = store.allocate()
    store.write(id, :text, fields)
    next = id
  }

  next else panic("a name isn't empty")
}

pub fn load(edit store: Store, first: Id) -> Name {
  var padded = List<u8>()
  for id in chain(edit store, first) {
    fields = store.read(id, :text)
    for word in fields[1..] { padded.put_le32(word) }
  }

  text = padded[..padded.find_or_end(0)].utf8() else fail damaged(first, "isn't UTF-8")
  Name.of(text) else fail damaged(first, "isn't a name")
}

pub fn free(edit store: Store, first: Id) {
  for id in chain(edit store, first) { store.free(id) }
}

// Lists the records that hold a name.
pub fn chain(edit store: Store, first: Id) -> List<Id> {
  var ids = List<Id>(), next: Id? = first
  while next is some(id) {
    if ids.size >= store.count() { fail damaged(id, "is in a circle of text records") }
    ids.push(id)
    next = Id.of(store.read(id, :text)[0])
  }

  ids
}
