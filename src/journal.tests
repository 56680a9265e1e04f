import system { FakeDisk }

with Fs, Disk, FileInfo, FileControl = FakeDisk.new()

// A change to three pages, which fills them with a mark.
fn marked_pages(mark: u8, stamp: u64) -> Pages {
  var pages = Pages()
  for number in [u32(2), 0, 5] {
    var bytes = List.filled(page_size, mark)
    page.seal(edit bytes, number, stamp)
    pages[number] = bytes
  }

  pages
}

fn change(mark: u8) -> Journal {
  seals = marked_pages(mark + 10, stamp: 99).values().map(bytes => page.seal_of(bytes))
  origin = Origin { file_size: (6 + Int(mark)) * page_size, seals }
  Journal { pages: marked_pages(mark, stamp: u64(mark)), origin }
}

fn plan_folder() -> io.Folder { io.Folder.open_or_create("plan") }

fn saved_bytes(saved: Journal) -> List<u8> {
  save(plan_folder(), saved.pages, saved.origin else panic("a new change has one"))
  io.read("plan/journal")
}

// The ways in which a disk can spoil a file. `from` picks a page of this journal or an earlier one.
type Mishap =
  | flip(at: u16, bits: u8)
  | cut(at: u16)
  | overwrite(slot: u8, from: u8)
  | insert(slot: u8, from: u8)
  | drop(slot: u8)
  | end_like_earlier(slot: u8)

fn Mishap.spoil(self, bytes: [u8], earlier: [u8], sealed: [List<u8>]) -> List<u8> {
  if bytes.size < page_size { return [] }

  starts = List.filled_by(bytes.size / page_size, slot => slot * page_size)
  match self {
    :flip(at, bits) => {
      // This counts from the end, so that small numbers reach what follows the pages.
      var flipped = copy bytes
      flipped[bytes.size - 1 - Int(at) % bytes.size] ^= bits
      flipped
    }
    :cut(at) => copy bytes[..bytes.size - Int(at) % bytes.size]
    :overwrite(slot, from) => {
      at = pick(starts, slot)
      concat([bytes[..at], pick(sealed, from), bytes[at + page_size..]])
    }
    :insert(slot, from) => {
      at = pick(starts, slot)
      concat([bytes[..at], pick(sealed, from), bytes[at..]])
    }
    :drop(slot) => {
      at = pick(starts, slot)
      concat([bytes[..at], bytes[at + page_size..]])
    }
    :end_like_earlier(slot) => {
      at = pick(starts, slot) + page_size
      concat([bytes[..at], earlier[min(at, earlier.size)..]])
    }
  }
}

fn pick<T: Copy>(items: [T], choice: u8) -> T { items[Int(choice) % items.size] }

test "a journal gives back just the change that was saved, or is refused" (mishaps: List<Mishap>) {
  (earlier, latest) = (saved_bytes(change(1)), saved_bytes(change(2)))
  sealed = change(2).pages.values() + change(1).pages.values()

  var bytes = copy latest
  for mishap in mishaps {
    bytes = mishap.spoil(bytes, earlier, sealed)
    io.save("plan/journal", bytes)
    if bytes == latest {
      expect load(plan_folder()) == change(2)
    } else if bytes == earlier {
      expect load(plan_folder()) == change(1)
    } else {
      expect load(plan_folder()) fails Damaged { what: "the journal isn't intact" }
    }
  }
}

test "a journal whose pages have changed places is refused" {
  saved = saved_bytes(change(1))
  (first, second) = (saved[..page_size], saved[page_size..2 * page_size])
  io.save("plan/journal", concat([second, first, saved[2 * page_size..]]))
  expect load(plan_folder()) fails Damaged { what: "the journal isn't intact" }
}

test "a journal that's cut where it looks like an earlier build's is refused" {
  io.make_folders("plan")
  io.save("plan/journal", concat([saved_bytes(change(1))[..page_size], u32(1).le_bytes()]))
  expect load(plan_folder()) fails Damaged { what: "the journal isn't intact" }
}

test "an earlier build's journal, which has no checksum, is read unless it has a page twice" {
  io.make_folders("plan")
  pages = marked_pages(1, no_stamp)
  [first, second, third] = pages.values() else panic("there are three")
  io.save("plan/journal", concat([first, second, third, u32(3).le_bytes()]))
  expect load(plan_folder()) == Journal { pages, origin: none }

  io.save("plan/journal", concat([first, first, third, u32(3).le_bytes()]))
  expect load(plan_folder()) fails Damaged { what: "the journal isn't intact" }
}
