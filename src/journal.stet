// The journal holds the new version of every page that one change touches, then a checksum of them
// all, and then their count.
//
// It gets its name only once it's whole and synced, and that is the moment when the change happens.
// So a journal that isn't intact was damaged later, and is never mistaken for an unfinished one.
import io
import xxh
import ./page { Damaged, page_size }

// Sealed pages, by number.
pub type Pages = Map<u32, List<u8>>

const count_size = 4

pub fn path_in(folder: Path) -> Path { "{folder}/journal" }

pub fn save(folder: Path, pages: Pages) {
  claim if succeeds { io.save_with(durable: true) returned _ }

  io.save_with(path_in(folder), add => {
    for _, bytes in pages { add(bytes) }
    add(checksum(pages).le_bytes())
    add(u32(pages.size).le_bytes())
  })
}

// Any intact page passes its own check, so this is what shows that these pages belong together. It
// can't be a CRC, which comes out the same for every page that ends with its own.
fn checksum(pages: Pages) -> u32 {
  var hash = xxh.Xxh32.new()
  for _, bytes in pages { hash.add(bytes) }
  hash.digest()
}

// Returns the pages of the change that an earlier run saved and didn't finish, if there is one.
pub fn load(folder: Path) -> Pages? {
  claim if succeeds and result is not none { io.sync(folder) returned _ }
  claim if succeeds and result is some(pages) {
    every number, bytes in pages { page.is_intact(bytes, number) }
  }

  saved = io.read(path_in(folder)) catch io.Error { reason: :missing, .. } { return none }
  pages = parse(saved) else fail Damaged { what: "the journal isn't intact" }

  // That run may have died before the journal's name was durable.
  io.sync(folder)
  pages
}

fn parse(saved: [u8]) -> Pages? {
  count = try saved.le32(saved.size - count_size)
  pages_end = Int(count) * page_size
  saved_checksum = try saved.slice(pages_end, saved.size - count_size)

  var pages = Pages()
  for bytes in saved[..pages_end].chunks(page_size) {
    pages[try page.sealed_number(bytes)] = copy bytes
  }

  if pages.size != count { return none }

  // Earlier builds saved no checksum, and their changes still have to be finished.
  if not saved_checksum.is_empty() and saved_checksum != checksum(pages).le_bytes() { return none }
  pages
}

// This needs no sync. If a power cut brings the journal back, its pages are just written again, and
// the next change replaces it before any page is changed.
pub fn discard(folder: Path) { io.remove(path_in(folder), durable: false) }
