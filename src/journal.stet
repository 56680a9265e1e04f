// The journal holds the new version of every page that one change touches, then a checksum of them
// all and of their origin, then that origin, and last the count of pages.
//
// It gets its name only once it's whole and synced, and that is the moment when the change happens.
// So a journal that isn't intact was damaged later, and is never mistaken for an unfinished one.
import io
import xxh
import ./page { Damaged, Seal, no_stamp, page_size, seal_size }

// Sealed pages, by number.
pub type Pages = Map<u32, List<u8>>

// The file that a change began from: its size, and the seals of the pages that the change read.
pub data Origin { file_size: Int, seals: List<Seal> }

// A change in format 1 has no origin.
pub data Journal { pages: Pages, origin: Origin? }

pub const file_name = "journal"

const checksum_size = 4
const file_size_size = 8
const count_size = 4

pub fn save(folder: io.Folder, pages: Pages, origin: Origin) {
  claim if succeeds { io.Folder.save_with(durable: true) returned _ }

  origin_bytes = origin.bytes()
  folder.save_with(file_name, add => {
    for _, bytes in pages { add(bytes) }
    add(checksum(pages, origin_bytes).le_bytes())
    add(origin_bytes)
    add(u32(pages.size).le_bytes())
  })
}

fn Origin.bytes(self) -> List<u8> {
  concat([u64(@file_size).le_bytes(), @seals.flat_map(seal => seal.bytes())])
}

fn parse_origin(bytes: [u8]) -> Origin? {
  file_size = try Int.of(try bytes.le64(0))
  var seals = List<Seal>()
  for seal in bytes[file_size_size..].chunks(seal_size) {
    if seal.size < seal_size { return none }
    seals.push(page.seal_of(seal))
  }

  Origin { file_size, seals }
}

// Any intact page passes its own check, so this is what shows that these pages belong together. It
// can't be a CRC, which comes out the same for every page that ends with its own.
fn checksum(pages: Pages, origin_bytes: [u8]) -> u32 {
  var hash = xxh.Xxh32.new()
  for _, bytes in pages { hash.add(bytes) }
  hash.add(origin_bytes)
  hash.digest()
}

// Returns the change that an earlier run saved and didn't finish, if there is one.
pub fn load(folder: io.Folder) -> Journal? {
  claim if succeeds and result is not none { io.Folder.sync(_, "") returned _ }
  claim if succeeds and result is some(found) {
    every number, bytes in found.pages { page.is_intact(bytes, number) }
  }

  saved = folder.read(file_name) catch io.Error { reason: :missing, .. } { return none }
  found = parse(saved) else fail Damaged { what: "the journal isn't intact" }

  // That run may have died before the journal's name was durable.
  folder.sync()
  found
}

fn parse(saved: [u8]) -> Journal? {
  count = try saved.le32(saved.size - count_size)
  pages_end = Int(count) * page_size
  trailer = try saved.slice(pages_end, saved.size - count_size)

  var pages = Pages()
  for bytes in saved[..pages_end].chunks(page_size) {
    pages[try page.sealed_number(bytes)] = copy bytes
  }

  if pages.size != count { return none }

  // Format 1 had no stamps and no origin, and at first no checksum either.
  is_format_1 = pages.all((_, bytes) => page.seal_of(bytes).stamp == no_stamp)
  if is_format_1 and trailer.is_empty() { return Journal { pages, origin: none } }

  origin_bytes = try trailer.slice(checksum_size, trailer.size)
  if trailer.le32(0) != checksum(pages, origin_bytes) { return none }
  Journal { pages, origin: if is_format_1 { none } else { try parse_origin(origin_bytes) } }
}

// This needs no sync. If a power cut brings the journal back, its pages are just written again, and
// the next change replaces it before any page is changed.
pub fn discard(folder: io.Folder) { folder.remove(file_name, durable: false) }
