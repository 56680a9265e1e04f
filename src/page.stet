// A page is the unit in which a plan is read, journaled and written. It ends with a seal, so that
// one that's damaged, in the wrong place or from another change is noticed.
import crc

pub const page_size = 4096
pub const seal_size = 16
pub const body_size = page_size - seal_size

const number_at = body_size + 8
const checksum_at = body_size + 12

// The stamp of every page that was written in format 1, which left those bytes unused.
pub const no_stamp: u64 = 0

// Tells one version of a page from any other. The stamp is that of the change that wrote it.
pub data Seal { stamp: u64, number: u32, checksum: u32 }

// The failure for a plan whose files don't hold what this program would have written.
pub data Damaged { what: Text }

// The page has this number, and the checksum of all that comes before the checksum.
pub spec fn is_intact(page: [u8], number: u32) -> Bool {
  page.size == 4096 and page.le32(4088) == number and page.le32(4092) == crc.crc32c(0, page[..4092])
}

// Each change has its own stamp. It's random, since a count would go up in step in two copies of a
// plan.
pub fn new_stamp() -> u64 { u64(1 + Random.below(Int.max_value())) }

// Fills in the last bytes of a page, once its body is final.
pub fn seal(edit page: [u8], number: u32, stamp: u64) {
  require page.size == page_size

  page.store_le64(body_size, stamp)
  page.store_le32(number_at, number)
  checksum = crc.crc32c(0, page[..checksum_at])
  page.store_le32(checksum_at, checksum)
}

// Returns the number that a page was sealed with, or none if the page isn't intact.
pub fn sealed_number(page: [u8]) -> u32? {
  if page.size != page_size { return none }
  if page.load_le32(checksum_at) != crc.crc32c(0, page[..checksum_at]) { return none }
  page.load_le32(number_at)
}

// Returns the seal that these bytes end with, without checking it.
pub fn seal_of(bytes: [u8]) -> Seal {
  require bytes.size >= seal_size

  at = bytes.size - seal_size
  Seal {
    stamp: bytes.load_le64(at),
    number: bytes.load_le32(at + 8),
    checksum: bytes.load_le32(at + 12),
  }
}

pub fn Seal.bytes(self) -> List<u8> {
  concat([@stamp.le_bytes(), @number.le_bytes(), @checksum.le_bytes()])
}

test "a change to any byte breaks the seal" (position: u16, flipped: u8, number: u32, stamp: u64) {
  var page = List.filled(page_size, u8(7))
  seal(edit page, number, stamp)
  expect seal_of(page) == Seal { ..seal_of(page), stamp, number }
  expect seal_of(page).bytes() == page[body_size..]

  page[Int(position) % page_size] ^= flipped
  expect sealed_number(page) == if flipped == 0 { number } else { none }
}

expect sealed_number(List.filled(page_size, u8(0))) is none
