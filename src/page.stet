// A page is the unit in which a plan is read, journaled and written. It ends with its own number
// and a checksum, so that one that's damaged, or in the wrong place, is noticed.
import crc

pub const page_size = 4096
pub const body_size = page_size - 8

const number_at = body_size
const checksum_at = body_size + 4

// The failure for a plan whose files don't hold what this program would have written.
pub data Damaged { what: Text }

// The page has this number, and the checksum of all that comes before the checksum.
pub spec fn is_intact(page: [u8], number: u32) -> Bool {
  page.size == 4096 and page.le32(4088) == number and page.le32(4092) == crc.crc32c(0, page[..4092])
}

// Fills in the last bytes of a page, once its body is final.
pub fn seal(edit page: [u8], number: u32) {
  require page.size == page_size

  page.store_le32(number_at, number)
  checksum = crc.crc32c(0, page[..checksum_at])
  page.store_le32(checksum_at, checksum)
}

// Returns the number that a page was sealed with, or none if the page isn't intact.
pub fn sealed_number(page: [u8]) -> u32? {
  if page.size != page_size { return none }
  if page.load_le32(checksum_at) != crc.crc32c(0, page[..checksum_at]) { return none }
  page.load_le32(number_at)
}

test "a change to any byte breaks the seal" (position: u16, flipped: u8, number: u32) {
  var page = List.filled(page_size, u8(7))
  seal(edit page, number)
  page[Int(position) % page_size] ^= flipped
  expect sealed_number(page) == if flipped == 0 { number } else { none }
}

expect sealed_number(List.filled(page_size, u8(0))) is none
