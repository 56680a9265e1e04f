import system { FakeDisk }

with Fs, Disk, FileInfo, FileControl = FakeDisk.new()

fn create_blank() { create("plan", List.filled(page_size, u8(0))) }

// Writes the mark on three pages, adding the last two.
fn marked(mark: u8) -> Pager {
  var pager = open("plan", :change)
  pager.add_page(1)
  pager.add_page(2)
  for number in 0..3 { pager.write(u32(number), 9, [mark]) }
  pager
}

fn marks(access: Access) -> List<u8> {
  var pager = open("plan", access, cache_pages: 2)
  [0, 1, 2].map(number => pager.with_page(u32(number), bytes => bytes[9]))
}

// Leaves things as a run does that dies right after it has saved its journal.
fn leave_journal(mark: u8) {
  var pager = marked(mark)
  pager.save_journal()
}

// The same, but the run dies a moment sooner: the journal has its name, and that isn't durable yet.
fn leave_unsynced_journal(mark: u8) {
  leave_journal(mark)
  io.rename("plan/journal", "plan/unnamed")
  io.rename("plan/unnamed", "plan/journal", durable: false)
}

test "only what's committed is kept" {
  create_blank()
  expect marked(1).commit() is :written
  _ = marked(2)
  expect marks(:query) == [1, 1, 1]
  expect io.list_names("plan") == ["pages"]
}

test "a full cache forgets no change" {
  create_blank()
  _ = marked(1).commit()

  var pager = open("plan", :change, cache_pages: 1)
  pager.write(0, 9, [5])
  expect [1, 2, 1, 0].map(number => pager.with_page(u32(number), bytes => bytes[9])) == [1, 1, 1, 5]
  expect pager.cached.size == 1 and pager.pages_read == 4
}

test "a power cut leaves every page old or every page new" {
  create_blank()
  _ = marked(1).commit()

  Disk.garbles_torn_writes = each(false, true)
  Disk.power_loss_after = each(0..14)
  is_committed = {
    _ = marked(2).commit()
    true
  } catch _ {
    false
  }

  Disk.restart(each(0..10))

  found = marks(:query)
  expect found == [2, 2, 2] or (found == [1, 1, 1] and not is_committed)
  expect marks(:change) == found
}

test "a kill, and then a power cut during recovery, leave every page old or every page new" {
  create_blank()
  _ = marked(1).commit()
  leave_unsynced_journal(2)

  Disk.garbles_torn_writes = each(false, true)
  Disk.power_loss_after = each(0..8)
  _ = marks(:change) catch io.Error(_) { [] }
  Disk.restart(each(0..10))

  found = marks(:query)
  expect found == [2, 2, 2] or found == [1, 1, 1]
  expect marks(:change) == found
}

test "a killed run's change that a query has seen survives a power cut" {
  create_blank()
  _ = marked(1).commit()
  leave_unsynced_journal(2)

  expect marks(:query) == [2, 2, 2]
  Disk.restart(0)
  expect marks(:query) == [2, 2, 2]
}

test "a query reads through a journal, and a change finishes it" {
  create_blank()
  leave_journal(3)
  expect marks(:query) == [3, 3, 3] and io.exists("plan/journal")
  expect marks(:change) == [3, 3, 3] and not io.exists("plan/journal")
}

test "a change that only the journal has room for is kept, and is finished once there's room" {
  create_blank()
  Fs.free_bytes = 4 * page_size
  expect marked(4).commit() is :only_in_journal(io.Error { reason: :full, .. })
  expect marks(:query) == [4, 4, 4]
  expect marks(:change) fails io.Error { reason: :full, .. }

  Fs.free_bytes = 9 * page_size
  expect marks(:change) == [4, 4, 4] and not io.exists("plan/journal")
}

test "new pages whose sync failed are still saved by the change that finishes the journal" {
  create_blank()
  leave_journal(3)

  // The folder's sync succeeds, and then the pages' own fails.
  Disk.syncs_before_failure = 1
  expect marks(:change) fails io.Error { path: "plan/pages", .. }
  Disk.syncs_before_failure = none

  expect marks(:change) == [3, 3, 3] and not io.exists("plan/journal")
  io.sync("plan")
  Disk.restart(0)
  expect marks(:query) == [3, 3, 3]
}

test "a commit whose last sync failed survives a power cut at any point of its recovery" {
  create_blank()

  // The journal's sync and the folder's succeed.
  pager = marked(3)
  Disk.syncs_before_failure = 2
  expect pager.commit() is :only_in_journal(_)
  Disk.syncs_before_failure = none

  Disk.shows_freed_blocks = each(false, true)
  Disk.power_loss_after = each(0..9)
  _ = marks(:change) catch io.Error(_) { [] }
  Disk.restart(each(0..10))
  expect marks(:query) == [3, 3, 3] and marks(:change) == [3, 3, 3]
}

test "recovery keeps the pages that aren't in the journal" {
  create_blank()
  _ = marked(1).commit()

  changed = each(0..3)
  var pager = open("plan", :change)
  pager.write(u32(changed), 9, [2])
  Disk.syncs_before_failure = 2
  expect pager.commit() is :only_in_journal(_)
  Disk.syncs_before_failure = none

  expect marks(:change) == List.filled_by(3, number => if number == changed { u8(2) } else { 1 })
}

test "a damaged journal is refused" {
  create_blank()
  leave_journal(3)

  saved = io.read("plan/journal")
  var flipped = copy saved
  flipped[5000] ^= 1
  io.save("plan/journal", each(flipped, copy saved[..page_size], copy saved[page_size..], []))
  expect marks(each(:query, :change)) fails Damaged { what: "the journal isn't intact" }
}

test "a journal that has an intact page in place of one of its own is refused, and is kept" {
  create_blank()
  _ = marked(1).commit()
  leave_journal(2)

  // Its second page becomes a copy of its first, or the same page from before the change.
  before = io.read("plan/pages")
  var saved = io.read("plan/journal")
  stray = each(copy saved[..page_size], copy before[2 * page_size..])
  saved[page_size..2 * page_size].copy_from(stray)
  io.save("plan/journal", saved)

  expect marks(each(:query, :change)) fails Damaged { what: "the journal isn't intact" }
  expect io.read("plan/journal") == saved and io.read("plan/pages") == before
}

// Saves the journal of a change to one page, and returns it.
fn journal_for(number: u32) -> List<u8> {
  var pager = open("plan", :change)
  pager.write(number, 9, [7])
  pager.save_journal()

  saved = io.read("plan/journal")
  io.remove("plan/journal")
  saved
}

fn expect_stray(stray: [u8]) {
  io.save("plan/journal", stray)
  before = io.read("plan/pages")
  for access in Access.all { expect marks(access) fails StrayJournal {} }
  expect io.read("plan/journal") == stray and io.read("plan/pages") == before
}

test "a new plan's journal is a stray beside another new plan" {
  create_blank()
  stray = journal_for(0)
  io.remove("plan/pages")
  create_blank()
  expect_stray(stray)
}

test "a journal is a stray beside any part of a change to other pages" {
  create_blank()
  _ = marked(1).commit()
  (stray, before) = (journal_for(1), io.read("plan/pages"))

  var pager = open("plan", :change)
  pager.write(2, 9, [2])
  Disk.failing_changes = [each(0..12)]
  _ = pager.commit() catch io.Error(_) { :written }
  Disk.failing_changes = []
  if io.read("plan/pages") != before { expect_stray(stray) }
}

test "if page 0 is torn, another page or the file's size can still show up a stray" {
  create_blank()
  _ = marked(1).commit()
  (stray, own) = (journal_for(1), io.read("plan/pages"))
  _ = marked(2).commit()

  var pages = each(io.read("plan/pages"), copy own[..2 * page_size], own + own)
  pages[9] ^= 0xff
  io.save("plan/pages", pages)
  expect_stray(stray)
}

test "a journal is a stray beside the empty file that a failed copy leaves" {
  create_blank()
  _ = marked(1).commit()
  stray = journal_for(1)
  io.save("plan/pages", [])
  expect_stray(stray)
}

test "a page that's in the wrong place, or cut off, is refused" {
  create_blank()
  _ = marked(1).commit()

  saved = io.read("plan/pages")
  io.save("plan/pages", concat([saved[..page_size], saved[..page_size]]))
  expect marks(:query) fails Damaged { what: "page 1 isn't intact" }
  io.save("plan/pages", saved[..saved.size - 1])
  expect marks(:query) fails Damaged { what: "page 2 is missing" }
}

test "a plan isn't created over another, or over its journal" {
  create_blank()
  expect create_blank() fails io.Error { reason: :exists, .. }
  leave_journal(3)
  io.remove("plan/pages")
  expect create_blank() fails io.Error { reason: :exists, .. }
}
