// Reads a plan's pages on demand, and saves the changed ones all together or not at all.
import io
import ./journal { Journal, Origin, Pages }
import ./page { Damaged, Seal, no_stamp, page_size }

const file_name = "pages"
const default_cache_pages = 16_384  // 64 MiB

pub type Access = query | change

// The folder is missing, or `create` didn't get as far as saving a page in it.
pub data NoPlan {}

// The folder's journal is of a change to some other file, or to another version of this one.
pub data StrayJournal {}

pub type Pager {
  _lock: io.Lock,
  // This stays the same folder, wherever its path leads later.
  folder: io.Folder,
  file: io.File,
  // The pages that are newer than the file's. They stay in memory until `write_back`.
  changed: Pages = Map(),
  // Copies of some of the file's other pages.
  cached: Pages = Map(),
  cache_pages: Int,
  // The seals of the pages that have been read since the file was last written, for the journal.
  seals_read: Map<u32, Seal> = Map(),
  pub readonly pages_read: Int = 0,
}

// Makes a plan that has only page 0, and fails if the folder already has a plan.
pub fn create(path: Path, take first_page: List<u8>) {
  folder = io.Folder.open_or_create(path)
  _lock = folder.lock()

  // Another plan's journal would be replayed into this one.
  if folder.exists(journal.file_name) { fail folder.error(journal.file_name, :exists) }

  page.seal(edit first_page, 0, page.new_stamp())
  folder.save_new(file_name, first_page)
}

// Waits its turn: queries share a plan, and a change has it alone. If an earlier run left a
// journal, a change finishes its work first, and a query reads the journal's pages in place of the
// file's. Both fail if it's a stray.
pub fn open(path: Path, access: Access, cache_pages: Int = default_cache_pages) -> Pager {
  // No command gets a plan that has a journal, unless that belongs to it.
  claim if succeeds { journal.load returned none or Pager.owns returned true }

  folder = open_folder(path, access) catch io.Error { reason: :missing | :not_folder, .. } {
    fail NoPlan {}
  }

  if not folder.exists(file_name) { fail NoPlan {} }

  lock = folder.lock(shared: access is :query)
  file = match access {
    :query => folder.open(file_name)
    :change => folder.open_to_write(file_name, create: false)
  }

  var pager = Pager { _lock: lock, folder, file, cache_pages }
  if journal.load(pager.folder) is some(found) {
    if not pager.owns(found) { fail StrayJournal {} }

    pager.changed = take found.pages
    if access is :change {
      pager.cut_journaled_tail()
      pager.write_back()
    }
  }

  pager
}

fn open_folder(path: Path, access: Access) -> io.Folder {
  match access {
    :query => io.Folder.open_to_read(path)
    :change => io.Folder.open_to_edit(path)
  }
}

// Whether the file may be the one that this change began from, with any part of it written. Every
// change stamps page 0, so that page settles it if it's intact and was stamped before. The other
// pages and the size are for when it's torn, or is in format 1.
fn Pager.owns(edit self, found: Journal) -> Bool {
  // A build that wrote format 1 can't have begun from a stamped page.
  origin = found.origin else return not found.pages.keys().any(number => @is_stamped(number))

  // The change and its recovery move the file's end only within the journal's pages.
  untouched_size = size_before_tail(origin.file_size, found.pages)
  if size_before_tail(@file.size(), found.pages) != untouched_size { return false }

  origin.seals.all(before => {
    after = found.pages.get(before.number).map(bytes => page.seal_of(bytes))
    now = @intact_seal(before.number)
    now is none or now == before or now == after
  })
}

fn Pager.is_stamped(edit self, number: u32) -> Bool {
  @intact_seal(number) is some(seal) and seal.stamp != no_stamp
}

// Returns none if the file's page is torn or missing, since it may then have been any version.
fn Pager.intact_seal(edit self, number: u32) -> Seal? {
  page.seal_of(@read_page(number) catch Damaged(_) { return none })
}

// Passes a page's bytes to `look`, and returns its answer.
pub fn Pager.with_page<T: Owned>(edit self, number: u32, look: fn([u8]) -> T) -> T {
  if @changed.get(number) is some(bytes) { return look(bytes) }
  if @cached.get(number) is some(bytes) { return look(bytes) }

  bytes = @read_page(number)
  answer = look(bytes)
  if @cached.size >= @cache_pages { @cached.clear() }
  @cached[number] = bytes
  answer
}

// Changes some of a page's body, in memory.
pub fn Pager.write(edit self, number: u32, at: Size, bytes: [u8]) {
  require at + bytes.size <= page.body_size
  claim if succeeds { @pages_changed() > 0 }

  if not @changed.has(number) {
    current = @cached.swap_remove(number) else @read_page(number)
    @changed[number] = current
  }

  edit target = @changed.get(number) else panic("it was just added")
  target[at..at + bytes.size].copy_from(bytes)
}

// Starts a page of zeros, after the plan's last one.
pub fn Pager.add_page(edit self, number: u32) { @changed[number] = List.filled(page_size, u8(0)) }

pub fn Pager.pages_changed(self) -> Size { @changed.size }

fn Pager.read_page(edit self, number: u32) -> List<u8> {
  claim if succeeds { page.is_intact(result, number) }

  @pages_read += 1
  bytes = @file.read_exact(Int(number) * page_size, page_size)
    else fail Damaged { what: "page {number} is missing" }
  if page.sealed_number(bytes) != number { fail Damaged { what: "page {number} isn't intact" } }
  @seals_read[number] = page.seal_of(bytes)
  bytes
}

// How far a commit got. Either way the change is durable, and every later command sees it.
pub type Committed = written | only_in_journal(io.Error)

pub fn Pager.commit(take self) -> Committed {
  // The file isn't touched until the journal is safe.
  claim before io.File.write_at(_, _, _) { journal.save returned _ }
  claim if succeeds and not (old @changed).is_empty() { journal.save returned _ }

  if @changed.is_empty() { return :written }
  @save_journal()
  @write_back() catch e { return :only_in_journal(e) }
  :written
}

fn Pager.save_journal(edit self) {
  // Page 0 is part of every change, so that its stamp stands for the whole file.
  @write(0, 0, [])

  stamp = page.new_stamp()
  for number, edit bytes in @changed { page.seal(edit bytes, number, stamp) }
  journal.save(@folder, @changed, Origin { file_size: @file.size(), seals: @seals_read.values() })
}

// An earlier run's sync may have failed. Space that the file had just gained then stays lost, even
// if it's written and synced again, until it has been cut off. All of it is in the journal.
fn Pager.cut_journaled_tail(self) {
  claim before io.File.resize(_, kept) {
    last io.File.size returned size and kept == size_before_tail(size, @changed)
  }

  size = @file.size()
  kept = size_before_tail(size, @changed)
  if kept < size { @file.resize(kept) }
}

// Returns a file's size without the run of pages at its end that the journal holds.
fn size_before_tail(size: Int, journaled: Pages) -> Int {
  // Nothing is cut off unless the journal can put it back.
  claim every at in result..size {
    u32.of(at / page_size) is some(number) and journaled.has(number)
  }

  var kept = size
  while kept > 0 and u32.of((kept - 1) / page_size) is some(last) and journaled.has(last) {
    kept = Int(last) * page_size
  }

  kept
}

// Copies the journal's pages to their places. It's safe to do that again after a crash.
fn Pager.write_back(edit self) {
  // The journal stays until every write has succeeded, and has then been synced.
  claim before io.Folder.remove(_, _, _) {
    io.File.write_at never failed and io.File.sync returned _
  }

  claim before io.File.write_at(_, _, _) { io.File.sync never called }

  // Page 0 goes first, so that a file that a kill leaves half written has this change's stamp.
  for number in @changed.keys().sorted() {
    @file.write_at(Int(number) * page_size, @changed.get(number) else panic("it's a key"))
  }

  @file.sync()
  journal.discard(@folder)
  @changed.clear()
  @seals_read.clear()
}
