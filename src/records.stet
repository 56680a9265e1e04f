// Divides a plan's pages into numbered records of one size, and reuses those that are freed.
//
// A record is ten little-endian u32s: its kind, and nine fields whose meaning depends on the kind.
// Record 0 is the header, so a field that links to a record holds 0 for "none".
import ./journal
import ./page { Damaged }
import ./pager { Access, Committed, Pager }

pub type Id = u32 where it > 0
pub type Fields = [u32; field_count]

// The codes are saved in plans, so they can't change.
pub table Kind | code: u32 {
  header       | 0x524f_4c46  // "FLOR", to mark the file as a plan
  free         | 1
  text         | 2
  entry        | 3
  floor        | 4
  tile         | 5  // a vacant strip or a suite
  corridor     | 6
  core         | 7
}

pub const field_count = 9
const record_size = 4 * (1 + field_count)
const records_per_page = page.body_size / record_size

// Format 2 gave pages their stamps, and format 3 added corridors and cores. An older plan moves to
// this one with its next change, which keeps out the builds that know nothing of those.
const format_version = 3

pub data OtherVersion { version: u32 }
pub data OutOfRecords {}

data Header {
  count: Id = 1,  // How many records there are, free or not, and so the next new one's id.
  first_free: Id? = none,
  root: Id? = none,
}

// An open plan, and the changes that have been made to it and not yet committed.
pub type Store { pub readonly pager: Pager, header: Header }

// The calls so far have changed neither a record nor the header.
pub spec fn is_untouched() -> Bool {
  Store.write never called and Store.allocate never called and Store.set_root never called
}

// Returns the field that stands for a link. `Id.of` turns it back.
pub fn link(id: Id?) -> u32 {
  if id is some(linked) { linked } else { 0 }
}

pub fn damaged(id: u32, problem: Str) -> Damaged { Damaged { what: "record {id} {problem}" } }

fn encode(kind: Kind, fields: Fields) -> [u8; record_size] {
  var bytes = [u8(0); record_size]
  bytes.store_le32(0, kind.code)
  for index in 0..field_count { bytes.store_le32(4 + 4 * index, fields[index]) }
  bytes
}

// Returns none if the record is of another kind.
fn decode(bytes: [u8], kind: Kind) -> Fields? {
  require bytes.size == record_size

  if bytes.load_le32(0) != kind.code { return none }
  var fields = [u32(0); field_count]
  for index in 0..field_count { fields[index] = bytes.load_le32(4 + 4 * index) }
  fields
}

fn Header.fields(self) -> Fields {
  [format_version, @count, link(@first_free), link(@root), 0, 0, 0, 0, 0]
}

pub fn create(path: Path) {
  var first_page = List.filled(page.page_size, u8(0))
  first_page[..record_size].copy_from(encode(:header, Header {}.fields()))
  pager.create(path, first_page)
}

pub fn open(path: Path, access: Access) -> Store {
  var store = Store { pager: pager.open(path, access), header: Header {} }
  fields = store.read(0, :header)
  if not (1 <= fields[0] <= format_version) { fail OtherVersion { version: fields[0] } }

  count = Id.of(fields[1]) else fail damaged(0, "says that there are no records")
  store.header = Header { count, first_free: Id.of(fields[2]), root: Id.of(fields[3]) }
  store
}

pub fn Store.commit(take self) -> Committed {
  claim if succeeds { journal.save returned _ }

  @write(0, :header, @header.fields())
  (take @pager).commit()
}

// How many records there are, free or not. A walk that takes more steps is going round in a circle.
pub fn Store.count(self) -> Int { @header.count }

// The record from which all the others in use are reached.
pub fn Store.root(self) -> Id? { @header.root }
pub fn Store.set_root(edit self, root: Id?) { @header.root = root }

pub fn Store.read(edit self, id: u32, kind: Kind) -> Fields {
  @read_if(id, kind) else fail damaged(id, "isn't the {kind.name} record that a link expects")
}

// Returns none if the record is of another kind.
pub fn Store.read_if(edit self, id: u32, kind: Kind) -> Fields? {
  if id >= @header.count { fail damaged(id, "is past the end") }
  at = Int(id % records_per_page) * record_size
  @pager.with_page(id / records_per_page, bytes => decode(bytes[at..at + record_size], kind))
}

pub fn Store.write(edit self, id: u32, kind: Kind, fields: Fields) {
  require id < @header.count

  at = Int(id % records_per_page) * record_size
  @pager.write(id / records_per_page, at, encode(kind, fields))
}

// Returns a record for the caller to write. The one that was freed last is taken first, so an edit
// mostly stays on the pages of the records that were freed just before.
pub fn Store.allocate(edit self) -> Id {
  if @header.first_free is some(id) {
    @header.first_free = Id.of(@read(id, :free)[0])
    return id
  }

  id = @header.count
  @header.count = id.checked_add(1) else fail OutOfRecords {}
  if id % records_per_page == 0 { @pager.add_page(id / records_per_page) }
  id
}

pub fn Store.free(edit self, id: Id) {
  @write(id, :free, [link(@header.first_free), 0, 0, 0, 0, 0, 0, 0, 0])
  @header.first_free = id
}

pub fn Store.free_records(edit self) -> List<Id> {
  var ids = List<Id>(), next = @header.first_free
  while next is some(id) {
    if ids.size >= @count() { fail damaged(id, "is in a circle of free records") }
    ids.push(id)
    next = Id.of(@read(id, :free)[0])
  }

  ids
}

pub proof fn a_record_reads_back(kind: Kind, other: Kind, fields: Fields) {
  claim decode(encode(kind, fields), other) == if other == kind { fields } else { none }
}
