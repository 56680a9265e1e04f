import system { FakeDisk }
import ./helpers { new_store }

with Fs, Disk, FileInfo, FileControl = FakeDisk.new()

fn add_numbered(edit store: Store) -> Id {
  id = store.allocate()
  store.write(id, :text, [u32(id); field_count])
  id
}

test "records last, across pages" {
  var store = new_store()
  for _ in 0..3 * records_per_page { store.set_root(add_numbered(edit store)) }
  _ = store.commit()

  var again = open("plan", :query)
  expect again.root() == Id(3 * records_per_page)
  for id in 1..again.count() { expect again.read(u32(id), :text) == [u32(id); field_count] }
}

test "freed records are used again before the plan grows, even by a later run" {
  var store = new_store()
  ids = List.filled_by(3, _ => add_numbered(edit store))
  store.free(ids[0])
  store.free(ids[2])
  _ = store.commit()

  var again = open("plan", :change)
  expect again.free_records() == [3, 1]
  expect List.filled_by(3, _ => add_numbered(edit again)) == [3, 1, 4]
}

test "a link to a freed record, or past the end, is damage" {
  var store = new_store()
  id = add_numbered(edit store)
  store.free(id)
  expect store.read(id, :text) fails Damaged { .. }
  expect store.read(2, :text) fails Damaged { what: "record 2 is past the end" }
}

test "a plan in another version of the format is refused" {
  create("plan")

  var pages = pager.open("plan", :change)
  pages.write(0, 4, [4])
  _ = pages.commit()
  expect open("plan", :query) fails OtherVersion { version: 4 }
}
