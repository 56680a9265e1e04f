import system { FakeDisk }
import ./helpers { box, new_store, saved_floor }
import ./names { Name }
import ./occupants { Purpose }
import ./records { Kind }
import ./stitching { Shape }
import ./walker { Walker }

with Fs, Disk, FileInfo, FileControl = FakeDisk.new()

// A floor of 9 by 9, with a suite in its middle and another in its top right corner.
fn sample() -> Store {
  var store = new_store()
  plan.add_floor(edit store, "f", 9, 9)

  var floor = saved_floor(edit store, "f")
  floor.add_occupant(edit store, :suite, "a", box(3, 3, 6, 6))
  floor.add_occupant(edit store, :suite, "b", box(8, 8, 9, 9))
  store
}

fn tile_at(edit store: Store, x: Int, y: Int) -> Tile {
  saved_floor(edit store, "f").tile_at(edit store, x, y)
}

fn problem(edit store: Store) -> Text {
  _ = check(edit store) catch Damaged(damage) { return damage.what }
  "none"
}

test "a sound plan passes" {
  var store = sample()
  expect check(edit store) == Totals { floors: 1, suites: 2, strips: 5 }
}

test "a corridor or a core isn't counted as a suite, and is damage if it has no name" {
  (purpose, kind) = each((Purpose.corridor, Kind.corridor), (Purpose.core, Kind.core))
  var store = sample(), floor = saved_floor(edit store, "f")
  floor.add_occupant(edit store, purpose, "c", box(0, 3, 3, 6))
  expect check(edit store) == Totals { floors: 1, suites: 2, strips: 4 }

  id = tile_at(edit store, 0, 3).id
  var fields = store.read(id, kind)
  fields[4] = 0
  store.write(id, kind, fields)
  expect problem(edit store).ends_with("is a {purpose.name} with no name")
}

test "a gap and an overlap of the same area don't cancel out" {
  expect covers_once(box(0, 0, 3, 1), [box(0, 0, 2, 1), box(2, 0, 3, 1)])
  expect not covers_once(box(0, 0, 3, 1), [box(0, 0, 2, 1), box(1, 0, 2, 1)])
}

test "a strip that's been left in two parts is found" {
  (first, second, expected) = each(
    (box(0, 0, 4, 3), box(4, 0, 9, 3), "could be wider"),
    (box(0, 0, 9, 1), box(0, 1, 9, 3), "could be taller"),
  )

  var store = sample()
  whole = tile_at(edit store, 0, 0)
  var guide = Walker(whole.id)
  _ = stitching.replace_tiles(
    edit store,
    edit guide,
    [whole],
    [Shape { rect: first }, Shape { rect: second }],
  )
  expect problem(edit store).ends_with(expected)
}

test "a lost record is found" {
  var store = sample()
  _ = names.save(edit store, "lost")
  expect problem(edit store) == "some record is lost, or is used twice"
}

test "any change to any field of any tile is found" {
  var store = sample()
  for tile in saved_floor(edit store, "f").all_tiles(edit store) {
    sound = store.read(tile.id, :tile)
    for field in 0..records.field_count {
      for value in 0..=store.count() {
        var changed = copy sound
        changed[field] = u32(value)
        store.write(tile.id, :tile, changed)
        expect (problem(edit store) == "none") == (changed == sound)
      }
    }

    tile.write(edit store)
  }
}

// Gives an entry the text and the hash of another in its directory, as a slip in an edit might.
fn copy_name(edit store: Store, listed: Directory) {
  [(first_id, first), (second_id, second)] = listed.entries(edit store) else panic("there are two")
  text = store.read(first.name, :text)
  store.write(second.name, :text, text)

  var fields = store.read(second_id, :entry)
  fields[0] = store.read(first_id, :entry)[0]
  store.write(second_id, :entry, fields)
}

test "two suites of one name are found" {
  var store = sample()
  suites = saved_floor(edit store, "f").occupants
  copy_name(edit store, suites)
  expect problem(edit store).ends_with("can't be found by its name")
}

test "two floors of one name are found" {
  var store = sample()
  plan.add_floor(edit store, "g", 9, 9)
  copy_name(edit store, plan.floor_directory(store))
  expect problem(edit store).ends_with("can't be found by its name")
}

test "a name that has changed since it was listed is found" {
  var store = sample()
  name = tile_at(edit store, 3, 3).occupant?.name else panic("it's a suite")
  store.write(name, :text, [0, u32('z'), 0, 0, 0, 0, 0, 0, 0])
  expect problem(edit store).ends_with("can't be found by its name")
}

test "a record that's used twice is found, even if a lost one makes up the count" {
  var store = sample()
  plan.add_floor(edit store, "a", 1, 1)

  // The floor takes the text record of the suite that has the same name, and its own is lost.
  shared_name = tile_at(edit store, 3, 3).occupant?.name else panic("it's a suite")
  for (id, entry) in plan.floor_directory(store).entries(edit store) {
    if names.load(edit store, entry.name) != "a" { continue }
    var fields = store.read(id, :entry)
    fields[1] = shared_name
    store.write(id, :entry, fields)
  }

  expect problem(edit store) == "some record is lost, or is used twice"
}

test "any change to a link of an entry, a name or a free record is found" {
  kind = each(Kind.entry, Kind.text, Kind.free)
  link_fields: List<Int> = if kind is :entry { [1, 2, 3, 4] } else { [0] }

  var store = sample(), tried = 0
  for spare in [store.allocate(), store.allocate()] { store.free(spare) }
  for id in 1..u32(store.count()) {
    sound = store.read(id, kind) catch Damaged(_) { continue }
    for field in link_fields {
      for value in 0..=store.count() {
        var changed = copy sound
        changed[field] = u32(value)
        store.write(id, kind, changed)
        expect (problem(edit store) == "none") == (changed == sound)
      }
    }

    store.write(id, kind, sound)
    tried += 1
  }

  expect tried >= 2
}
