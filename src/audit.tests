import system { FakeDisk }
import ./names { Name }
import ./rect { Coordinate }
import ./stitching { Shape }

with Fs, Disk, FileInfo, FileControl = FakeDisk.new()

fn box(left: Coordinate, bottom: Coordinate, right: Coordinate, top: Coordinate) -> Rect {
  Rect { left, bottom, right, top }
}

// A floor of 9 by 9, with a suite in its middle and another in its top right corner.
fn sample() -> Store {
  records.create("plan")

  var store = records.open("plan", :change)
  plan.add_floor(edit store, "f", 9, 9)

  var floor = plan.floor_named(edit store, "f")
  floor.add_suite(edit store, "a", box(3, 3, 6, 6))
  floor.add_suite(edit store, "b", box(8, 8, 9, 9))
  store
}

fn tile_at(edit store: Store, x: Int, y: Int) -> Tile {
  plan.floor_named(edit store, "f").tile_at(edit store, x, y)
}

fn problem(edit store: Store) -> Text {
  _ = check(edit store) catch Damaged(damage) { return damage.what }
  "none"
}

test "a sound plan passes" {
  var store = sample()
  expect check(edit store) == Totals { floors: 1, suites: 2, strips: 5 }
}

test "a gap and an overlap of the same area don't cancel out" {
  expect covers_once(box(0, 0, 3, 1), [box(0, 0, 2, 1), box(2, 0, 3, 1)])
  expect not covers_once(box(0, 0, 3, 1), [box(0, 0, 2, 1), box(1, 0, 2, 1)])
}

test "a strip that's been left in two parts is found" {
  (first, second, expected) = each(
    (box(0, 0, 4, 3), box(4, 0, 9, 3), "could be wider"),
    (box(0, 0, 9, 1), box(0, 1, 9, 3), "could be taller"),
  )

  var store = sample()
  whole = tile_at(edit store, 0, 0)
  _ = stitching.replace_tiles(edit store, [whole], [Shape { rect: first }, Shape { rect: second }])
  expect problem(edit store).ends_with(expected)
}

test "a lost record is found" {
  var store = sample()
  _ = names.save(edit store, "lost")
  expect problem(edit store) == "some record is lost, or is used twice"
}

test "any change to any field of any tile is found" {
  var store = sample()
  for tile in plan.floor_named(edit store, "f").all_tiles(edit store) {
    sound = store.read(tile.id, :tile)
    for field in 0..records.field_count {
      for value in 0..=store.count() {
        var changed = copy sound
        changed[field] = u32(value)
        store.write(tile.id, :tile, changed)
        expect (problem(edit store) == "none") == (changed == sound)
      }
    }

    tile.write(edit store)
  }
}
