// Reads a whole plan and checks its rules. It fails with the first damage that it finds.
import ./directory { Directory, Entry }
import ./floors { Floor }
import ./names
import ./page { Damaged }
import ./plan
import ./rect { Rect }
import ./records { Id, Store, damaged }
import ./tiles { Side, Tile }

pub data Totals { floors: Int = 0, suites: Int = 0, strips: Int = 0 }

pub fn check(edit store: Store) -> Totals {
  var totals = Totals {}, reached = store.free_records()
  for entry in check_directory(edit store, plan.floor_directory(store), edit reached) {
    var floor = floors.read(edit store, entry.target)
    all = floor.all_tiles(edit store)
    if not covers_once(floor.bounds, all.map(tile => tile.rect)) {
      fail damaged(floor.id, "is a floor that isn't covered exactly once")
    }

    check_links(edit store, floor, all)
    strips = all.filter(tile => tile.is_vacant())
    for strip in strips { check_strip(edit store, strip) }
    check_occupants(floor, all, check_directory(edit store, floor.occupants, edit reached))

    reached.push(floor.id)
    reached.append(all.map(tile => tile.id))
    totals.floors += 1
    totals.suites += all.count(tile => tile.purpose() == :suite)
    totals.strips += strips.size
  }

  // Every record but the header has to be reached, and only once.
  if reached.size != store.count() - 1 or Set.of(reached).size != reached.size {
    fail Damaged { what: "some record is lost, or is used twice" }
  }

  totals
}

// Give each rectangle +1 at its bottom left and top right corners, and -1 at the other two. The
// number of rectangles that hold a cell is then the sum of the weights at or below and left of it.
// So the tiles cover the floor once exactly when their weights add up to the floor's own at every
// point.
fn covers_once(bounds: Rect, rects: [Rect]) -> Bool {
  var weights = Map<(Int, Int), Int>()
  for rect in rects { add_corners(edit weights, rect, 1) }
  add_corners(edit weights, bounds, -1)
  weights.all((_, weight) => weight == 0)
}

fn add_corners(edit weights: Map<(Int, Int), Int>, rect: Rect, sign: Int) {
  weights.get_or_insert((rect.left, rect.bottom), 0) += sign
  weights.get_or_insert((rect.right, rect.top), 0) += sign
  weights.get_or_insert((rect.left, rect.top), 0) -= sign
  weights.get_or_insert((rect.right, rect.bottom), 0) -= sign
}

fn check_links(edit store: Store, floor: Floor, all: [Tile]) {
  on_floor = Set.of(all.map(tile => tile.id))
  for tile in all {
    for side in Side.all {
      (x, y) = side.corner(tile.rect)
      is_right = match tile.follow(edit store, side) {
        some(neighbor) => on_floor.has(neighbor.id)
        none => not floor.bounds.holds(x, y)
      }

      if not is_right { fail damaged(tile.id, "has a wrong {side.name} link") }
    }
  }
}

fn check_strip(edit store: Store, strip: Tile) {
  if strip.neighbors(edit store, :right).any(other => other.is_vacant()) {
    fail damaged(strip.id, "is a strip that could be wider")
  }

  if strip.follow(edit store, :above) is some(upper)
      and upper.is_vacant()
      and strip.rect.stacks_under(upper.rect) {
    fail damaged(strip.id, "is a strip that could be taller")
  }
}

fn check_occupants(floor: Floor, all: [Tile], entries: [Entry]) {
  drawn =
    all.filter_map(tile => tile.occupant.map(held => Entry { name: held.name, target: tile.id }))
  if Set.of(drawn) != Set.of(entries) {
    fail damaged(floor.id, "is a floor whose suites aren't those in its directory")
  }
}

// Checks that each entry can be found by its name, and adds the directory's records to `reached`.
fn check_directory(edit store: Store, listed: Directory, edit reached: List<Id>) -> List<Entry> {
  var entries = List<Entry>()
  for (id, entry) in listed.entries(edit store) {
    name = names.load(edit store, entry.name)
    if listed.find(edit store, name) != entry { fail damaged(id, "can't be found by its name") }
    reached.push(id)
    reached.append(names.chain(edit store, entry.name))
    entries.push(entry)
  }

  entries
}
