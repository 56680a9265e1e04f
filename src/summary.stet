// Adds up a floor's space, and finds the suites and vacancies that no corridor leads to.
import ./floors { Floor }
import ./rect { Rect }
import ./records { Store, damaged }
import ./snapshot { Snapshot, adjoins, is_reading }
import ./tiles { Side, Tile }
import ./vacancies

// One floor's area fits in an Int, but the total of three may not. `stranded` is part of `vacant`.
pub data Areas { leased: i128 = 0, common: i128 = 0, vacant: i128 = 0, stranded: i128 = 0 }

pub Areas is Shown {
  fn text(self) -> Text {
    "leased {@leased} common {@common} vacant {@vacant} stranded {@stranded}"
  }
}

pub fn Areas.add(edit self, other: Areas) {
  @leased += other.leased
  @common += other.common
  @vacant += other.vacant
  @stranded += other.stranded
}

// The landlocked suites are in order, the lowest first and then the leftmost.
pub data Summary { areas: Areas, landlocked: List<Tile> }

pub fn of_floor(edit store: Store, edit floor: Floor) -> Summary {
  claim if succeeds {
    Rect { left, bottom, right, top } = old floor.bounds
    result.areas.leased + result.areas.common + result.areas.vacant
      == (right - left) * (top - bottom)
  }

  // A suite is listed just if it shares no wall with a corridor, and nothing else is.
  claim every seen: Snapshot, tile: Tile {
    if succeeds and is_reading(seen) {
      result.landlocked.has(tile)
        == (seen.tiles.has(tile)
          and tile.occupant?.purpose == :suite
          and not meets_corridor(seen.tiles, tile))
    }
  }

  all = floor.all_tiles(edit store)
  var areas = add_up(all)
  if areas.leased + areas.common + areas.vacant != floor.bounds.area() {
    fail damaged(floor.id, "is a floor that isn't covered exactly once")
  }

  served = along_corridors(edit store, all)
  for vacancy in vacancies.on_floor(edit store, edit floor) {
    if not vacancy.strips.any(strip => served.has(strip)) { areas.stranded += vacancy.area() }
  }

  landlocked = all.filter(tile => tile.purpose() == :suite and not served.has(tile.rect))
  Summary { areas, landlocked }
}

fn add_up(all: [Tile]) -> Areas {
  var areas = Areas {}
  for tile in all {
    match tile.purpose() {
      some(:suite) => areas.leased += tile.rect.area()
      some(:corridor | :core) => areas.common += tile.rect.area()
      none => areas.vacant += tile.rect.area()
    }
  }

  areas
}

// Returns the outlines of the tiles that share some wall with a corridor.
fn along_corridors(edit store: Store, all: [Tile]) -> Set<Rect> {
  claim every seen: Snapshot {
    if succeeds and is_reading(seen) and every tile in all { seen.tiles.has(tile) } {
      every other in seen.tiles { result.has(other.rect) == meets_corridor(all, other) }
    }
  }

  var served = Set<Rect>()
  for at, tile in all {
    invariant every seen: Snapshot {
      if is_reading(seen) and every listed in all { seen.tiles.has(listed) } {
        every other in seen.tiles { served.has(other.rect) == meets_corridor(all[..at], other) }
      }
    }

    if tile.purpose() == :corridor { served.extend(around(edit store, tile)) }
  }

  served
}

fn around(edit store: Store, tile: Tile) -> List<Rect> {
  claim every seen: Snapshot {
    if succeeds and is_reading(seen) and seen.tiles.has(tile) {
      every other in seen.tiles {
        result.has(other.rect) == shares_a_wall(tile.rect, other.rect)
      }
    }
  }

  var found = List<Rect>()
  for at, side in Side.all {
    invariant every seen: Snapshot {
      if is_reading(seen) and seen.tiles.has(tile) {
        every other in seen.tiles {
          found.has(other.rect)
            == any done: Side { Int(done) < at and adjoins(tile.rect, done, other.rect) }
        }
      }
    }

    found.append(tile.neighbors(edit store, side).map(neighbor => neighbor.rect))
  }

  found
}

spec fn shares_a_wall(a: Rect, b: Rect) -> Bool {
  any side: Side { adjoins(a, side, b) }
}

spec fn meets_corridor(among: [Tile], tile: Tile) -> Bool {
  any other in among {
    other.occupant?.purpose == :corridor and shares_a_wall(other.rect, tile.rect)
  }
}
