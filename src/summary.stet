// Adds up a floor's space, and finds the suites and vacancies that no corridor leads to.
import ./floors { Floor }
import ./rect { Rect }
import ./records { Store, damaged }
import ./tiles { Side, Tile }
import ./vacancies

// One floor's area fits in an Int, but the total of three may not. `stranded` is part of `vacant`.
pub data Areas { leased: i128 = 0, common: i128 = 0, vacant: i128 = 0, stranded: i128 = 0 }

pub Areas is Shown {
  fn text(self) -> Text {
    "leased {@leased} common {@common} vacant {@vacant} stranded {@stranded}"
  }
}

pub fn Areas.add(edit self, other: Areas) {
  @leased += other.leased
  @common += other.common
  @vacant += other.vacant
  @stranded += other.stranded
}

// The landlocked suites are in order, the lowest first and then the leftmost.
pub data Summary { areas: Areas, landlocked: List<Tile> }

pub fn of_floor(edit store: Store, floor: Floor) -> Summary {
  all = floor.all_tiles(edit store)
  var areas = add_up(all)
  if areas.leased + areas.common + areas.vacant != floor.bounds.area() {
    fail damaged(floor.id, "is a floor that isn't covered exactly once")
  }

  served = along_corridors(edit store, all)
  for vacancy in vacancies.on_floor(edit store, floor) {
    if not vacancy.strips.any(strip => served.has(strip)) { areas.stranded += vacancy.area() }
  }

  landlocked = all.filter(tile => tile.purpose() == :suite and not served.has(tile.rect))
  Summary { areas, landlocked }
}

fn add_up(all: [Tile]) -> Areas {
  var areas = Areas {}
  for tile in all {
    match tile.purpose() {
      some(:suite) => areas.leased += tile.rect.area()
      some(:corridor | :core) => areas.common += tile.rect.area()
      none => areas.vacant += tile.rect.area()
    }
  }

  areas
}

// Returns the outlines of the tiles that share some wall with a corridor.
fn along_corridors(edit store: Store, all: [Tile]) -> Set<Rect> {
  var served = Set<Rect>()
  for tile in all {
    if tile.purpose() != :corridor { continue }
    for side in Side.all {
      for neighbor in tile.neighbors(edit store, side) { served.add(neighbor.rect) }
    }
  }

  served
}
