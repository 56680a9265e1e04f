// A vacancy is all the vacant space that can be reached from one spot without crossing a wall.
import ./floors { Floor }
import ./rect { Rect }
import ./records { Id, Store }
import ./tiles { Tile }

// The strips are in order, the lowest first and then the leftmost.
pub data Vacancy { strips: List<Rect> }

pub fn Vacancy.area(self) -> Int { @strips.sum(strip => strip.area()) }

pub fn around(edit store: Store, strip: Tile) -> Vacancy {
  var seen = Set<Id>()
  flood(edit store, strip, edit seen)
}

// Lists a floor's vacancies, in the order of their first strips.
pub fn on_floor(edit store: Store, edit floor: Floor) -> List<Vacancy> {
  var found = List<Vacancy>(), seen = Set<Id>(), scan = floor.scan(edit store)
  while scan.next(edit store) is some(tile) {
    if tile.is_vacant() and not seen.has(tile.id) { found.push(flood(edit store, tile, edit seen)) }
  }

  found
}

fn flood(edit store: Store, first: Tile, edit seen: Set<Id>) -> Vacancy {
  require first.is_vacant()

  var strips = List<Rect>(), pending: List<Tile> = [first]
  seen.add(first.id)
  while pending.pop() is some(strip) {
    strips.push(strip.rect)

    // A strip is as wide as possible, so there's never another to its left or right.
    for neighbor in strip.neighbors(edit store, :below) + strip.neighbors(edit store, :above) {
      if neighbor.is_vacant() and seen.add(neighbor.id) { pending.push(neighbor) }
    }
  }

  strips.sort_by(strip => strip.order())
  Vacancy { strips }
}
