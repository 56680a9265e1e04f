// Finds a floor's best place for a tenant's request.
//
// The floor is turned each of four ways, so that the front always faces down, and is then swept
// from the top. Only a line that has room for a door is searched, against the part of the ceiling
// that a place there could reach. That takes O(n log n) for n occupants, and at worst O(n) more for
// each such line, whatever the units.
import ./ceilings { Ceiling }
import ./floors { Floor }
import ./places { Request }
import ./rect { Rect, max_coordinate }
import ./records { Store }
import ./tiles { Side, Tile }

data Obstacle { rect: Rect, is_corridor: Bool }

pub fn best_place(edit store: Store, floor: Floor, request: Request) -> Rect? {
  occupied = floor.all_tiles(edit store).filter(tile => not tile.is_vacant())
  var best: Rect? = none
  for front in Side.all {
    obstacles = occupied.map(tile => obstacle_for(tile, front))
    best = better(best, sweep(turn(floor.bounds, front), obstacles, front, request))
  }

  place = try best
  floor.confirm_vacant(edit store, place)
  place
}

fn obstacle_for(tile: Tile, front: Side) -> Obstacle {
  Obstacle { rect: turn(tile.rect, front), is_corridor: tile.purpose() == :corridor }
}

// The bounds and the obstacles have been turned for `front`, and the answer is turned back.
fn sweep(bounds: Rect, take obstacles: List<Obstacle>, front: Side, request: Request) -> Rect? {
  obstacles.sort_by(obstacle => (-obstacle.rect.top, obstacle.rect.left))

  var ceiling = Ceiling.flat(bounds), best: Rect? = none
  for row in obstacles.chunks_by(obstacle => obstacle.rect.top) {
    best = better(best, best_on(row, ceiling, front, request))
    for obstacle in row { ceiling.hang(obstacle.rect) }
  }

  best
}

// The obstacles in `row` are those whose tops are on one line, from left to right.
fn best_on(row: [Obstacle], ceiling: Ceiling, front: Side, request: Request) -> Rect? {
  corridors = row.filter(obstacle => obstacle.is_corridor).map(obstacle => obstacle.rect)
  along = places.frontages(corridors, request.door)
  (first, last) = (try along.first(), try along.last())

  var best: Rect? = none
  for bay in ceiling.bays(first.left - request.reach(), last.right + request.reach()) {
    place = places.leftmost_in(bay, row[0].rect.top, along, request) else continue
    best = better(best, turn_back(place, front))
  }

  best
}

fn better(one: Rect?, other: Rect?) -> Rect? {
  (some(first), some(second)) = (one, other) else return one else other
  if rank(second) < rank(first) { second } else { first }
}

fn rank(place: Rect) -> (Int, Int, Int, Int) {
  (place.area(), place.bottom, place.left, place.width())
}

// Makes this side of a rectangle its bottom. Distances along that side keep their direction, so of
// two turned places that differ only in their left, the leftmost is always the better.
fn turn(rect: Rect, front: Side) -> Rect {
  match front {
    :below => rect
    :above => flip(rect)
    :left => transpose(rect)
    :right => flip(transpose(rect))
  }
}

fn turn_back(rect: Rect, front: Side) -> Rect {
  if front is :right { transpose(flip(rect)) } else { turn(rect, front) }
}

fn flip(rect: Rect) -> Rect {
  Rect { ..rect, bottom: max_coordinate - rect.top, top: max_coordinate - rect.bottom }
}

fn transpose(rect: Rect) -> Rect {
  Rect { left: rect.bottom, bottom: rect.left, right: rect.top, top: rect.right }
}
