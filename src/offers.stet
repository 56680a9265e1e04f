// Finds a floor's best place for a tenant's request.
//
// The floor is turned each of four ways, so that the front always faces down, and is then swept
// from the top. Only a line that has room for a door is searched, against the part of the ceiling
// that a place there could reach. That takes O(n log n) for n occupants, and at worst O(n) more for
// each such line, whatever the units.
part proofs/offers

import ./ceilings { Ceiling }
import ./floors { Floor }
import ./layout { overlap }
import ./places { Request }
import ./rect { Length, Rect, max_coordinate }
import ./records { Store }
import ./snapshot { Snapshot, adjoins, is_inside, is_reading, is_vacant }
import ./tiles { Side, Tile }

data Obstacle { rect: Rect, is_corridor: Bool }

pub fn best_place(edit store: Store, edit floor: Floor, request: Request) -> Rect? {
  // The answer is a place and none is better, and there's no answer only if there's no place.
  claim every seen: Snapshot {
    if succeeds and is_reading(seen) and seen.bounds == old floor.bounds {
      (if result is some(place) {
        any front: Side { is_place(seen, place, front, request) }
      })
        and every other: Rect, front: Side {
          if is_place(seen, other, front, request) { is_no_worse(result, other) }
        }
    }
  }

  // A tenant is never offered what won't do, and never turned away from a floor where something
  // would, whatever the rules on a place's back and length.
  claim every seen: Snapshot {
    if succeeds and is_reading(seen) and seen.bounds == old floor.bounds {
      match result {
        some(place) => any front: Side, start: Int { would_do(seen, place, front, start, request) }
        none => every rect: Rect, front: Side, start: Int {
          not would_do(seen, rect, front, start, request)
        }
      }
    }
  }

  prove every seen: Snapshot, rect: Rect, front: Side, start: Int {
    if would_do(seen, rect, front, start, request) {
      any place: Rect { is_place(seen, place, front, request) }
    }
  } by {
    leads_to_a_place(seen, rect, front, start, request)
  }

  occupied = floor.all_tiles(edit store).filter(tile => not tile.is_vacant())
  prove every seen: Snapshot {
    if is_reading(seen) { are_occupants(seen, occupied) }
  }

  place = try best_among(floor.bounds, occupied, request)
  floor.confirm_vacant(edit store, place)
  place
}

fn best_among(bounds: Rect, occupied: [Tile], request: Request) -> Rect? {
  claim every seen: Snapshot {
    if seen.bounds == bounds and are_occupants(seen, occupied) {
      (if result is some(place) {
        any front: Side { is_place(seen, place, front, request) }
      })
        and every other: Rect, front: Side {
          if is_place(seen, other, front, request) { is_no_worse(result, other) }
        }
    }
  }

  var best: Rect? = none
  for at, front in Side.all {
    invariant every seen: Snapshot {
      if seen.bounds == bounds and are_occupants(seen, occupied) {
        (if best is some(place) {
          any side: Side { is_place(seen, place, side, request) }
        })
          and every other: Rect, side: Side {
            if Int(side) < at and is_place(seen, other, side, request) { is_no_worse(best, other) }
          }
      }
    }

    best = better(best, best_facing(front, bounds, occupied, request))
  }

  best
}

fn best_facing(front: Side, bounds: Rect, occupied: [Tile], request: Request) -> Rect? {
  claim every seen: Snapshot {
    if seen.bounds == bounds and are_occupants(seen, occupied) {
      (if result is some(place) { is_place(seen, place, front, request) }) and every other: Rect {
        if is_place(seen, other, front, request) { is_no_worse(result, other) }
      }
    }
  }

  var obstacles = occupied.map(tile => obstacle_for(tile, front))
  obstacles.sort_by(obstacle => (-obstacle.rect.top, obstacle.rect.left))
  prove every seen: Snapshot {
    if seen.bounds == bounds and are_occupants(seen, occupied) {
      are_turned(seen, front, obstacles) and is_laid_out(turn(bounds, front), obstacles)
    }
  }

  prove if is_laid_out(turn(bounds, front), obstacles) { is_in_order(obstacles) }
  prove every seen: Snapshot, rect: Rect {
    if are_turned(seen, front, obstacles) {
      is_place(seen, rect, front, request)
        == faces_down(turn(seen.bounds, front), obstacles, turn(rect, front), request)
    }
  } by {
    turning_keeps_places(seen, front, obstacles, rect, request)
  }

  sweep(turn(bounds, front), obstacles, front, request)
}

fn obstacle_for(tile: Tile, front: Side) -> Obstacle {
  Obstacle { rect: turn(tile.rect, front), is_corridor: tile.purpose() == :corridor }
}

// The bounds and the obstacles have been turned for `front`, and the answer is turned back. The
// obstacles are in order, the highest top first and then the leftmost.
fn sweep(bounds: Rect, obstacles: [Obstacle], front: Side, request: Request) -> Rect? {
  spec is_ready = is_laid_out(bounds, obstacles) and is_in_order(obstacles)
  claim if is_ready {
    (if result is some(place) { faces_down(bounds, obstacles, turn(place, front), request) })
      and every other: Rect {
        if faces_down(bounds, obstacles, turn(other, front), request) { is_no_worse(result, other) }
      }
  }

  var ceiling = Ceiling.flat(bounds), best: Rect? = none, start = 0
  while start < obstacles.size {
    invariant 0 <= start <= obstacles.size
    invariant if is_ready { shows(ceiling, bounds, obstacles[..start]) }
    invariant if is_ready and 0 < start < obstacles.size {
      obstacles[start - 1].rect.top > obstacles[start].rect.top
    }

    // A place that could still beat `best` stands on a row that's yet to come.
    invariant every other: Rect {
      if is_ready and faces_down(bounds, obstacles, turn(other, front), request) {
        is_no_worse(best, other)
          or (start < obstacles.size and turn(other, front).bottom <= obstacles[start].rect.top)
      }
    }

    line = obstacles[start].rect.top
    end = obstacles.partition_point(obstacle => obstacle.rect.top >= line)
    prove if is_ready { is_cut_at(obstacles, start, end, line) }
    prove if is_ready { is_row(obstacles[start..end]) and ceiling.has_no_gap() }
    prove every rect: Rect {
      if is_ready {
        stands_on(obstacles[start..end], ceiling, rect, request)
          == (rect.bottom == line and faces_down(bounds, obstacles, rect, request))
      }
    } by {
      ceiling_decides(bounds, obstacles, start, end, line, ceiling, rect, request)
    }

    best = better(best, best_on(obstacles[start..end], ceiling, front, request))
    for at in start..end {
      invariant if is_ready { shows(ceiling, bounds, obstacles[..at]) }

      ceiling.hang(obstacles[at].rect)
    }

    start = end
  }

  best
}

// The obstacles in `row` are those whose tops are on one line, from left to right.
fn best_on(row: [Obstacle], ceiling: Ceiling, front: Side, request: Request) -> Rect? {
  spec is_ready = is_row(row) and ceiling.is_consistent() and ceiling.has_no_gap()
  claim if is_ready {
    (if result is some(place) { stands_on(row, ceiling, turn(place, front), request) })
      and every other: Rect {
        if stands_on(row, ceiling, turn(other, front), request) { is_no_worse(result, other) }
      }
  }

  corridors = row.filter(obstacle => obstacle.is_corridor).map(obstacle => obstacle.rect)
  prove if is_ready { places.are_side_by_side(corridors) }
  along = places.frontages(corridors, request.door)
  prove every rect: Rect {
    if is_ready {
      has_door_below(row, rect, request.door)
        == (rect.bottom == row[0].rect.top and places.has_door(rect, along, request.door))
    }
  } by {
    frontages_give_doors(row, corridors, along, rect, request.door)
  }

  (first, last) = (try along.first(), try along.last())
  (left, right) = (first.left - request.reach(), last.right + request.reach())
  bays = ceiling.bays(left, right)
  prove every rect: Rect {
    if is_ready and stands_on(row, ceiling, rect, request) {
      left <= rect.left and rect.right <= right
    }
  }

  prove every rect: Rect {
    if is_ready and stands_on(row, ceiling, rect, request) {
      any bay in bays { places.is_in_bay(rect, bay, along, request) }
    }
  } by {
    prove every bay in bays {
      every x in rect.left..rect.right {
        if bay.span.holds(x) and ceiling.height(x) == rect.top {
          places.is_in_bay(rect, bay, along, request)
        }
      }
    }
  }

  prove every rect: Rect {
    every bay in bays {
      if is_ready
          and rect.bottom == row[0].rect.top
          and places.is_in_bay(rect, bay, along, request) {
        stands_on(row, ceiling, rect, request)
      }
    }
  } by {
    prove ceiling.height(max(rect.left, bay.span.left)) == rect.top
  }

  var best: Rect? = none
  for at, bay in bays {
    invariant if is_ready and best is some(place) {
      stands_on(row, ceiling, turn(place, front), request)
    }

    invariant every other: Rect {
      every done in bays[..at] {
        if is_ready
            and turn(other, front).bottom == row[0].rect.top
            and places.is_in_bay(turn(other, front), done, along, request) {
          is_no_worse(best, other)
        }
      }
    }

    place = places.leftmost_in(bay, row[0].rect.top, along, request) else continue
    prove turn(turn_back(place, front), front) == place
    prove every other: Rect {
      if is_slid_left(place, turn(other, front)) { is_no_worse(turn_back(place, front), other) }
    } by {
      cases front
    }

    best = better(best, turn_back(place, front))
  }

  best
}

fn better(one: Rect?, other: Rect?) -> Rect? {
  claim result == one or result == other
  claim every place: Rect {
    if is_no_worse(one, place) or is_no_worse(other, place) { is_no_worse(result, place) }
  }

  (some(first), some(second)) = (one, other) else return one else other
  if rank(second) < rank(first) { second } else { first }
}

fn rank(place: Rect) -> (Int, Int, Int, Int) {
  (place.area(), place.bottom, place.left, place.width())
}

// Makes this side of a rectangle its bottom. Distances along that side keep their direction, so of
// two turned places that differ only in their left, the leftmost is always the better.
fn turn(rect: Rect, front: Side) -> Rect {
  match front {
    :below => rect
    :above => flip(rect)
    :left => transpose(rect)
    :right => flip(transpose(rect))
  }
}

fn turn_back(rect: Rect, front: Side) -> Rect {
  if front is :right { transpose(flip(rect)) } else { turn(rect, front) }
}

fn flip(rect: Rect) -> Rect {
  Rect { ..rect, bottom: max_coordinate - rect.top, top: max_coordinate - rect.bottom }
}

fn transpose(rect: Rect) -> Rect {
  Rect { left: rect.bottom, bottom: rect.left, right: rect.top, top: rect.right }
}

// The rules for a place, for the claims. They don't use the search's code, and turn nothing.
spec fn is_place(floor: Snapshot, rect: Rect, front: Side, request: Request) -> Bool {
  (from, to) = extent(rect, front)
  is_vacant(floor, rect)
    and (any start: Int { is_door(floor, rect, front, start, request.door) })
    and is_backed(floor, rect, front)
    and request.is_met_by(to - from, depth(rect, front))
}

// All that the tenant cares about: it's vacant, large enough and not too thin, and has a door.
spec fn would_do(floor: Snapshot, rect: Rect, front: Side, start: Int, request: Request) -> Bool {
  (width, height) = (rect.right - rect.left, rect.top - rect.bottom)
  is_vacant(floor, rect)
    and width * height >= request.area
    and min(width, height) >= request.least
    and is_door(floor, rect, front, start, request.door)
}

// Where the front begins and ends.
spec fn extent(rect: Rect, front: Side) -> (Int, Int) {
  if front is :left | :right { (rect.bottom, rect.top) } else { (rect.left, rect.right) }
}

spec fn depth(rect: Rect, front: Side) -> Int {
  if front is :left | :right { rect.right - rect.left } else { rect.top - rect.bottom }
}

// This stretch of the front lies all along corridors.
spec fn is_door(floor: Snapshot, rect: Rect, front: Side, start: Int, door: Int) -> Bool {
  (from, to) = extent(rect, front)
  from <= start and start + door <= to and every at in start..start + door {
    any tile in floor.tiles {
      tile.occupant?.purpose == :corridor and lies_along(rect, front, at, tile.rect)
    }
  }
}

// `other` has a wall on the front's line, at this point of it.
spec fn lies_along(rect: Rect, front: Side, at: Int, other: Rect) -> Bool {
  match front {
    :left => other.right == rect.left and other.bottom <= at < other.top
    :right => other.left == rect.right and other.bottom <= at < other.top
    :below => other.top == rect.bottom and other.left <= at < other.right
    :above => other.bottom == rect.top and other.left <= at < other.right
  }
}

// Some of the back lies along the floor's edge, or along an occupant.
spec fn is_backed(floor: Snapshot, rect: Rect, front: Side) -> Bool {
  is_at_edge = match front {
    :left => rect.right == floor.bounds.right
    :right => rect.left == floor.bounds.left
    :below => rect.top == floor.bounds.top
    :above => rect.bottom == floor.bounds.bottom
  }

  is_at_edge or any tile in floor.tiles {
    tile.occupant is not none and adjoins(rect, front.opposite(), tile.rect)
  }
}

// The smallest area comes first, then the lowest, then the leftmost, and then the narrowest.
spec fn is_no_worse(answer: Rect?, other: Rect) -> Bool {
  answer is some(place) and standing(place) <= standing(other)
}

spec fn standing(rect: Rect) -> (Int, Int, Int, Int) {
  (width, height) = (rect.right - rect.left, rect.top - rect.bottom)
  (width * height, rect.bottom, rect.left, width)
}
