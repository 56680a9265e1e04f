// Why the four sweeps find the best place, and why there's no place if they find none.
part of offers

spec fn has_column(rect: Rect, x: Int) -> Bool { rect.left <= x < rect.right }

// The obstacles are on the floor, and no two overlap.
spec fn is_laid_out(bounds: Rect, obstacles: [Obstacle]) -> Bool {
  every j in 0..obstacles.size {
    is_inside(obstacles[j].rect, bounds)
      and every i in 0..j { not overlap(obstacles[i].rect, obstacles[j].rect) }
  }
}

// From the highest top to the lowest, and then from left to right.
spec fn is_in_order(obstacles: [Obstacle]) -> Bool {
  every j in 0..obstacles.size {
    every i in 0..j {
      obstacles[i].rect.top > obstacles[j].rect.top
        or (obstacles[i].rect.top == obstacles[j].rect.top
          and obstacles[i].rect.right <= obstacles[j].rect.left)
    }
  }
}

spec fn is_row(row: [Obstacle]) -> Bool {
  row.size > 0
    and is_in_order(row)
    and every obstacle in row { obstacle.rect.top == row[0].rect.top }
}

// A corridor lies just under each column from `start` to `start + door` of this rectangle.
spec fn has_door_at(obstacles: [Obstacle], rect: Rect, start: Int, door: Int) -> Bool {
  rect.left <= start and start + door <= rect.right and every x in start..start + door {
    any obstacle in obstacles {
      obstacle.is_corridor and obstacle.rect.top == rect.bottom and has_column(obstacle.rect, x)
    }
  }
}

spec fn has_door_below(obstacles: [Obstacle], rect: Rect, door: Int) -> Bool {
  any start: Int { has_door_at(obstacles, rect, start, door) }
}

// The same as `is_place`, on a floor that's been turned so that the front faces down.
spec fn faces_down(bounds: Rect, obstacles: [Obstacle], rect: Rect, request: Request) -> Bool {
  is_inside(rect, bounds)
    and (every obstacle in obstacles { not overlap(obstacle.rect, rect) })
    and has_door_below(obstacles, rect, request.door)
    and (rect.top == bounds.top
      or any obstacle in obstacles { adjoins(rect, :above, obstacle.rect) })
    and request.is_met_by(rect.right - rect.left, rect.top - rect.bottom)
}

// The same again, given the row that it stands on and the ceiling above that.
spec fn stands_on(row: [Obstacle], ceiling: Ceiling, rect: Rect, request: Request) -> Bool {
  has_door_below(row, rect, request.door)
    and (every x in rect.left..rect.right { ceiling.height(x) >= rect.top })
    and (any x in rect.left..rect.right { ceiling.height(x) == rect.top })
    and request.is_met_by(rect.right - rect.left, rect.top - rect.bottom)
}

// Looking up column `x` from under these obstacles, the first wall is at this height.
spec fn is_first_wall(bounds: Rect, hung: [Obstacle], x: Int, height: Int) -> Bool {
  0 <= height <= bounds.top
    and (every obstacle in hung {
      not has_column(obstacle.rect, x) or height <= obstacle.rect.bottom
    })
    and (height == bounds.top or any obstacle in hung {
      has_column(obstacle.rect, x) and height == obstacle.rect.bottom
    })
}

spec fn shows(ceiling: Ceiling, bounds: Rect, hung: [Obstacle]) -> Bool {
  ceiling.is_consistent() and every x: Int {
    if has_column(bounds, x) {
      is_first_wall(bounds, hung, x, ceiling.height(x))
    } else {
      ceiling.height(x) == ceilings.no_height
    }
  }
}

// The obstacles from `start` to `end` are all those whose tops are on this line.
spec fn is_cut_at(obstacles: [Obstacle], start: Int, end: Int, line: Int) -> Bool {
  0 <= start < end <= obstacles.size and every i in 0..obstacles.size {
    (i < start) == (obstacles[i].rect.top > line) and (i < end) == (obstacles[i].rect.top >= line)
  }
}

// A place's bottom is the top of the corridor that gives its door.
proof fn stands_on_an_obstacle(obstacles: [Obstacle], rect: Rect, door: Int) {
  require door > 0
  claim if has_door_below(obstacles, rect, door) {
    any obstacle in obstacles { obstacle.rect.top == rect.bottom }
  }
}

proof fn ceiling_decides(
  bounds: Rect,
  obstacles: [Obstacle],
  start: Int,
  end: Int,
  line: Int,
  ceiling: Ceiling,
  rect: Rect,
  request: Request,
) {
  require is_laid_out(bounds, obstacles), is_cut_at(obstacles, start, end, line)
  require shows(ceiling, bounds, obstacles[..start])
  claim stands_on(obstacles[start..end], ceiling, rect, request)
    == (rect.bottom == line and faces_down(bounds, obstacles, rect, request))

  spec row = obstacles[start..end]
  stands_on_an_obstacle(row, rect, request.door)
  prove every from: Int {
    if rect.bottom == line {
      has_door_at(row, rect, from, request.door) == has_door_at(obstacles, rect, from, request.door)
    }
  }

  if stands_on(row, ceiling, rect, request) {
    prove ceiling.height(rect.left) >= rect.top and ceiling.height(rect.right - 1) >= rect.top
    prove every obstacle in obstacles { not overlap(obstacle.rect, rect) } by {
      prove not overlap(obstacle.rect, rect)
        or ceiling.height(max(obstacle.rect.left, rect.left)) >= rect.top
    }
  } else if rect.bottom == line and faces_down(bounds, obstacles, rect, request) {
    prove every x in rect.left..rect.right { ceiling.height(x) >= rect.top }
    if obstacles.first_where(obstacle => adjoins(rect, :above, obstacle.rect)) is some(back) {
      prove ceiling.height(max(back.rect.left, rect.left)) == rect.top
    }
  }
}

// The obstacles are just the floor's occupants, turned for this front.
spec fn are_turned(floor: Snapshot, front: Side, obstacles: [Obstacle]) -> Bool {
  (every tile in floor.tiles {
    tile.occupant is none or obstacles.has(obstacle_for(tile, front))
  })
    and every obstacle in obstacles {
      any tile in floor.tiles {
        tile.occupant is not none and obstacle == obstacle_for(tile, front)
      }
    }
}

proof fn turning_keeps_places(
  floor: Snapshot,
  front: Side,
  obstacles: [Obstacle],
  rect: Rect,
  request: Request,
) {
  require are_turned(floor, front, obstacles)
  claim is_place(floor, rect, front, request)
    == faces_down(turn(floor.bounds, front), obstacles, turn(rect, front), request)

  spec turned = turn(rect, front)
  prove every start: Int {
    is_door(floor, rect, front, start, request.door)
      == has_door_at(obstacles, turned, start, request.door)
  }
}

// `occupied` has just the floor's occupants, which are on the floor and don't overlap.
spec fn are_occupants(floor: Snapshot, occupied: [Tile]) -> Bool {
  (every tile in floor.tiles { tile.occupant is none or occupied.has(tile) })
    and every j in 0..occupied.size {
      floor.tiles.has(occupied[j])
        and occupied[j].occupant is not none
        and is_inside(occupied[j].rect, floor.bounds)
        and every i in 0..j { not overlap(occupied[i].rect, occupied[j].rect) }
    }
}

spec fn is_slid_left(place: Rect, other: Rect) -> Bool {
  place.bottom == other.bottom
    and place.top == other.top
    and place.left <= other.left
    and place.right - place.left == other.right - other.left
}

proof fn frontages_give_doors(
  row: [Obstacle],
  corridors: [Rect],
  along: [places.Frontage],
  rect: Rect,
  door: Length,
) {
  require is_row(row)
  require corridors == row.filter(obstacle => obstacle.is_corridor).map(obstacle => obstacle.rect)
  require every start: Int {
    (every x in start..start + door { places.is_along(corridors, x) })
      == any frontage in along { frontage.left <= start and start + door <= frontage.right }
  }

  claim has_door_below(row, rect, door)
    == (rect.bottom == row[0].rect.top and places.has_door(rect, along, door))

  prove every x: Int {
    places.is_along(corridors, x)
      == any obstacle in row { obstacle.is_corridor and has_column(obstacle.rect, x) }
  }

  prove every start: Int {
    if has_door_at(row, rect, start, door) {
      every x in start..start + door { places.is_along(corridors, x) }
    }
  }

  prove every frontage in along {
    if rect.bottom == row[0].rect.top
        and min(rect.right, frontage.right) - max(rect.left, frontage.left) >= door {
      has_door_at(row, rect, max(rect.left, frontage.left), door)
    }
  }
}

// Push the back as far as it goes, and trim whichever end of the front the door doesn't need, until
// neither can be done.
proof fn leads_to_a_place(floor: Snapshot, rect: Rect, front: Side, start: Int, request: Request) {
  require would_do(floor, rect, front, start, request)
  claim any place: Rect { is_place(floor, place, front, request) }
  decreases (extent(rect, front).1 - extent(rect, front).0, max_coordinate - depth(rect, front))

  (from, to) = extent(rect, front)
  if not is_backed(floor, rect, front) {
    deeper = match front {
      :left => Rect { ..rect, right: rect.right + 1 }
      :right => Rect { ..rect, left: rect.left - 1 }
      :below => Rect { ..rect, top: rect.top + 1 }
      :above => Rect { ..rect, bottom: rect.bottom - 1 }
    }

    leads_to_a_place(floor, deeper, front, start, request)
  } else if not request.is_met_by(to - from, depth(rect, front)) {
    (first, last) = if from < start { (from + 1, to) } else { (from, to - 1) }
    shorter = if front is :left | :right {
      Rect { ..rect, bottom: first, top: last }
    } else {
      Rect { ..rect, left: first, right: last }
    }

    leads_to_a_place(floor, shorter, front, start, request)
  }
}
