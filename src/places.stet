// Finds the places that stand on one line of a floor, with their fronts facing down. This is only
// geometry.
//
// A place can't be deeper, so its back meets some span of the ceiling. That span settles its depth
// and so its length, and it has to lie in that span's bay. All that's left to choose is its left.
import ./ceilings { Bay }
import ./rect { Coordinate, Length, Rect, max_coordinate }

pub type Area = Int where 1 <= it <= max_coordinate * max_coordinate

// What a tenant asks for: an area, the least length of any side, and the length of a door.
pub data Request { area: Area, least: Length, door: Length }

// The rules on a place's depth, and on the length of its front.
pub spec fn Request.is_met_by(self, length: Int, depth: Int) -> Bool {
  depth >= @least
    and length >= @least
    and length >= @door
    and length * depth >= @area
    and (length == @least or length == @door or (length - 1) * depth < @area)
}

fn Request.front_length(self, depth: Length) -> Int {
  claim every length: Int {
    @is_met_by(length, depth) == (depth >= @least and length == result)
  }

  max(max(@least, @door), @area.ceil_div(depth))
}

// How far a place can reach beyond its door. The shallowest place has the longest front.
pub fn Request.reach(self) -> Int {
  claim result >= 0 and every length: Int, depth: Int {
    if @is_met_by(length, depth) { length <= @door + result }
  }

  @front_length(@least) - @door
}

// An unbroken stretch of the line that lies along corridors.
pub data Frontage { left: Coordinate, right: Coordinate }

// They're in order from left to right, and each is at least this long.
pub spec fn are_in_order(along: [Frontage], length: Int) -> Bool {
  every j in 0..along.size {
    along[j].right - along[j].left >= length and every i in 0..j { along[i].right < along[j].left }
  }
}

pub spec fn is_along(corridors: [Rect], x: Int) -> Bool {
  any corridor in corridors { corridor.left <= x < corridor.right }
}

pub spec fn are_side_by_side(corridors: [Rect]) -> Bool {
  every j in 0..corridors.size {
    every i in 0..j { corridors[i].right <= corridors[j].left }
  }
}

// Joins the corridors that meet, and leaves out the stretches that are too short for the door. The
// corridors all have their tops on one line, and are in order from left to right.
pub fn frontages(corridors: [Rect], door: Length) -> List<Frontage> {
  // A door lies all along corridors just where it's within one frontage.
  claim if are_side_by_side(corridors) {
    are_in_order(result, door) and every start: Int {
      (every x in start..start + door { is_along(corridors, x) })
        == any frontage in result { frontage.left <= start and start + door <= frontage.right }
    }
  }

  var joined = List<Frontage>()
  for at, corridor in corridors {
    invariant if are_side_by_side(corridors) {
      are_in_order(joined, 1) and every frontage in joined {
        every j in at..corridors.size { frontage.right <= corridors[j].left }
      }
    }

    invariant every frontage in joined {
      every x in frontage.left..frontage.right { is_along(corridors, x) }
    }

    invariant if are_side_by_side(corridors) {
      every done in corridors[..at] {
        any frontage in joined { frontage.left <= done.left and done.right <= frontage.right }
      }
    }

    if joined.last() is some(last) and last.right == corridor.left {
      joined[joined.size - 1] = Frontage { ..last, right: corridor.right }
    } else {
      joined.push(Frontage { left: corridor.left, right: corridor.right })
    }
  }

  prove every frontage in joined {
    if are_side_by_side(corridors) { not is_along(corridors, frontage.right) }
  }

  joined.filter(frontage => frontage.right - frontage.left >= door)
}

pub spec fn is_in_bay(rect: Rect, bay: Bay, along: [Frontage], request: Request) -> Bool {
  rect.top == bay.span.height
    and bay.left <= rect.left < bay.span.right
    and bay.span.left < rect.right <= bay.right
    and request.is_met_by(rect.right - rect.left, rect.top - rect.bottom)
    and has_door(rect, along, request.door)
}

pub spec fn has_door(rect: Rect, along: [Frontage], door: Int) -> Bool {
  any frontage in along {
    min(rect.right, frontage.right) - max(rect.left, frontage.left) >= door
  }
}

// Returns the leftmost place whose back meets this bay's span.
pub fn leftmost_in(bay: Bay, line: Coordinate, along: [Frontage], request: Request) -> Rect? {
  claim if are_in_order(along, request.door) and result is some(place) {
    place.bottom == line and is_in_bay(place, bay, along, request)
  }

  claim every other: Rect {
    if are_in_order(along, request.door)
        and other.bottom == line
        and is_in_bay(other, bay, along, request) {
      result is some(place) and place.left <= other.left and place.width() == other.width()
    }
  }

  depth = bay.span.height - line
  if depth < request.least { return none }

  length = request.front_length(depth)
  earliest = max(bay.left, bay.span.left - length + 1)
  frontage = try along.get(along.partition_point(other => other.right - request.door < earliest))
  left = max(earliest, frontage.left + request.door - length)
  if left >= bay.span.right or left + length > bay.right { return none }

  Rect { left, bottom: line, right: left + length, top: bay.span.height }
}
