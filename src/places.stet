// Finds the places that stand on one line of a floor, with their fronts facing down. This is only
// geometry.
//
// A place can't be deeper, so its back meets some span of the ceiling. That span settles its depth
// and so its length, and it has to lie in that span's bay. All that's left to choose is its left.
import ./ceilings { Bay }
import ./rect { Coordinate, Length, Rect, max_coordinate }

pub type Area = Int where 1 <= it <= max_coordinate * max_coordinate

// What a tenant asks for: an area, the least length of any side, and the length of a door.
pub data Request { area: Area, least: Length, door: Length }

fn Request.front_length(self, depth: Length) -> Int {
  max(max(@least, @door), @area.ceil_div(depth))
}

// How far a place can reach beyond its door. The shallowest place has the longest front.
pub fn Request.reach(self) -> Int { @front_length(@least) - @door }

// An unbroken stretch of the line that lies along corridors.
pub data Frontage { left: Coordinate, right: Coordinate }

// Joins the corridors that meet, and leaves out the stretches that are too short for the door. The
// corridors all have their tops on one line, and are in order from left to right.
pub fn frontages(corridors: [Rect], door: Length) -> List<Frontage> {
  var joined = List<Frontage>()
  for corridor in corridors {
    if joined.last() is some(last) and last.right == corridor.left {
      joined[joined.size - 1] = Frontage { ..last, right: corridor.right }
    } else {
      joined.push(Frontage { left: corridor.left, right: corridor.right })
    }
  }

  joined.filter(frontage => frontage.right - frontage.left >= door)
}

// Returns the leftmost place whose back meets this bay's span.
pub fn leftmost_in(bay: Bay, line: Coordinate, along: [Frontage], request: Request) -> Rect? {
  depth = bay.span.height - line
  if depth < request.least { return none }

  length = request.front_length(depth)
  earliest = max(bay.left, bay.span.left - length + 1)
  frontage = try along.get(along.partition_point(other => other.right - request.door < earliest))
  left = max(earliest, frontage.left + request.door - length)
  if left >= bay.span.right or left + length > bay.right { return none }

  Rect { left, bottom: line, right: left + length, top: bay.span.height }
}
