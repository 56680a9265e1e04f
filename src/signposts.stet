// A tile has one link on each side, however long that is. So to cross the side of a long strip, a
// walk may have to pass all of its neighbors there. Signposts are tiles that earlier walks have
// passed, sorted along their lines, so that later walks can skip ahead. They're never saved.
import sorted { SortedMap }
import ./rect { Rect }
import ./records { Id }
import ./tiles { Side, Tile }

// A walk looks for a signpost, and leaves one, each time that it has taken this many steps one way.
pub const spacing = 8

// The row or column that some links on one side lead along, and how far along it one leads. The
// line is a side and a coordinate.
type Line = (Int, Int)
type Place = (Line, Int)

// One floor's signposts.
pub type Signposts { by_place: SortedMap<Place, Id>, by_tile: Map<Id, List<Place>> }

pub fn Signposts.new() -> Signposts { Signposts { by_place: SortedMap.new(), by_tile: Map() } }

// How far a cell is in the direction of this side.
fn distance(side: Side, x: Int, y: Int) -> Int {
  match side {
    :left => -x
    :right => x
    :below => -y
    :above => y
  }
}

fn place_of(side: Side, rect: Rect) -> Place {
  (x, y) = side.corner(rect)
  ((Int(side), if side is :left | :right { y } else { x }), distance(side, x, y))
}

// Notes that a walk toward a cell is leaving a tile by this side. Returns the farthest tile ahead
// on the same line that it would also have to leave, if one is known.
pub fn Signposts.pass(edit self, tile: Tile, side: Side, x: Int, y: Int) -> Id? {
  here = place_of(side, tile.rect)
  if @by_place.put(here, tile.id) != tile.id { @by_tile.get_or_insert(tile.id, []).push(here) }

  var ahead =
    @by_place.iter().greater_than(here).at_most((here.0, distance(side, x, y))).descending()
  ahead.next()?.value
}

// No walk may use the signposts while they still have a tile that's been replaced.
pub fn Signposts.forget(edit self, tile: Id) {
  places = @by_tile.swap_remove(tile) else return
  for place in places { _ = @by_place.remove(place) }
}
