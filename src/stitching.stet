// Swaps some of a floor's tiles for others that cover the same cells, and repairs the links. Every
// edit comes down to this, and it reads only the old tiles and their neighbors.
import ./occupants { Occupant }
import ./rect { Rect }
import ./records { Id, Store, damaged }
import ./snapshot { Snapshot, adjoins, is_reading }
import ./tiles { Side, Tile }

// A tile that has no record or links yet.
pub data Shape { rect: Rect, occupant: Occupant? = none }

// Lists the tiles outside a group that adjoin it on one side. One may be listed more than once.
pub fn border(edit store: Store, group: [Tile], side: Side) -> List<Tile> {
  claim every floor: Snapshot {
    if succeeds and is_reading(floor) and every tile in group { floor.tiles.has(tile) } {
      (every other in result { floor.tiles.has(other) and not group.has(other) })
        and every other in floor.tiles {
          every tile in group {
            if adjoins(tile.rect, side, other.rect) { group.has(other) or result.has(other) }
          }
        }
    }
  }

  members = Set.of(group.map(tile => tile.id))
  var found = List<Tile>()
  for at, tile in group {
    invariant every floor: Snapshot {
      if is_reading(floor) and every member in group { floor.tiles.has(member) } {
        (every other in found { floor.tiles.has(other) }) and every other in floor.tiles {
          every done in group[..at] {
            if adjoins(done.rect, side, other.rect) { found.has(other) }
          }
        }
      }
    }

    found.append(tile.neighbors(edit store, side))
  }

  found.retain(tile => not members.has(tile.id))
  found
}

// Returns the new tiles.
pub fn replace_tiles(edit store: Store, outgoing: [Tile], shapes: [Shape]) -> List<Tile> {
  // On a sound floor it's proved that these agree, so if they don't, the old tiles are wrong.
  if outgoing.sum(tile => tile.rect.area()) != shapes.sum(shape => shape.rect.area()) {
    fail damaged(outgoing[0].id, "is among tiles that overlap")
  }

  // The old links are needed to find the borders, so this comes before any change.
  borders = Side.all.map(side => border(edit store, outgoing, side))

  for tile in outgoing { store.signposts.forget(tile.id) }

  // The last record to be freed is the first to be reused. So the widest new tile takes over the
  // widest old one's, and many of the links that lead there from a long strip's neighbors stay
  // right.
  for tile in outgoing.sorted_by(tile => tile.rect.width()) { store.free(tile.id) }
  var incoming = List<Tile>()
  for shape in shapes.sorted_by(shape => -shape.rect.width()) {
    incoming.push(Tile { id: store.allocate(), rect: shape.rect, occupant: shape.occupant })
  }

  for side in Side.all {
    targets = Targets.of(copy incoming + borders[Int(side)], side)
    for edit tile in incoming { tile.links[Int(side)] = targets.link_from(tile.rect) }
    link_back(edit store, borders[Int(side)], Targets.of(incoming, side.opposite()))
  }

  for tile in incoming { tile.write(edit store) }
  incoming
}

// Repairs the links that lead from a border into the new tiles.
fn link_back(edit store: Store, neighbors: [Tile], incoming: Targets) {
  facing = Int(incoming.side)
  for neighbor in neighbors {
    target = incoming.link_from(neighbor.rect) else continue
    if neighbor.links[facing] == target { continue }

    // It's read again, since it may be in another side's border too, and have been repaired there.
    var repaired = tiles.read(edit store, neighbor.id)
    repaired.links[facing] = target
    repaired.write(edit store)
  }
}

// The tiles that links on one side could lead to, sorted by `entrance`.
type Targets { side: Side, sorted: List<Tile> }

// The line of cells at which a link on this side enters a tile, and where on that line the tile
// begins.
fn entrance(rect: Rect, side: Side) -> (Int, Int) {
  match side {
    :left => (rect.right - 1, rect.bottom)
    :right => (rect.left, rect.bottom)
    :below => (rect.top - 1, rect.left)
    :above => (rect.bottom, rect.left)
  }
}

fn Targets.of(candidates: [Tile], side: Side) -> Targets {
  Targets { side, sorted: candidates.sorted_by(tile => entrance(tile.rect, side)) }
}

// Returns the tile that this rectangle's link has to lead to, if that's one of these.
fn Targets.link_from(self, rect: Rect) -> Id? {
  (x, y) = @side.corner(rect)
  cell = if @side is :left | :right { (x, y) } else { (y, x) }
  nearest = try @sorted.get(@sorted.partition_point(tile => entrance(tile.rect, @side) <= cell) - 1)
  if nearest.rect.holds(x, y) { nearest.id } else { none }
}
