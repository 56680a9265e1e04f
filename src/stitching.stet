// Swaps some of a floor's tiles for others that cover the same cells, and repairs the links. Every
// edit comes down to this.
//
// A strip can have any number of neighbors, and an edit mostly takes only a little off it or adds a
// little on. So a new tile takes over the record of the old one that it's most like, and the links
// that lead there stay right without being read.
import ./occupants { Occupant }
import ./rect { Rect }
import ./records { Id, Store, damaged }
import ./tiles { Side, Tile }

// A tile that has no record or links yet.
pub data Shape { rect: Rect, occupant: Occupant? = none }

// The cells that pass from an old rectangle to a new one, and where those are in their lists.
pub data Handover { from: Size, to: Size, cells: Rect }

// Lists each overlap of an old rectangle with a new one. It sweeps upward, since an edit can span
// any number of rows, but has only a few rectangles in each.
pub fn handovers(before: [Rect], after: [Rect]) -> List<Handover> {
  all = before + after
  var found = List<Handover>(), open = List<Size>()
  for next in List.filled_by(all.size, at => at).sorted_by(at => all[at].bottom) {
    open.retain(at => all[at].top > all[next].bottom)
    for at in open {
      (from, to) = (min(at, next), max(at, next) - before.size)
      if from < before.size and to >= 0 and all[at].common_part(all[next]) is some(cells) {
        found.push(Handover { from, to, cells })
      }
    }

    open.push(next)
  }

  found
}

// Returns the old record that each shape takes over, if any. The pairs that have the most wall in
// common choose first.
fn inheritance(outgoing: [Tile], shapes: [Shape], passed: [Handover]) -> List<Id?> {
  ranked =
    passed.sorted_by(pair => -common_wall(outgoing[pair.from], shapes[pair.to].rect, pair.cells))
  var inherited = List<Id?>.filled(shapes.size, none), is_taken = List.filled(outgoing.size, false)
  for Handover { from, to, .. } in ranked {
    if is_taken[from] or inherited[to] is not none { continue }
    is_taken[from] = true
    inherited[to] = outgoing[from].id
  }

  inherited
}

// The floor's edge doesn't count, since no links come from there.
fn common_wall(tile: Tile, rect: Rect, cells: Rect) -> Int {
  Side.all.sum(side => {
    if tile.links[Int(side)] is none or not side.is_flush(tile.rect, rect) { return 0 }
    if side is :left | :right { cells.height() } else { cells.width() }
  })
}

// Returns the new tiles.
pub fn replace_tiles(
  edit store: Store,
  floor_id: Id,
  outgoing: [Tile],
  shapes: [Shape],
) -> List<Tile> {
  // On a sound floor it's proved that these agree, so if they don't, the old tiles are wrong.
  if outgoing.sum(tile => tile.rect.area()) != shapes.sum(shape => shape.rect.area()) {
    fail damaged(outgoing[0].id, "is among tiles that overlap")
  }

  passed = handovers(outgoing.map(tile => tile.rect), shapes.map(shape => shape.rect))
  inherited = inheritance(outgoing, shapes, passed)
  var old_ids = Set.of(outgoing.map(tile => tile.id))

  // The old links are needed to find the borders, so this comes before any change. A border has the
  // tiles that a new one's link may lead to, and those whose own links may have to change.
  borders = Side.all.map(side => {
    var border = List<Tile>()
    for Handover { from, to, cells } in passed {
      tile = outgoing[from]
      if not side.is_flush(tile.rect, shapes[to].rect) { continue }

      var neighbor = tile.neighbor_of_part(edit store, floor_id, side, cells) else continue
      loop {
        if not old_ids.has(neighbor.id) { border.push(neighbor) }
        if inherited[to] == tile.id or side.ends_at(cells, neighbor.rect) { break }
        neighbor = neighbor.step(edit store, side.onward())
      }
    }

    border
  })

  for id in old_ids { store.signposts.forget(id) }
  for heir in inherited {
    if heir is some(id) { _ = old_ids.swap_remove(id) }
  }

  for id in old_ids { store.free(id) }

  var incoming = List<Tile>()
  for at, Shape { rect, occupant } in shapes {
    incoming.push(Tile { id: inherited[at] else store.allocate(), rect, occupant })
  }

  for side in Side.all {
    targets = Targets.of(copy incoming + borders[Int(side)], side)
    for edit tile in incoming { tile.links[Int(side)] = targets.link_from(tile.rect) }
    link_back(edit store, borders[Int(side)], Targets.of(incoming, side.opposite()))
  }

  for tile in incoming { tile.write(edit store) }
  incoming
}

// Repairs the links that lead from a border into the new tiles.
fn link_back(edit store: Store, neighbors: [Tile], incoming: Targets) {
  facing = Int(incoming.side)
  for neighbor in neighbors {
    target = incoming.link_from(neighbor.rect) else continue
    if neighbor.links[facing] == target { continue }

    // It's read again, since it may be in another side's border too, and have been repaired there.
    var repaired = tiles.read(edit store, neighbor.id)
    repaired.links[facing] = target
    repaired.write(edit store)
  }
}

// The tiles that links on one side could lead to, sorted by `entrance`.
type Targets { side: Side, sorted: List<Tile> }

// The line of cells at which a link on this side enters a tile, and where on that line the tile
// begins.
fn entrance(rect: Rect, side: Side) -> (Int, Int) {
  match side {
    :left => (rect.right - 1, rect.bottom)
    :right => (rect.left, rect.bottom)
    :below => (rect.top - 1, rect.left)
    :above => (rect.bottom, rect.left)
  }
}

fn Targets.of(candidates: [Tile], side: Side) -> Targets {
  Targets { side, sorted: candidates.sorted_by(tile => entrance(tile.rect, side)) }
}

// Returns the tile that this rectangle's link has to lead to, if that's one of these.
fn Targets.link_from(self, rect: Rect) -> Id? {
  (x, y) = @side.corner(rect)
  cell = if @side is :left | :right { (x, y) } else { (y, x) }
  nearest = try @sorted.get(@sorted.partition_point(tile => entrance(tile.rect, @side) <= cell) - 1)
  if nearest.rect.holds(x, y) { nearest.id } else { none }
}
