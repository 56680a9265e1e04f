// Swaps some of a floor's tiles for others that cover the same cells, and repairs the links. Every
// edit comes down to this.
//
// A strip can have any number of neighbors, and an edit mostly takes only a little off it or adds a
// little on. So a new tile takes over the record of the old one that it's most like, and the links
// that lead there stay right without being read.
import ./occupants { Occupant }
import ./rect { Rect }
import ./records { Id, Store, damaged }
import ./tiles { Side, Tile }

// A tile that has no record or links yet.
pub data Shape { rect: Rect, occupant: Occupant? = none }

// The cells that pass from an old rectangle to a new one, and where those are in their lists.
pub data Handover { from: Size, to: Size, cells: Rect }

// Lists each overlap of an old rectangle with a new one. It sweeps upward, since an edit can span
// any number of rows, but has only a few rectangles in each.
pub fn handovers(before: [Rect], after: [Rect]) -> List<Handover> {
  claim every pair in result { handover(before, after, pair.from, pair.to) == pair }
  claim every from in 0..before.size {
    every to in 0..after.size { is_listed(result, before, after, from, to) }
  }

  all = before + after
  order = List.filled_by(all.size, at => at).sorted_by(at => all[at].bottom)
  prove every at in 0..all.size { order.has(at) }

  var found = List<Handover>(), open = List<Int>()
  for step, next in order {
    invariant every pair in found { handover(before, after, pair.from, pair.to) == pair }
    invariant every at in order[..step] {
      open.has(at) or every later in order[step..] { all[at].top <= all[later].bottom }
    }

    invariant every from in order[..step] {
      every at in order[..step] { is_listed(found, before, after, from, at - before.size) }
    }

    open.retain(at => all[at].top > all[next].bottom)
    found.append(
      open.filter_map(at => handover(before, after, min(at, next), max(at, next) - before.size))
    )
    open.push(next)
  }

  prove every from in 0..before.size {
    every to in 0..after.size { is_listed(found, before, after, from, to) }
  } by {
    prove order.has(from) and order.has(before.size + to)
  }

  found
}

fn handover(before: [Rect], after: [Rect], from: Int, to: Int) -> Handover? {
  (old_rect, new_rect) = (try before.get(from), try after.get(to))
  Handover { from, to, cells: try old_rect.common_part(new_rect) }
}

spec fn is_listed(found: [Handover], before: [Rect], after: [Rect], from: Int, to: Int) -> Bool {
  if handover(before, after, from, to) is some(pair) { found.has(pair) } else { true }
}

// Returns a tile for each shape, with no links yet, and the old records that none takes over.
// The pairs that have the most wall in common choose first.
fn assign_records(
  edit store: Store,
  outgoing: [Tile],
  shapes: [Shape],
  passed: [Handover],
) -> (List<Tile>, List<Id?>) {
  ranked =
    passed.sorted_by(pair => -common_wall(outgoing[pair.from], shapes[pair.to].rect, pair.cells))
  var spare: List<Id?> = outgoing.map(tile => tile.id)
  var inherited = List<Id?>.filled(shapes.size, none)
  for Handover { from, to, .. } in ranked {
    if inherited[to] is none { inherited[to] = spare[from].take() }
  }

  var incoming = List<Tile>()
  for at, Shape { rect, occupant } in shapes {
    incoming.push(Tile { id: inherited[at] else store.allocate(), rect, occupant })
  }

  (incoming, spare)
}

// The floor's edge doesn't count, since no links come from there.
fn common_wall(tile: Tile, rect: Rect, cells: Rect) -> Int {
  Side.all.sum(side => {
    if tile.links[Int(side)] is none or not side.is_flush(tile.rect, rect) { return 0 }
    if side is :left | :right { cells.height() } else { cells.width() }
  })
}

// Returns the new tiles.
pub fn replace_tiles(
  edit store: Store,
  floor_id: Id,
  outgoing: [Tile],
  shapes: [Shape],
) -> List<Tile> {
  // On a sound floor it's proved that these agree, so if they don't, the old tiles are wrong.
  if outgoing.sum(tile => tile.rect.area()) != shapes.sum(shape => shape.rect.area()) {
    fail damaged(outgoing[0].id, "is among tiles that overlap")
  }

  passed = handovers(outgoing.map(tile => tile.rect), shapes.map(shape => shape.rect))
  var (incoming, spare) = assign_records(edit store, outgoing, shapes, passed)

  // These walks follow the old links, so they come before any change.
  var repairs = List<Repair>()
  for Handover { from, to, cells } in passed {
    tile = outgoing[from]
    edit successor = incoming[to]
    for side in Side.all {
      if not side.is_flush(tile.rect, successor.rect) { continue }

      first = tile.neighbor_of_part(edit store, floor_id, side, cells) else continue
      if side.corner(cells) == side.corner(successor.rect) { successor.links[Int(side)] = first.id }
      if successor.id != tile.id {
        list_repairs(edit store, first, side, cells, successor.id, edit repairs)
      }
    }
  }

  // Some of those neighbors are old tiles too. Their records are written over below, and the links
  // that lead to them are replaced.
  for Repair { tile, side, target } in repairs {
    var repaired = tiles.read(edit store, tile)
    repaired.links[Int(side)] = target
    repaired.write(edit store)
  }

  for side in Side.all {
    targets = Targets.of(incoming, side)
    for edit tile in incoming {
      if targets.link_from(tile.rect) is some(id) { tile.links[Int(side)] = id }
    }
  }

  for tile in outgoing { store.signposts.forget(tile.id) }
  for unused in spare {
    if unused is some(id) { store.free(id) }
  }

  for tile in incoming { tile.write(edit store) }
  incoming
}

// A tile's link on one side has to lead somewhere new.
data Repair { tile: Id, side: Side, target: Id }

// Goes through the neighbors on one side of some cells, and lists the links that lead into those.
fn list_repairs(
  edit store: Store,
  first: Tile,
  side: Side,
  cells: Rect,
  target: Id,
  edit repairs: List<Repair>,
) {
  var neighbor = first
  loop {
    (x, y) = side.opposite().corner(neighbor.rect)
    if cells.holds(x, y) {
      repairs.push(Repair { tile: neighbor.id, side: side.opposite(), target })
    }

    if side.ends_at(cells, neighbor.rect) { return }
    neighbor = neighbor.step(edit store, side.onward())
  }
}

// The tiles that links on one side could lead to, sorted by `entrance`.
type Targets { side: Side, sorted: List<Tile> }

// The line of cells at which a link on this side enters a tile, and where on that line the tile
// begins.
fn entrance(rect: Rect, side: Side) -> (Int, Int) {
  match side {
    :left => (rect.right - 1, rect.bottom)
    :right => (rect.left, rect.bottom)
    :below => (rect.top - 1, rect.left)
    :above => (rect.bottom, rect.left)
  }
}

fn Targets.of(candidates: [Tile], side: Side) -> Targets {
  Targets { side, sorted: candidates.sorted_by(tile => entrance(tile.rect, side)) }
}

// Returns the tile that this rectangle's link has to lead to, if that's one of these.
fn Targets.link_from(self, rect: Rect) -> Id? {
  (x, y) = @side.corner(rect)
  cell = if @side is :left | :right { (x, y) } else { (y, x) }
  nearest = try @sorted.get(@sorted.partition_point(tile => entrance(tile.rect, @side) <= cell) - 1)
  if nearest.rect.holds(x, y) { nearest.id } else { none }
}
