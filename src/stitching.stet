// Swaps some of a floor's tiles for others that cover the same cells, and repairs the links. Every
// edit comes down to this.
//
// A strip can have any number of neighbors, and an edit mostly takes only a little off it or adds a
// little on. So a new tile takes over the record of the old one with which it shares the most
// neighbors, and their links stay right without being read.
import ./occupants { Occupant }
import ./rect { Rect }
import ./records { Id, Store, damaged }
import ./tiles { Side, Tile }
import ./walker { Walker }

// A tile that has no record or links yet.
pub data Shape { rect: Rect, occupant: Occupant? = none }

// The cells that pass from an old rectangle to a new one, and where those are in their lists.
pub data Handover { from: Size, to: Size, cells: Rect }

// Lists each overlap of an old rectangle with a new one. It sweeps upward, since an edit can span
// any number of rows, but has only a few rectangles in each.
pub fn handovers(before: [Rect], after: [Rect]) -> List<Handover> {
  claim every pair in result { handover(before, after, pair.from, pair.to) == pair }
  claim every from in 0..before.size {
    every to in 0..after.size { is_listed(result, before, after, from, to) }
  }

  all = before + after
  order = List.filled_by(all.size, at => at).sorted_by(at => all[at].bottom)
  prove every at in 0..all.size { order.has(at) }

  var found = List<Handover>(), open = List<Int>()
  for step, next in order {
    invariant every pair in found { handover(before, after, pair.from, pair.to) == pair }
    invariant every at in order[..step] {
      open.has(at) or every later in order[step..] { all[at].top <= all[later].bottom }
    }

    invariant every from in order[..step] {
      every at in order[..step] { is_listed(found, before, after, from, at - before.size) }
    }

    open.retain(at => all[at].top > all[next].bottom)
    found.append(
      open.filter_map(at => handover(before, after, min(at, next), max(at, next) - before.size))
    )
    open.push(next)
  }

  prove every from in 0..before.size {
    every to in 0..after.size { is_listed(found, before, after, from, to) }
  } by {
    prove order.has(from) and order.has(before.size + to)
  }

  found
}

fn handover(before: [Rect], after: [Rect], from: Int, to: Int) -> Handover? {
  (old_rect, new_rect) = (try before.get(from), try after.get(to))
  Handover { from, to, cells: try old_rect.common_part(new_rect) }
}

spec fn is_listed(found: [Handover], before: [Rect], after: [Rect], from: Int, to: Int) -> Bool {
  if handover(before, after, from, to) is some(pair) { found.has(pair) } else { true }
}

// Returns one of the new tiles, which is the occupant if there is one. Later walks start there.
pub fn replace_tiles(
  edit store: Store,
  edit walker: Walker,
  leaving: [Tile],
  shapes: [Shape],
) -> Id {
  // On a sound floor it's proved that these agree, so if they don't, the old tiles are wrong.
  if leaving.sum(tile => tile.rect.area()) != shapes.sum(shape => shape.rect.area()) {
    fail damaged(leaving[0].id, "is among tiles that overlap")
  }

  // These walks follow the old links, so they come before any change.
  walls = find_walls(edit store, edit walker, leaving, shapes)
  Survey { inbound, ranked } = survey(edit store, walls)

  var (incoming, spare) = assign_records(edit store, leaving, shapes, ranked)
  link_outward(edit incoming, walls)
  link_inward(edit store, leaving, incoming, inbound)
  for id in spare { store.free(id) }
  for tile in incoming { tile.write(edit store) }

  chosen = (incoming.first_where(tile => not tile.is_vacant()) else incoming[0]).id
  walker.note_swap(leaving, chosen)
  chosen
}

// Where a side of an old tile becomes a side of a new one. `first` is the neighbor at the end that
// the side's link leaves from.
data Wall { pair: Handover, side: Side, first: Tile }

// Leaves out the edges of the floor.
fn find_walls(
  edit store: Store,
  edit walker: Walker,
  leaving: [Tile],
  shapes: [Shape],
) -> List<Wall> {
  passed = handovers(leaving.map(tile => tile.rect), shapes.map(shape => shape.rect))
  var walls = List<Wall>()
  walls.reserve(Side.all.size * passed.size)
  for pair in passed {
    tile = leaving[pair.from]
    for side in Side.all {
      if not side.is_flush(tile.rect, shapes[pair.to].rect) { continue }
      first = walker.neighbor_of_part(edit store, tile, side, pair.cells) else continue
      walls.push(Wall { pair, side, first })
    }
  }

  walls
}

// A neighbor's link on one side, which leads into cells that change hands.
data Link { neighbor: Id, side: Side, pair: Handover }

data Survey {
  // The links that were met along the walls.
  inbound: List<Link>,
  // Each wall's handover, roughly in order of how many neighbors the wall has, the most last.
  ranked: List<Handover>,
}

// A walk along a wall. `next` is the neighbor that it has reached, and is none once it has ended.
data WallWalk { pair: Handover, side: Side, next: Tile? }

// Walks along all the walls by turns, so the short ones end first. It stops once the rest could all
// keep their old tiles' records, since the links along those won't have to change.
fn survey(edit store: Store, walls: [Wall]) -> Survey {
  var unfinished =
    walls.map(wall => WallWalk { pair: wall.pair, side: wall.side, next: wall.first })
  var inbound = List<Link>(), ranked = List<Handover>(), stride = 2
  inbound.reserve(walls.size)
  ranked.reserve(walls.size)
  loop {
    for edit walk in unfinished {
      walk.advance(edit store, stride, edit inbound)
      if walk.next is none { ranked.push(walk.pair) }
    }

    unfinished.retain(walk => walk.next is not none)
    if not have_rivals(unfinished) { break }

    // Looking for rivals costs more than a step does. Doubling keeps the turns few, and no walk
    // goes much more than twice as far as it had to.
    stride *= 2
  }

  for walk in unfinished { ranked.push(walk.pair) }
  Survey { inbound, ranked }
}

fn WallWalk.advance(edit self, edit store: Store, steps: Int, edit inbound: List<Link>) {
  for _ in 0..steps {
    neighbor = @next else return
    (x, y) = @side.opposite().corner(neighbor.rect)
    if @pair.cells.holds(x, y) {
      inbound.push(Link { neighbor: neighbor.id, side: @side.opposite(), pair: @pair })
    }

    @next = if @side.ends_at(@pair.cells, neighbor.rect) {
      none
    } else {
      neighbor.step(edit store, @side.onward())
    }
  }
}

// Returns true if these walls pass from one old tile to two new ones, or from two to one.
fn have_rivals(walks: [WallWalk]) -> Bool {
  var heirs = Map<Int, Int>(), donors = Map<Int, Int>()
  for WallWalk { pair, .. } in walks {
    if heirs.get_or_insert(pair.from, pair.to) != pair.to { return true }
    if donors.get_or_insert(pair.to, pair.from) != pair.from { return true }
  }

  false
}

// Makes a tile of each shape, with no links yet. The handovers with the most neighbors get the
// first choice of the old records. Also returns the old records that none has taken.
fn assign_records(
  edit store: Store,
  leaving: [Tile],
  shapes: [Shape],
  ranked: [Handover],
) -> (List<Tile>, List<Id>) {
  var spare: List<Id?> = leaving.map(tile => tile.id)
  var inherited = List<Id?>.filled(shapes.size, none)
  for Handover { from, to, .. } in reverse ranked {
    if inherited[to] is none { inherited[to] = spare[from].take() }
  }

  var incoming = List<Tile>()
  for at, Shape { rect, occupant } in shapes {
    incoming.push(Tile { id: inherited[at] else store.allocate(), rect, occupant })
  }

  (incoming, spare.filter_map(id => id))
}

// Points the neighbors' links at the new tiles, where the record has changed. Some of these
// neighbors are leaving too, so this has to come before their records are freed or written over.
fn link_inward(edit store: Store, leaving: [Tile], incoming: [Tile], inbound: [Link]) {
  for Link { neighbor, side, pair } in inbound {
    if incoming[pair.to].id == leaving[pair.from].id { continue }
    var repaired = tiles.read(edit store, neighbor)
    repaired.links[Int(side)] = incoming[pair.to].id
    repaired.write(edit store)
  }
}

// Fills in the new tiles' own links. Each leads to another new tile, or else to a wall's first
// neighbor.
fn link_outward(edit incoming: [Tile], walls: [Wall]) {
  for Wall { pair, side, first } in walls {
    edit tile = incoming[pair.to]
    if side.corner(pair.cells) == side.corner(tile.rect) { tile.links[Int(side)] = first.id }
  }

  for side in Side.all {
    targets = Targets.of(incoming, side)
    for edit tile in incoming {
      if targets.link_from(tile.rect) is some(id) { tile.links[Int(side)] = id }
    }
  }
}

// The tiles that links on one side could lead to, sorted by `entrance`.
type Targets { side: Side, sorted: List<Tile> }

// The line of cells at which a link on this side enters a tile, and where on that line the tile
// begins.
fn entrance(rect: Rect, side: Side) -> (Int, Int) {
  match side {
    :left => (rect.right - 1, rect.bottom)
    :right => (rect.left, rect.bottom)
    :below => (rect.top - 1, rect.left)
    :above => (rect.bottom, rect.left)
  }
}

fn Targets.of(candidates: [Tile], side: Side) -> Targets {
  Targets { side, sorted: candidates.sorted_by(tile => entrance(tile.rect, side)) }
}

// Returns the tile that this rectangle's link has to lead to, if that's one of these.
fn Targets.link_from(self, rect: Rect) -> Id? {
  (x, y) = @side.corner(rect)
  cell = if @side is :left | :right { (x, y) } else { (y, x) }
  nearest = try @sorted.get(@sorted.partition_point(tile => entrance(tile.rect, @side) <= cell) - 1)
  if nearest.rect.holds(x, y) { nearest.id } else { none }
}
