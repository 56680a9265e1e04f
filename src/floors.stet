// A floor is a rectangle that its tiles cover exactly once.
part proofs/floors

import ./directory { Directory, Entry }
import ./layout { cover, covers, has_cell, is_beside, is_disjoint, is_stacked, is_wide, overlap }
import ./names { Name }
import ./occupants { Occupant, Purpose }
import ./rect { Length, Rect, max_coordinate }
import ./records { Id, Store, damaged, is_untouched, link }
import ./refusal { Refusal }
import ./snapshot {
  Snapshot, is_first_obstacle, is_part_of, is_reading, is_sound, is_occupant, is_vacant,
  keeps_the_rules, outlines,
}
import ./stitching { Handover, Shape }
import ./strips
import ./tiles { Scan, Side, Tile }

pub type Floor {
  pub readonly id: Id,
  pub readonly bounds: Rect,
  pub readonly occupants: Directory = Directory {},
  // A tile from the latest edit, or its bookmark if it has one. Walks start there, since the next
  // edit is likely to be near it.
  start: Id,
}

// Makes a floor that's one vacant strip.
pub fn create(edit store: Store, width: Length, height: Length) -> Floor {
  bounds = Rect { left: 0, bottom: 0, right: width, top: height }
  strip = Tile { id: store.allocate(), rect: bounds }
  strip.write(edit store)

  floor = Floor { id: store.allocate(), bounds, start: strip.id }
  floor.write(edit store)
  floor
}

pub fn read(edit store: Store, id: Id) -> Floor {
  fields = store.read(id, :floor)
  (some(right), some(top), some(start)) = (
    Length.of(fields[0]),
    Length.of(fields[1]),
    Id.of(fields[2]),
  ) else fail damaged(id, "isn't a floor")
  bounds = Rect { left: 0, bottom: 0, right, top }
  occupants = Directory { root: Id.of(fields[3]) }
  Floor { id, bounds, occupants, start: store.bookmarks.get(id) else start }
}

fn Floor.write(self, edit store: Store) {
  // Every edit ends here, and it may have freed the bookmark's tile.
  _ = store.bookmarks.swap_remove(@id)

  (width, height) = (u32(@bounds.right), u32(@bounds.top))
  store.write(@id, :floor, [width, height, @start, link(@occupants.root), 0, 0, 0, 0, 0])
}

pub fn Floor.tile_at(self, edit store: Store, x: Int, y: Int) -> Tile {
  require @bounds.holds(x, y)

  tiles.read(edit store, @start).walk_to(edit store, @id, x, y)
}

pub fn Floor.occupant_named(self, edit store: Store, name: Name) -> Tile {
  entry = @occupants.find(edit store, name) else fail Refusal.no_occupant(name)
  tiles.read(edit store, entry.target)
}

pub fn Floor.scan(self, edit store: Store) -> Scan { Scan.from(@tile_at(edit store, 0, 0)) }

// Lists every tile, the lowest first and then the leftmost.
pub fn Floor.all_tiles(self, edit store: Store) -> List<Tile> {
  claim every floor: Snapshot {
    if succeeds and is_reading(floor) {
      snapshot.is_listed_up_to(floor, result, (max_coordinate, 0))
    }
  }

  var scan = @scan(edit store), found = List<Tile>()
  while scan.next(edit store) is some(tile) {
    invariant every floor: Snapshot {
      if is_reading(floor) {
        scan.is_on(floor) and snapshot.is_listed_up_to(floor, found, scan.reached)
      }
    }

    found.push(tile)
  }

  found
}

pub fn Floor.refuse_if_in_use(self, edit store: Store, name: Name) {
  if @occupants.find(edit store, name) is some(entry) {
    fail Refusal.occupant_exists(purpose_of(tiles.read(edit store, entry.target)), name)
  }
}

pub fn Floor.add_occupant(edit self, edit store: Store, purpose: Purpose, name: Name, rect: Rect) {
  // An occupant is only drawn where it's on the floor, and overlaps no other.
  claim before stitching.replace_tiles(_, _, _, _) {
    every floor: Snapshot {
      if is_reading(floor) and floor.bounds == old @bounds { is_vacant(floor, rect) }
    }
  }

  // The floor keeps its rules, gains just this occupant, and loses none.
  claim before stitching.replace_tiles(_, _, leaving, shapes) {
    (every tile in leaving { tile.occupant is none })
      and (every shape in shapes { shape.occupant is none or shape.rect == rect })
      and (any shape in shapes { shape.occupant?.purpose == purpose })
      and every floor: Snapshot {
        if is_reading(floor) { keeps_the_rules(floor, leaving, shapes) }
      }
  }

  // The obstacle that's named is an occupant that really is in the way, and no record has changed.
  claim every floor: Snapshot {
    if is_reading(floor) and fails Refusal.overlaps(its_purpose, its_name, obstacle) {
      is_first_obstacle(floor, obstacle, rect)
        and is_occupant(floor, its_purpose, its_name, obstacle)
    }
  }

  claim if fails Refusal(_) { is_untouched() }

  @refuse_if_in_use(edit store, name)
  crossed = @strips_under(edit store, rect)

  saved_name = names.save(edit store, name)
  leftovers = strips.carve(crossed.map(tile => tile.rect), rect)
  newcomer = Shape { rect, occupant: Occupant { purpose, name: saved_name } }
  @start = retile(edit store, @id, crossed, leftovers, newcomer)
  @occupants.insert(edit store, name, Entry { name: saved_name, target: @start })
  @write(edit store)
}

// Returns the purpose and the outline that it had.
pub fn Floor.remove_occupant(edit self, edit store: Store, name: Name) -> (Purpose, Rect) {
  // The floor keeps its rules, loses no other occupant, and gains none.
  claim before stitching.replace_tiles(_, _, leaving, shapes) {
    (every shape in shapes { shape.occupant is none })
      and (every a in leaving {
        every b in leaving { a.occupant is none or b.occupant is none or a == b }
      })
      and every floor: Snapshot {
        if is_reading(floor) { keeps_the_rules(floor, leaving, shapes) }
      }
  }

  claim if fails Refusal(_) { is_untouched() }

  id = @occupants.remove(edit store, name) else fail Refusal.no_occupant(name)
  taken = tiles.read(edit store, id)
  freed = with_strips_beside(edit store, taken)
  @start = retile(edit store, @id, freed, strips.heal(freed.map(tile => tile.rect)))
  @write(edit store)
  (purpose_of(taken), taken.rect)
}

// Undoes `remove_occupant`, since the same occupants give the same strips. Only a damaged floor
// could refuse that.
pub fn Floor.put_back(edit self, edit store: Store, purpose: Purpose, name: Name, former: Rect) {
  claim if succeeds {
    Floor.add_occupant(purpose: purpose, name: name, rect: former) returned _
  }

  @add_occupant(edit store, purpose, name, former) catch Refusal(_) {
    fail damaged(@id, "is a floor whose tiles disagree")
  }
}

// For a tile that the floor's directory leads to.
fn purpose_of(named: Tile) -> Purpose {
  named.purpose() else fail damaged(named.id, "is a strip that has a name")
}

fn with_strips_beside(edit store: Store, taken: Tile) -> List<Tile> {
  claim if succeeds {
    result.has(taken) and every tile in result { tile == taken or tile.occupant is none }
  }

  claim every floor: Snapshot {
    if succeeds and is_reading(floor) and floor.tiles.has(taken) {
      is_part_of(floor, result) and is_closed(floor, result)
    }
  }

  beside = taken.neighbors(edit store, :left) + taken.neighbors(edit store, :right)
  prove every floor: Snapshot {
    if is_reading(floor) and floor.tiles.has(taken) { beside.all_distinct(tile => tile) }
  }

  var group = beside.filter(tile => tile.is_vacant())
  group.push(taken)
  prove every floor: Snapshot {
    if is_reading(floor) and floor.tiles.has(taken) { group.all_distinct(tile => tile) }
  }

  group
}

// Gives a place that a search has found the test that adding a suite there would have to pass. Only
// a damaged floor fails it.
pub fn Floor.confirm_vacant(self, edit store: Store, place: Rect) {
  _ = @strips_under(edit store, place) catch Refusal(_) {
    fail damaged(@id, "is a floor whose tiles disagree")
  }
}

// Lists the strips that a rectangle lies on, from the bottom up. Fails if it leaves the floor, or
// else with the occupant that holds the lowest and then leftmost cell of an overlap. Strips are as
// wide as possible, so where a row of the rectangle is vacant, one strip holds all of it.
fn Floor.strips_under(self, edit store: Store, rect: Rect) -> List<Tile> {
  claim if succeeds {
    (every tile in result { tile.occupant is none }) and every x: Int, y: Int {
      if has_cell(rect, x, y) {
        any tile in result { has_cell(tile.rect, x, y) }
      }
    }
  }

  claim every floor: Snapshot {
    if succeeds and is_reading(floor) { is_part_of(floor, result) }
  }

  claim every floor: Snapshot {
    if succeeds and is_reading(floor) and floor.bounds == @bounds { is_vacant(floor, rect) }
  }

  claim every floor: Snapshot {
    if is_reading(floor) and fails Refusal.overlaps(purpose, name, obstacle) {
      is_first_obstacle(floor, obstacle, rect) and is_occupant(floor, purpose, name, obstacle)
    }
  }

  if not @bounds.encloses(rect) { fail Refusal.off_floor }

  // The obstacle would be a poor bookmark, since a walk from a long corridor starts at one end of
  // it.
  (first, bookmark) = tiles.read(edit store, @start).walk(edit store, @id, rect.left, rect.bottom)
  var crossed = List<Tile>(), row = rect.bottom, tile = first
  loop {
    invariant has_cell(tile.rect, rect.left, row) and rect.bottom <= row < rect.top
    invariant every done in crossed { done.occupant is none and done.rect.top <= row }
    invariant every x: Int, y: Int {
      if has_cell(rect, x, y) and y < row {
        any done in crossed { has_cell(done.rect, x, y) }
      }
    }

    invariant every floor: Snapshot {
      if is_reading(floor) {
        floor.tiles.has(tile) and every other in floor.tiles {
          if other.occupant is not none and overlap(other.rect, rect) {
            max(other.rect.bottom, rect.bottom) >= row
          }
        }
      }
    }

    if not tile.is_vacant() or tile.rect.right < rect.right {
      // Without this, each of a batch's refused lines would walk all the way from the latest edit.
      store.bookmarks[@id] = bookmark
      if not tile.is_vacant() { fail overlap_with(edit store, tile) }
      fail overlap_with(edit store, tile.walk_to(edit store, @id, tile.rect.right, row))
    }

    crossed.push(tile)
    row = tile.rect.top
    if row >= rect.top { return crossed }
    tile = tile.walk_to(edit store, @id, rect.left, row)
  }
}

fn overlap_with(edit store: Store, obstacle: Tile) -> Refusal {
  occupant = obstacle.occupant else fail damaged(obstacle.id, "is a strip beside another strip")
  :overlaps(occupant.purpose, names.load(edit store, occupant.name), obstacle.rect)
}

// Replaces some tiles with these strips, and perhaps an occupant. A strip that lines up with one
// just above or below the old tiles merges with it. Returns one of the new tiles, which is the
// occupant if there is one.
fn retile(
  edit store: Store,
  floor_id: Id,
  outgoing: [Tile],
  vacant: [Rect],
  newcomer: Shape? = none,
) -> Id {
  (leaving, shapes) = plan_swap(edit store, floor_id, outgoing, vacant, newcomer)
  incoming = stitching.replace_tiles(edit store, floor_id, leaving, shapes)
  (incoming.first_where(tile => not tile.is_vacant()) else incoming[0]).id
}

// Returns all the tiles that have to go, and the shapes that take their place.
fn plan_swap(
  edit store: Store,
  floor_id: Id,
  outgoing: [Tile],
  vacant: [Rect],
  newcomer: Shape?,
) -> (List<Tile>, List<Shape>) {
  claim every floor: Snapshot {
    if succeeds and is_reading(floor) and is_fair_start(floor, outgoing, vacant, newcomer) {
      keeps_the_rules(floor, result.0, result.1)
    }
  }

  claim if succeeds {
    (every tile in result.0 { tile.occupant is none or outgoing.has(tile) })
      and outgoing.is_prefix_of(result.0)
      and (every shape in result.1 { shape.occupant is none or shape == newcomer })
      and if newcomer is some(shape) { result.1.has(shape) }
  }

  absorbed = strips_in_line(edit store, floor_id, outgoing, vacant)
  merged = strips.merge_stacked(vacant + absorbed.map(tile => tile.rect))

  var shapes = merged.map(rect => Shape { rect })
  if newcomer is some(shape) { shapes.push(shape) }
  prove every x: Int, y: Int {
    cover(shapes.map(shape => shape.rect), x, y)
      == cover(merged, x, y) + newcomer_cover(newcomer, x, y)
  }

  prove every floor: Snapshot {
    if is_reading(floor) and is_fair_start(floor, outgoing, vacant, newcomer) {
      keeps_the_rules(floor, outgoing + absorbed, shapes)
    }
  } by {
    absorbed_strips_fit_in(floor, outgoing, vacant, absorbed)
    has_no_strip_beside(floor, outgoing + absorbed, merged)
  }

  (outgoing + absorbed, shapes)
}

// Lists the strips around `outgoing` whose whole top or bottom is that of one of the new strips.
fn strips_in_line(edit store: Store, floor_id: Id, outgoing: [Tile], vacant: [Rect]) -> List<Tile> {
  claim if succeeds {
    every tile in result { tile.occupant is none }
  }

  claim every floor: Snapshot {
    if succeeds and is_reading(floor) and is_part_of(floor, outgoing) {
      are_absorbed(floor, outgoing, vacant, result)
    }
  }

  members = Set.of(outgoing.map(tile => tile.id))
  var found = Map<Id, Tile>()
  for Handover { from, to, cells } in stitching.handovers(outgoing.map(tile => tile.rect), vacant) {
    (tile, rect) = (outgoing[from], vacant[to])
    for side in [Side.below, :above] {
      if side.is_flush(tile.rect, rect)
          and tile.neighbor_of_part(edit store, floor_id, side, cells) is some(other)
          and other.is_vacant()
          and (other.rect.stacks_under(rect) or rect.stacks_under(other.rect))
          and not members.has(other.id) {
        found[other.id] = other
      }
    }
  }

  found.values()
}
