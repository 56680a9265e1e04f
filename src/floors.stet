// A floor is a rectangle that its tiles cover exactly once.
part proofs/floors

import ./directory { Directory, Entry }
import ./layout { cover, has_cell, overlap }
import ./names { Name }
import ./occupants { Occupant, Purpose }
import ./rect { Length, Rect, max_coordinate }
import ./records { Id, Store, damaged, is_untouched, link }
import ./refusal { Refusal }
import ./snapshot {
  Snapshot, is_clear, is_first_obstacle, is_part_of, is_reading, is_sound, is_occupant, is_vacant,
  keeps_the_rules, outlines,
}
import ./stitching { Shape }
import ./strips
import ./swaps { is_closed, is_fair_start }
import ./tiles { Scan, Tile, distinct }
import ./walker { Walker }

pub type Floor {
  pub readonly id: Id,
  pub readonly bounds: Rect,
  pub readonly occupants: Directory = Directory {},
  // Its start is saved with each edit, and the rest of it never is.
  walker: Walker,
}

// Makes a floor that's one vacant strip, and returns its record.
pub fn create(edit store: Store, width: Length, height: Length) -> Id {
  bounds = Rect { left: 0, bottom: 0, right: width, top: height }
  strip = Tile { id: store.allocate(), rect: bounds }
  strip.write(edit store)

  floor = Floor { id: store.allocate(), bounds, walker: Walker(strip.id) }
  floor.write(edit store)
  floor.id
}

pub fn read(edit store: Store, id: Id) -> Floor {
  fields = store.read(id, :floor)
  (some(right), some(top), some(start)) = (
    Length.of(fields[0]),
    Length.of(fields[1]),
    Id.of(fields[2]),
  ) else fail damaged(id, "isn't a floor")
  bounds = Rect { left: 0, bottom: 0, right, top }
  occupants = Directory { root: Id.of(fields[3]) }
  Floor { id, bounds, occupants, walker: Walker(start) }
}

fn Floor.write(self, edit store: Store) {
  (width, height) = (u32(@bounds.right), u32(@bounds.top))
  store.write(@id, :floor, [width, height, @walker.start, link(@occupants.root), 0, 0, 0, 0, 0])
}

fn Floor.start_tile(self, edit store: Store) -> Tile { tiles.read(edit store, @walker.start) }

pub fn Floor.tile_at(edit self, edit store: Store, x: Int, y: Int) -> Tile {
  require @bounds.holds(x, y)

  from = @start_tile(edit store)
  @walker.find(edit store, from, x, y)
}

pub fn Floor.occupant_named(self, edit store: Store, name: Name) -> Tile {
  entry = @occupants.find(edit store, name) else fail Refusal.no_occupant(name)
  tiles.read(edit store, entry.target)
}

pub fn Floor.scan(edit self, edit store: Store) -> Scan { Scan.from(@tile_at(edit store, 0, 0)) }

// Lists every tile, the lowest first and then the leftmost.
pub fn Floor.all_tiles(edit self, edit store: Store) -> List<Tile> {
  claim every floor: Snapshot {
    if succeeds and is_reading(floor) {
      snapshot.is_listed_up_to(floor, result, (max_coordinate, 0))
    }
  }

  var scan = @scan(edit store), found = List<Tile>()
  while scan.next(edit store) is some(tile) {
    invariant every floor: Snapshot {
      if is_reading(floor) {
        scan.is_on(floor) and snapshot.is_listed_up_to(floor, found, scan.reached)
      }
    }

    found.push(tile)
  }

  found
}

fn Floor.refuse_if_in_use(self, edit store: Store, name: Name) {
  if @occupants.find(edit store, name) is some(entry) {
    fail Refusal.occupant_exists(occupant_of(tiles.read(edit store, entry.target)).purpose, name)
  }
}

// An outline is none if it would reach past the largest coordinate, and so past any floor's edge.
fn Floor.within_bounds(self, outline: Rect?) -> Rect {
  if outline is some(rect) and @bounds.encloses(rect) { rect } else { fail Refusal.off_floor }
}

// Each of the three edits looks up its name, and then checks any outline against the floor's edge
// and the other occupants. Only then does it change anything.
pub fn Floor.add_occupant(
  edit self,
  edit store: Store,
  purpose: Purpose,
  name: Name,
  outline: Rect?,
) {
  // An occupant is only drawn where it's on the floor, and overlaps no other.
  claim before stitching.replace_tiles(_, _, _, _) {
    every floor: Snapshot {
      if is_reading(floor) and floor.bounds == old @bounds {
        outline is some(rect) and is_vacant(floor, rect)
      }
    }
  }

  // The floor keeps its rules, gains just this occupant, and loses none.
  claim before stitching.replace_tiles(_, _, leaving, shapes) {
    (every tile in leaving { tile.occupant is none })
      and (every shape in shapes { shape.occupant is none or shape.rect == outline })
      and (any shape in shapes { shape.occupant?.purpose == purpose })
      and every floor: Snapshot {
        if is_reading(floor) { keeps_the_rules(floor, leaving, shapes) }
      }
  }

  // The obstacle that's named is an occupant that really is in the way, and no record has changed.
  claim every floor: Snapshot {
    if is_reading(floor) and fails Refusal.overlaps(its_purpose, its_name, obstacle) {
      outline is some(rect)
        and is_first_obstacle(floor, obstacle, rect, none)
        and is_occupant(floor, its_purpose, its_name, obstacle)
    }
  }

  claim if fails Refusal(_) { is_untouched() and @occupants == old @occupants }

  @refuse_if_in_use(edit store, name)
  rect = @within_bounds(outline)

  from = @start_tile(edit store)
  corner = @walker.move_to(edit store, from, rect.left, rect.bottom)
  affected = distinct(@tiles_under(edit store, corner, rect))

  saved_name = names.save(edit store, name)
  leftovers = strips.carve(affected.map(tile => tile.rect), rect)
  newcomer = Shape { rect, occupant: Occupant { purpose, name: saved_name } }
  prove every floor: Snapshot {
    if is_reading(floor) { is_fair_start(floor, affected, leftovers, newcomer) }
  } by {
    lies_on_once(floor, affected, rect)
  }

  drawn = swaps.retile(edit store, edit @walker, affected, leftovers, newcomer)
  @occupants.insert(edit store, name, Entry { name: saved_name, target: drawn })
  @write(edit store)
}

pub fn Floor.remove_occupant(edit self, edit store: Store, name: Name) {
  // The floor keeps its rules, loses no other occupant, and gains none.
  claim before stitching.replace_tiles(_, _, leaving, shapes) {
    (every shape in shapes { shape.occupant is none })
      and (every a in leaving {
        every b in leaving { a.occupant is none or b.occupant is none or a == b }
      })
      and every floor: Snapshot {
        if is_reading(floor) { keeps_the_rules(floor, leaving, shapes) }
      }
  }

  claim if fails Refusal(_) { is_untouched() and @occupants == old @occupants }

  id = @occupants.remove(edit store, name) else fail Refusal.no_occupant(name)
  taken = tiles.read(edit store, id)
  _ = occupant_of(taken)  // This reports a name that leads to a strip.
  affected = with_strips_beside(edit store, taken)

  leftovers = strips.heal(affected.map(tile => tile.rect))
  _ = swaps.retile(edit store, edit @walker, affected, leftovers)
  @write(edit store)
}

// Gives an occupant a new outline. That's one swap, since to take it out first could cut a long
// aisle in two, only for its return to join that up again.
pub fn Floor.redraw_occupant(edit self, edit store: Store, name: Name, outline: Rect?) {
  // It's only drawn where it's on the floor, and overlaps no other occupant.
  claim before stitching.replace_tiles(_, _, _, _) {
    last Floor.occupant_named(name: name) returned moving and every floor: Snapshot {
      if is_reading(floor) and floor.bounds == old @bounds {
        outline is some(rect) and is_clear(floor, rect, moving)
      }
    }
  }

  // The floor keeps its rules. This occupant has just its new outline, with its old kind and name,
  // and no other comes or goes.
  claim before stitching.replace_tiles(_, _, leaving, shapes) {
    last Floor.occupant_named(name: name) returned moving
      and outline is some(rect)
      and (every tile in leaving { tile.occupant is none or tile == moving })
      and (every shape in shapes {
        shape.occupant is none or shape == Shape { rect, occupant: moving.occupant }
      })
      and shapes.has(Shape { rect, occupant: moving.occupant })
      and every floor: Snapshot {
        if is_reading(floor) {
          leaving.has(moving) and keeps_the_rules(floor, leaving, shapes)
        }
      }
  }

  // The obstacle that's named is another occupant that really is in the way, and no record has
  // changed.
  claim every floor: Snapshot {
    if is_reading(floor) and fails Refusal.overlaps(its_purpose, its_name, obstacle) {
      last Floor.occupant_named(name: name) returned moving
        and outline is some(rect)
        and obstacle != moving.rect
        and is_first_obstacle(floor, obstacle, rect, moving)
        and is_occupant(floor, its_purpose, its_name, obstacle)
    }
  }

  claim if fails Refusal(_) { is_untouched() and @occupants == old @occupants }

  moving = @occupant_named(edit store, name)
  occupant = occupant_of(moving)
  rect = @within_bounds(outline)

  corner = @walker.move_to(edit store, moving, rect.left, rect.bottom)
  crossed = @tiles_under(edit store, corner, rect, moving)
  affected = distinct(crossed + with_strips_beside(edit store, moving))

  leftovers = strips.carve(strips.heal(affected.map(tile => tile.rect)), rect)
  newcomer = Shape { rect, occupant }
  prove every floor: Snapshot {
    if is_reading(floor) { is_fair_start(floor, affected, leftovers, newcomer) }
  } by {
    lies_on_once(floor, affected, rect)
  }

  drawn = swaps.retile(edit store, edit @walker, affected, leftovers, newcomer)
  if drawn != moving.id { @occupants.retarget(edit store, name, drawn) }
  @write(edit store)
}

// For a tile that the floor's directory leads to.
fn occupant_of(named: Tile) -> Occupant {
  named.occupant else fail damaged(named.id, "is a strip that has a name")
}

fn with_strips_beside(edit store: Store, taken: Tile) -> List<Tile> {
  claim if succeeds {
    result.has(taken) and every tile in result { tile == taken or tile.occupant is none }
  }

  claim every floor: Snapshot {
    if succeeds and is_reading(floor) and floor.tiles.has(taken) {
      is_part_of(floor, result) and is_closed(floor, result)
    }
  }

  beside = taken.neighbors(edit store, :left) + taken.neighbors(edit store, :right)
  prove every floor: Snapshot {
    if is_reading(floor) and floor.tiles.has(taken) { beside.all_distinct(tile => tile) }
  }

  var group = beside.filter(tile => tile.is_vacant())
  group.push(taken)
  prove every floor: Snapshot {
    if is_reading(floor) and floor.tiles.has(taken) { group.all_distinct(tile => tile) }
  }

  group
}

// Gives a place that a search has found the test that adding a suite there would have to pass. Only
// a damaged floor fails it.
pub fn Floor.confirm_vacant(edit self, edit store: Store, place: Rect) {
  disagreement = "is a floor whose tiles disagree"
  if not @bounds.encloses(place) { fail damaged(@id, disagreement) }

  corner = @tile_at(edit store, place.left, place.bottom)
  _ = @tiles_under(edit store, corner, place) catch Refusal(_) { fail damaged(@id, disagreement) }
}

// Lists the strips that a rectangle lies on, and `moving` if it lies on that too, some of them more
// than once. Fails with the other occupant that holds the lowest and then leftmost cell of an
// overlap. `corner` is the tile at the rectangle's bottom left.
fn Floor.tiles_under(
  edit self,
  edit store: Store,
  corner: Tile,
  rect: Rect,
  moving: Tile? = none,
) -> List<Tile> {
  proved require @bounds.encloses(rect), has_cell(corner.rect, rect.left, rect.bottom)
  claim if succeeds {
    (every tile in result { tile.occupant is none or tile == moving }) and every x: Int, y: Int {
      if has_cell(rect, x, y) {
        any tile in result { has_cell(tile.rect, x, y) }
      }
    }
  }

  claim every floor: Snapshot {
    if succeeds and is_reading_with(floor, corner, moving) {
      every tile in result { floor.tiles.has(tile) }
    }
  }

  claim every floor: Snapshot {
    if succeeds and is_reading_with(floor, corner, moving) and floor.bounds == old @bounds {
      is_clear(floor, rect, moving)
    }
  }

  claim every floor: Snapshot {
    if is_reading_with(floor, corner, moving) and fails Refusal.overlaps(purpose, name, obstacle) {
      obstacle != moving?.rect
        and is_first_obstacle(floor, obstacle, rect, moving)
        and is_occupant(floor, purpose, name, obstacle)
    }
  }

  // It goes from left to right along a row, and then up to the next row in which a tile changes.
  var crossed = List<Tile>()
  var tile = corner
  var column = rect.left
  var row = rect.bottom
  var next_row = rect.top
  loop {
    invariant has_cell(tile.rect, column, row)
      and has_cell(rect, column, row)
      and row < next_row <= rect.top
    invariant every done in crossed { done.occupant is none or done == moving }
    invariant every x: Int, y: Int {
      if has_cell(rect, x, y) and (y < row or (y < next_row and x < column)) {
        any done in crossed { has_cell(done.rect, x, y) }
      }
    }

    invariant every floor: Snapshot {
      if is_reading_with(floor, corner, moving) {
        floor.tiles.has(tile) and every done in crossed { floor.tiles.has(done) }
      }
    }

    if tile.occupant is some(obstacle) and tile != moving {
      proof no_obstacle_comes_before(rect, moving, crossed, row, column)
      fail Refusal.overlaps(obstacle.purpose, names.load(edit store, obstacle.name), tile.rect)
    }

    crossed.push(tile)
    next_row = min(next_row, tile.rect.top)
    if tile.rect.right < rect.right {
      column = tile.rect.right
      beside = @walker.find(edit store, tile, column, row)
      if tile.is_vacant() and beside.is_vacant() {
        fail damaged(beside.id, "is a strip beside another strip")
      }

      tile = beside
    } else {
      if next_row == rect.top {
        proof no_obstacle_comes_before(rect, moving, crossed, rect.top, 0)
        return crossed
      }

      (column, row, next_row) = (rect.left, next_row, rect.top)
      tile = @walker.find(edit store, tile, column, row)
    }
  }
}
