// A floor is a rectangle that its tiles cover exactly once.
import ./directory { Directory }
import ./rect { Length, Rect }
import ./records { Id, Store, damaged, link }
import ./tiles { Scan, Tile }

pub type Floor {
  pub readonly id: Id,
  pub readonly bounds: Rect,
  pub readonly suites: Directory = Directory {},
  // A tile from the latest edit. Walks start there, since the next edit is likely to be near it.
  start: Id,
}

// Makes a floor that's one vacant strip.
pub fn create(edit store: Store, width: Length, height: Length) -> Floor {
  bounds = Rect { left: 0, bottom: 0, right: width, top: height }
  strip = Tile { id: store.allocate(), rect: bounds }
  strip.write(edit store)

  floor = Floor { id: store.allocate(), bounds, start: strip.id }
  floor.write(edit store)
  floor
}

pub fn read(edit store: Store, id: Id) -> Floor {
  fields = store.read(id, :floor)
  (some(right), some(top), some(start)) = (
    Length.of(fields[0]),
    Length.of(fields[1]),
    Id.of(fields[2]),
  ) else fail damaged(id, "isn't a floor")
  bounds = Rect { left: 0, bottom: 0, right, top }
  Floor { id, bounds, suites: Directory { root: Id.of(fields[3]) }, start }
}

fn Floor.write(self, edit store: Store) {
  (width, height) = (u32(@bounds.right), u32(@bounds.top))
  store.write(@id, :floor, [width, height, @start, link(@suites.root), 0, 0, 0, 0, 0])
}

pub fn Floor.tile_at(self, edit store: Store, x: Int, y: Int) -> Tile {
  require @bounds.holds(x, y)

  tiles.read(edit store, @start).walk_to(edit store, x, y)
}

pub fn Floor.scan(self, edit store: Store) -> Scan { Scan.from(@tile_at(edit store, 0, 0)) }

// Lists every tile, the lowest first and then the leftmost.
pub fn Floor.all_tiles(self, edit store: Store) -> List<Tile> {
  var scan = @scan(edit store), found = List<Tile>()
  while scan.next(edit store) is some(tile) { found.push(tile) }
  found
}
