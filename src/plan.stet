// A plan is a directory of floors, whose root is the store's root.
import io
import ./directory { Directory, Entry }
import ./floors { Floor }
import ./names { Name }
import ./page { Damaged }
import ./rect { Length }
import ./records { Id, Store, is_untouched }
import ./refusal { Refusal }

// The floors that a run has used are kept, so that a batch's later lines find their walkers as the
// earlier ones left them. Each edit also writes its floor's record.
pub type Plan { in_use: Map<Id, Floor> }

pub fn Plan.new() -> Plan { Plan { in_use: Map() } }

pub fn floor_directory(store: Store) -> Directory { Directory { root: store.root() } }

pub fn add_floor(edit store: Store, name: Name, width: Length, height: Length) {
  claim if fails Refusal(_) { is_untouched() }

  var listed = floor_directory(store)
  if listed.find(edit store, name) is not none { fail Refusal.floor_exists(name) }

  target = floors.create(edit store, width, height)
  entry = Entry { name: names.save(edit store, name), target }
  listed.insert(edit store, name, entry)
  store.set_root(listed.root)
}

pub fn Plan.remove_floor(edit self, edit store: Store, name: Name) {
  claim if fails Refusal(_) { is_untouched() }

  edit floor = @floor_named(edit store, name)
  if floor.occupants.root is not none { fail Refusal.floor_in_use(name) }

  for tile in floor.all_tiles(edit store) { store.free(tile.id) }

  // Its walker goes with it, so nothing leads to the freed tile, and the next floor to get this
  // record starts afresh.
  id = floor.id
  store.free(id)
  _ = @in_use.swap_remove(id)

  var listed = floor_directory(store)
  _ = listed.remove(edit store, name)
  store.set_root(listed.root)
}

pub fn Plan.floor_named(edit self, edit store: Store, name: Name) -> edit Floor
    fails Refusal | Damaged | io.Error {
  entry = floor_directory(store).find(edit store, name) else fail Refusal.no_floor(name)
  @in_use.get_or_insert_by(entry.target, () => floors.read(edit store, entry.target))
}

// Lists the floors in order of name, as their records have them. A query that reads all of a floor
// has little use for what earlier walks have learned.
pub fn all_floors(edit store: Store) -> List<(Name, Floor)> {
  var found = List<(Name, Floor)>()
  for (_, entry) in floor_directory(store).entries(edit store) {
    found.push((names.load(edit store, entry.name), floors.read(edit store, entry.target)))
  }

  found.sort_by(((name, _)) => name[..])
  found
}
