// A plan is a directory of floors, whose root is the store's root.
import ./directory { Directory, Entry }
import ./floors { Floor }
import ./names { Name }
import ./rect { Length }
import ./records { Store, is_untouched }
import ./refusal { Refusal }

pub fn floor_directory(store: Store) -> Directory { Directory { root: store.root() } }

pub fn add_floor(edit store: Store, name: Name, width: Length, height: Length) {
  claim if fails Refusal(_) { is_untouched() }

  var listed = floor_directory(store)
  if listed.find(edit store, name) is not none { fail Refusal.floor_exists(name) }

  floor = floors.create(edit store, width, height)
  entry = Entry { name: names.save(edit store, name), target: floor.id }
  listed.insert(edit store, name, entry)
  store.set_root(listed.root)
}

pub fn remove_floor(edit store: Store, name: Name) {
  claim if fails Refusal(_) { is_untouched() }

  floor = floor_named(edit store, name)
  if floor.occupants.root is not none { fail Refusal.floor_in_use(name) }

  for tile in floor.all_tiles(edit store) { store.free(tile.id) }
  store.free(floor.id)

  var listed = floor_directory(store)
  _ = listed.remove(edit store, name)
  store.set_root(listed.root)
}

pub fn floor_named(edit store: Store, name: Name) -> Floor {
  entry = floor_directory(store).find(edit store, name) else fail Refusal.no_floor(name)
  floors.read(edit store, entry.target)
}

// Lists the floors in order of name.
pub fn all_floors(edit store: Store) -> List<(Name, Floor)> {
  var found = List<(Name, Floor)>()
  for (_, entry) in floor_directory(store).entries(edit store) {
    found.push((names.load(edit store, entry.name), floors.read(edit store, entry.target)))
  }

  found.sort_by(((name, _)) => name[..])
  found
}
