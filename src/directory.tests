import system { FakeDisk }
import ./helpers { new_store }

with Fs, Disk, FileInfo, FileControl = FakeDisk.new()

// Adds the name if it's missing, and otherwise removes it, in both the directory and the model.
fn Directory.toggle(edit self, edit store: Store, edit model: Map<Text, Id>, name: Name) {
  expect @find(edit store, name)?.target == model.get(name)
  if model.swap_remove(name) is some(target) {
    expect @remove(edit store, name) == target
  } else {
    expect @remove(edit store, name) is none
    saved = names.save(edit store, name)
    @insert(edit store, name, Entry { name: saved, target: saved })
    model[name] = saved
  }
}

test "a directory agrees with a Map, and frees all that it used" (numbers: List<u8>) {
  var store = new_store(), directory = Directory {}, model = Map<Text, Id>()
  for number in List.filled_by(30, index => u8(index)) + numbers {
    directory.toggle(edit store, edit model, Name("suite-{number % 40}"))
  }

  listed = Map.of(
    directory.entries(edit store),
    ((_, entry)) => (Text(names.load(edit store, entry.name)), entry.target),
  )
  expect listed == model

  for name in model.keys() { directory.toggle(edit store, edit model, Name(name)) }
  expect directory.root is none and store.free_records().size == store.count() - 1
}

test "two names with the same hash are kept apart" {
  (first, second) = (Name("suite-56213"), Name("suite-111152"))
  expect xxh.xxh32(first) == xxh.xxh32(second)

  var store = new_store(), directory = Directory {}, model = Map<Text, Id>()
  for name in [first, second, first, first, second, first] {
    directory.toggle(edit store, edit model, name)
  }
}

test "a name of any length reads back" {
  var store = new_store()
  name = Name(each("", "x") + "é".repeat(each(1, 15, 16, 17, 32, 5000)))
  saved = names.save(edit store, name)
  expect names.load(edit store, saved) == name
}

test "a name is one printable word" {
  expect Name.of(each("", "two words", "tab\t", "line\n", "nul\u{0}", "\u{1b}[0m")) is none
}
