import system { FakeDisk }
import ./helpers { Engine, command_of, new_store, saved_floor }

with Fs, Disk, FileInfo, FileControl = FakeDisk.new()

test "a floor that gets a removed floor's record has nothing of that floor" {
  var engine = Engine(new_store()), ids = Set<Id>()
  for width in 2..10 {
    _ = engine.run(command_of("add-floor f {width} 3"))
    ids.add(saved_floor(edit engine.store, "f").id)
    expect engine.run(command_of("at f {width - 1} 0")) == "vacant 0 0 {width} 3\n"
    _ = engine.run(:remove_floor("f"))
  }

  // Some record has held two of the floors.
  expect ids.size < 8
}
