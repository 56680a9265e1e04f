// Helpers for the tests that call the engine directly. Those that make a plan need a fake disk.
import cli
import ./commands { Command }
import ./floors { Floor }
import ./names { Name }
import ./plan { Plan }
import ./rect { Coordinate, Rect }
import ./records { Store }
import ./refusal { Refusal }

pub fn box(left: Coordinate, bottom: Coordinate, right: Coordinate, top: Coordinate) -> Rect {
  Rect { left, bottom, right, top }
}

pub fn new_store() -> Store {
  records.create("plan")
  records.open("plan", :change)
}

pub fn command_of(line: Str) -> Command { cli.parse<Command>("test", line.words().list()) }

// An open plan that takes one command after another, as it would in a batch.
pub data Engine { store: Store, plan: Plan = Plan() }

pub fn Engine.new(take store: Store) -> Engine { Engine { store } }

// Returns what the command prints, and fails if it's refused.
pub fn Engine.run(edit self, command: Command) -> Text {
  var out = ""
  command.run(edit @store, edit @plan, edit out)
  out
}

// Returns what the command prints, or why it's refused.
pub fn Engine.answer(edit self, command: Command) -> Text {
  @run(command) catch Refusal(refusal) { refusal.message() }
}

// Returns a floor as its record has it.
pub fn saved_floor(edit store: Store, name: Name) -> Floor {
  var fresh = Plan()
  fresh.floor_named(edit store, name)
}
