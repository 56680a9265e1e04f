// Makes up a leasing team's commands on several floors, and works out each answer from the model.
import random
import ./model { Axis, Block, Model, Sort, summary_lines }

pub type Answer = prints(Text) | refused(Text)
pub data Turn { line: Text, answer: Answer }

pub data Session { rng: random.Rng, floors: Map<Text, Model> = Map() }

const floor_names: List<Text> = ["1", "2", "attic"]
const most_cells = 40

fn done_unless(refusal: Text?) -> Answer {
  if refusal is some(message) { :refused(message) } else { :prints("") }
}

// Draws a command, and carries it out on the model.
pub fn Session.next(edit self) -> Turn {
  name = floor_names[@rng.below(floor_names.size)]
  edit model = @floors.get(name) else return @add_floor(name)
  if @rng.below(4) == 0 {
    query(model, name, edit @rng)
  } else {
    change(edit model, name, edit @rng)
  }
}

fn Session.add_floor(edit self, name: Str) -> Turn {
  model = Model { columns: @random_axis(), rows: @random_axis() }
  line = "add-floor {name} {model.size()}"
  @floors[name] = model
  Turn { line, answer: :prints("") }
}

fn Session.random_axis(edit self) -> Axis {
  cells = 1 + @rng.below(most_cells)
  if @rng.below(2) == 0 { Axis.plain(cells) } else { Axis.stretched(cells, edit @rng) }
}

// Most occupants are small, so that many fit, and some are as long as the floor.
fn random_span(axis: Axis, edit rng: random.Rng) -> (Int, Int) {
  longest = if rng.below(5) == 0 { axis.cells() } else { 3 }
  (rng.below(axis.cells()), 1 + rng.below(longest))
}

fn random_block(model: Model, edit rng: random.Rng) -> Block {
  (x, width) = random_span(model.columns, edit rng)
  (y, height) = random_span(model.rows, edit rng)
  Block { x, y, width, height }
}

// Moves each wall by a cell at most, so that the new outline mostly overlaps the old.
fn nudged(block: Block, edit rng: random.Rng) -> Block {
  (dx, dy) = (rng.below(3) - 1, rng.below(3) - 1)
  (wider, taller) = (rng.below(3) - 1, rng.below(3) - 1)
  Block {
    ..block,
    x: max(block.x + dx, 0),
    y: max(block.y + dy, 0),
    width: max(block.width + wider, 1),
    height: max(block.height + taller, 1),
  }
}

// Every floor uses the same names for its occupants.
fn change(edit model: Model, floor: Str, edit rng: random.Rng) -> Turn {
  (outline, number) = (random_block(model, edit rng), rng.below(200))
  sort = [Sort.suite, :suite, :corridor, :core][(number + outline.x) % 4]
  var block = Block { ..outline, name: "s{number}", sort }
  verb = ["add", "add", "add", "redraw", "redraw", "remove"][rng.below(6)]
  if verb != "add" and rng.below(8) > 0 and rng.choice(model.occupants) is some(chosen) {
    block = if rng.below(2) == 0 {
      nudged(chosen, edit rng)
    } else {
      Block { ..block, name: chosen.name }
    }
  }

  name = block.name else panic("it's an occupant")
  if verb == "remove" {
    return Turn { line: "remove {floor} {name}", answer: done_unless(model.remove(name)) }
  }

  refusal = if verb == "add" { model.add(block) } else { model.redraw(block) }
  command = if verb == "add" { sort.verb } else { verb }
  Turn { line: "{command} {floor} {name} {model.place(block)}", answer: done_unless(refusal) }
}

fn query(model: Model, floor: Str, edit rng: random.Rng) -> Turn {
  (x, y) = (rng.below(model.width()), rng.below(model.height()))
  block = model.blocks().first_where(other => other.holds(x, y)) else panic("it's on the floor")
  match rng.below(4) {
    0 => Turn { line: "at {floor} {model.spot(x, y)}", answer: :prints(model.line(block)) }
    1 => if block.name is some(name) {
      Turn { line: "neighbors {floor} {name}", answer: :prints(model.neighbor_lines(block)) }
    } else {
      Turn {
        line: "vacancy {floor} {model.spot(x, y)}",
        answer: :prints(model.vacancy_lines(x, y)),
      }
    }
    else => {
      width = model.columns.length(x, 1 + rng.below(model.width() - x)) + rng.below(2)
      height = model.rows.length(y, 1 + rng.below(model.height() - y)) + rng.below(2)
      answer = model.fit(width, height).map(place => Answer.prints(place))
      Turn {
        line: "fit {floor} {width} {height}",
        answer: answer else :refused("the floor has no place of that size"),
      }
    }
  }
}

// The commands that empty a floor and then remove it.
pub fn Session.clear_floor(edit self) -> List<Text> {
  name = floor_names[@rng.below(floor_names.size)]
  var model = @floors.swap_remove(name) else return []
  @rng.shuffle(edit model.occupants)
  model.occupants.map(block => "remove {name} {block.name else ""}") + ["remove-floor {name}"]
}

// The queries that show the whole plan, and all that they have to print.
pub fn Session.survey(self) -> (List<Text>, Text) {
  var lines = List<Text>(), printed = "", listed = "", suites = 0, strips = 0
  for name in floor_names {
    model = @floors.get(name) else continue
    lines.push("tiles {name}")
    printed.add(model.tile_lines())
    listed.add("{name} {model.size()}\n")
    suites += model.all_of(:suite).size
    strips += model.strips().size
  }

  totals = "ok: floors {@floors.size}, suites {suites}, strips {strips}\n"
  by_name = @floors.map((name, floor) => (name, floor)).sorted_by(((name, _)) => name[..])
  (lines + ["floors", "check", "summary"], printed + listed + totals + summary_lines(by_name))
}
