// The commands, and what each one prints.
import cli
import ./audit
import ./fit
import ./floors
import ./names { Name }
import ./offers
import ./pager { Access }
import ./places { Area, Request }
import ./plan { Plan, add_floor, all_floors }
import ./rect { Coordinate, Length, Rect }
import ./records { Store, is_untouched }
import ./refusal { Refusal }
import ./summary { Areas }
import ./tiles { Side, Tile }
import ./vacancies { Vacancy }

pub type Command =
  // make an empty plan
  | create
  // add a vacant floor
  | add_floor(floor: Name, width: Length, height: Length)
  // remove a floor that's all vacant
  | remove_floor(floor: Name)
  // add a suite
  | add(floor: Name, suite: Name, x: Coordinate, y: Coordinate, width: Length, height: Length)
  // add a corridor
  | add_corridor(
    floor: Name,
    name: Name,
    x: Coordinate,
    y: Coordinate,
    width: Length,
    height: Length,
  )
  // add a core
  | add_core(floor: Name, name: Name, x: Coordinate, y: Coordinate, width: Length, height: Length)
  // move or resize a suite, corridor or core
  | redraw(floor: Name, name: Name, x: Coordinate, y: Coordinate, width: Length, height: Length)
  // remove a suite, corridor or core
  | remove(floor: Name, name: Name)
  // list the floors
  | floors
  // list a floor's suites, corridors, cores and vacant strips
  | tiles(floor: Name)
  // show what's at a spot
  | at(floor: Name, x: Coordinate, y: Coordinate)
  // list what shares a wall with a suite, corridor or core
  | neighbors(floor: Name, name: Name)
  // show the contiguous vacant space around a spot
  | vacancy(floor: Name, x: Coordinate, y: Coordinate)
  // list all of a floor's contiguous vacant spaces
  | vacancies(floor: Name)
  // find the lowest, then leftmost, place for a new suite
  | fit(floor: Name, width: Length, height: Length)
  // find each floor's best place for an area, with a door on a corridor
  | offer(area: Area, least: Length, door: Length)
  // add up each floor's areas, and list its landlocked suites
  | summary
  // read the whole plan, and report any damage
  | check
  // run the commands on standard input, one on each line, as one change
  | batch

pub Command is cli.Cli

pub fn Command.access(self) -> Access {
  match self {
    :create
      | :batch
      | :add_floor(..)
      | :remove_floor(..)
      | :add(..)
      | :add_corridor(..)
      | :add_core(..)
      | :redraw(..)
      | :remove(..) => :change
    :floors
      | :tiles(..)
      | :at(..)
      | :neighbors(..)
      | :vacancy(..)
      | :vacancies(..)
      | :fit(..)
      | :offer(..)
      | :summary
      | :check => :query
  }
}

// Carries out a command on an open plan, and adds its answer to `out`. One that's refused leaves
// the floors and `out` as they were. After any other failure, the store may hold half of its work,
// and mustn't be committed.
pub fn Command.run(self, edit store: Store, edit plan: Plan, edit out: Text) {
  // A query's store is never committed, so an edit that was taken for one would be lost.
  claim if @access() is :query { Store.write never called and Store.set_root never called }

  // A batch that keeps going saves whatever a refused command has left.
  claim if fails Refusal(_) { is_untouched() }

  match self {
    :create | :batch => panic("this isn't a command for an open plan")
    :add_floor(floor, width, height) => add_floor(edit store, floor, width, height)
    :remove_floor(floor) => plan.remove_floor(edit store, floor)
    :add(floor, name, x, y, width, height) => plan.floor_named(edit store, floor)
      .add_occupant(edit store, :suite, name, Rect.sized(x, y, width, height))
    :add_corridor(floor, name, x, y, width, height) => plan.floor_named(edit store, floor)
      .add_occupant(edit store, :corridor, name, Rect.sized(x, y, width, height))
    :add_core(floor, name, x, y, width, height) => plan.floor_named(edit store, floor)
      .add_occupant(edit store, :core, name, Rect.sized(x, y, width, height))
    :redraw(floor, name, x, y, width, height) => plan.floor_named(edit store, floor)
      .redraw_occupant(edit store, name, Rect.sized(x, y, width, height))
    :remove(floor, name) => plan.floor_named(edit store, floor).remove_occupant(edit store, name)
    :floors => for (name, floor) in all_floors(edit store) {
      out.add("{name} {floor.bounds.width()} {floor.bounds.height()}\n")
    }
    :tiles(floor) => for tile in plan.floor_named(edit store, floor).all_tiles(edit store) {
      out.add("{describe(edit store, tile)}\n")
    }
    :at(floor, x, y) => {
      tile = tile_at(edit store, edit plan, floor, x, y)
      out.add("{describe(edit store, tile)}\n")
    }
    :neighbors(floor, name) => {
      tile = plan.floor_named(edit store, floor).occupant_named(edit store, name)
      list_neighbors(edit store, tile, edit out)
    }
    :vacancy(floor, x, y) => {
      tile = tile_at(edit store, edit plan, floor, x, y)
      if tile.occupant is some(occupant) {
        fail Refusal.occupied(occupant.purpose, names.load(edit store, occupant.name), tile.rect)
      }

      list_vacancy(vacancies.around(edit store, tile), edit out)
    }
    :vacancies(floor) => {
      edit searched = plan.floor_named(edit store, floor)
      for vacancy in vacancies.on_floor(edit store, edit searched) {
        list_vacancy(vacancy, edit out)
      }
    }
    :fit(floor, width, height) => {
      edit searched = plan.floor_named(edit store, floor)
      place = fit.find_place(edit store, edit searched, width, height) else fail Refusal.no_place
      out.add("{place}\n")
    }
    :offer(area, least, door) => list_offers(edit store, Request { area, least, door }, edit out)
    :summary => list_summaries(edit store, edit out)
    :check => {
      totals = audit.check(edit store)
      out.add("ok: floors {totals.floors}, suites {totals.suites}, strips {totals.strips}\n")
    }
  }
}

fn tile_at(
  edit store: Store,
  edit plan: Plan,
  floor_name: Name,
  x: Coordinate,
  y: Coordinate,
) -> Tile {
  edit floor = plan.floor_named(edit store, floor_name)
  if not floor.bounds.holds(x, y) { fail Refusal.off_floor }
  floor.tile_at(edit store, x, y)
}

fn list_neighbors(edit store: Store, tile: Tile, edit out: Text) {
  for side in Side.all {
    for neighbor in tile.neighbors(edit store, side).sorted_by(other => other.rect.order()) {
      out.add("{side.name} {describe(edit store, neighbor)}\n")
    }
  }
}

fn list_vacancy(vacancy: Vacancy, edit out: Text) {
  out.add("area {vacancy.area()}\n")
  for strip in vacancy.strips { out.add("  vacant {strip}\n") }
}

fn list_offers(edit store: Store, request: Request, edit out: Text) {
  var is_offered = false
  var listed = all_floors(edit store)
  for edit (name, floor) in listed {
    place = offers.best_place(edit store, edit floor, request) else continue
    out.add("{name} {place} area {place.area()}\n")
    is_offered = true
  }

  if not is_offered { fail Refusal.no_offer }
}

fn list_summaries(edit store: Store, edit out: Text) {
  var total = Areas {}
  var listed = all_floors(edit store)
  for edit (name, floor) in listed {
    found = summary.of_floor(edit store, edit floor)
    out.add("floor {name} {found.areas}\n")
    for suite in found.landlocked { out.add("  landlocked {describe(edit store, suite)}\n") }
    total.add(found.areas)
  }

  out.add("total {total}\n")
}

fn describe(edit store: Store, tile: Tile) -> Text {
  occupant = tile.occupant else return "vacant {tile.rect}"
  "{occupant.purpose.name} {names.load(edit store, occupant.name)} {tile.rect}"
}
