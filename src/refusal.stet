import ./names { Name }
import ./occupants { Purpose }
import ./rect { Rect }

// Why a command can't be carried out on the plan as it stands.
pub type Refusal =
  | no_floor(Name)
  | floor_exists(Name)
  | floor_in_use(Name)
  | no_occupant(Name)
  | occupant_exists(Purpose, Name)
  | off_floor
  | overlaps(Purpose, Name, Rect)
  | occupied(Purpose, Name, Rect)
  | no_place
  | no_offer

pub fn Refusal.message(self) -> Text {
  match self {
    :no_floor(name) => "there's no floor {name}"
    :floor_exists(name) => "there's already a floor {name}"
    :floor_in_use(name) => "floor {name} still has suites"
    :no_occupant(name) => "the floor has no suite {name}"
    :occupant_exists(purpose, name) => "the floor already has a {purpose.name} {name}"
    :off_floor => "that goes past the edge of the floor"
    :overlaps(purpose, name, rect) => "that would overlap {purpose.name} {name} {rect}"
    :occupied(purpose, name, rect) => "that spot is in {purpose.name} {name} {rect}"
    :no_place => "the floor has no place of that size"
    :no_offer => "no floor has a place for that"
  }
}
