import ./names { Name }

// Why a command can't be carried out on the plan as it stands.
pub type Refusal = no_floor(Name) | floor_exists(Name)

pub fn Refusal.message(self) -> Text {
  match self {
    :no_floor(name) => "there's no floor {name}"
    :floor_exists(name) => "there's already a floor {name}"
  }
}
