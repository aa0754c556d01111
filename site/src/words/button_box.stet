// No two buttons are alike: there are twelve colors, four shapes and three ways to drill them.
import ../rules/buttons { ButtonId, gross }

pub table Dye | ink: Literal {
  cherry      | "#ef4136"
  orange      | "#ff9330"
  lemon       | "#ffd92e"
  lime        | "#a5dc4f"
  green       | "#2fa84f"
  teal        | "#22b8b0"
  blue        | "#4a94ee"
  plum        | "#9a5bd6"
  pink        | "#ff8fbf"
  wooden      | "#b9783f"
  pewter      | "#a9a6b5"
  pearl       | "#f7f0ff"
}

pub type Shape = circle | square | star | heart

pub data Look { dye: Dye, shape: Shape, holes: Int }

pub fn look_of(id: ButtonId) -> Look {
  // Multiplying by a number that shares no factor with a gross mixes the shapes in every pocket.
  mixed = id * 43 % gross
  Look { dye: Dye.all[mixed % 12], shape: Shape.all[mixed / 12 % 4], holes: 2 + mixed / 48 }
}

pub fn name_of(id: ButtonId) -> Text {
  look = look_of(id)
  "{look.dye.name} {look.shape.name} button with {look.holes} holes"
}

expect Set.of(List.filled_by(gross, id => name_of(id))).size == gross
expect name_of(0) == "cherry circle button with 2 holes"
