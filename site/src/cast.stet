// The twelve guests. Their names run from A to L in the order that they hold hands.
import ./knot { Person }

pub type Hair = crop | bob | bun | curls | bunches | bald

pub table Guest | title: Str | skin: Literal | hair_color: Literal | hair: Hair
    | has_glasses: Bool {
  ada  | "Ada"  | "#9c6642" | "#2a1a1f" | :bunches | false
  ben  | "Ben"  | "#ffd9b8" | "#b5532a" | :crop    | false
  cleo | "Cleo" | "#d9a066" | "#2a1a1f" | :bob     | false
  dev  | "Dev"  | "#b97d4e" | "#2a1a1f" | :crop    | true
  elsa | "Elsa" | "#ffe0c7" | "#e9bd4f" | :bun     | false
  femi | "Femi" | "#96603f" | "#33202a" | :curls   | false
  gus  | "Gus"  | "#f5c39e" | "#c9c4cf" | :bald    | true
  hana | "Hana" | "#f7d3a8" | "#c2508f" | :bob     | false
  ivo  | "Ivo"  | "#e2ab78" | "#6b4226" | :curls   | false
  june | "June" | "#a86f48" | "#dcd8e2" | :bun     | true
  kai  | "Kai"  | "#edbe8f" | "#3d8f6a" | :crop    | false
  lola | "Lola" | "#ffd2b0" | "#7a3f22" | :bunches | false
}

pub fn guest(person: Person) -> Guest { Guest.all[person] }
pub fn name_of(person: Person) -> Text { guest(person).title }
