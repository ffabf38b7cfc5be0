// Each stick is from a different tree, which gives it a name, a letter and a color.
import ./rules/sticks { Stick }

pub table Wood | title: Str | letter: Str | color: Literal {
  alder        | "Alder"    | "A"         | "#f0a868"
  birch        | "Birch"    | "B"         | "#f4ecd8"
  cedar        | "Cedar"    | "C"         | "#e8917f"
  dogwood      | "Dogwood"  | "D"         | "#d9a8c9"
  elm          | "Elm"      | "E"         | "#a9c4d9"
  fir          | "Fir"      | "F"         | "#93c7ae"
  gorse        | "Gorse"    | "G"         | "#ecd069"
  hazel        | "Hazel"    | "H"         | "#c9a77e"
  ivy          | "Ivy"      | "I"         | "#bfd187"
  juniper      | "Juniper"  | "J"         | "#b3ade0"
}

pub fn wood(stick: Stick) -> Wood { Wood.all[stick] }

pub fn name(stick: Stick) -> Text { wood(stick).title }

pub fn names(sticks: [Stick]) -> Text {
  last = sticks.last() else return "nothing"
  if sticks.size == 1 { return name(last) }
  "{sticks[..sticks.size - 1].map(name).join(", ")} and {name(last)}"
}

expect names([]) == "nothing" and names([1]) == "Birch"
expect names([0, 2, 9]) == "Alder, Cedar and Juniper"
