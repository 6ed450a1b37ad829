// The things that an albatross can do in one beat of a dance.

// A signature call is a gesture too, but one that no lesson may work on.
pub table Gesture | label: Str | is_call: Bool {
  bow             | "Bow"      | false
  clack           | "Clack"    | false
  sway            | "Sway"     | false
  flap            | "Flap"     | false
  moo             | "Moo"      | true
  whinny          | "Whinny"   | true
  whistle         | "Whistle"  | true
}
