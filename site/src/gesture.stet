// The things that an albatross can do in one beat of a dance.

// A signature call is a gesture too, but one that no lesson may work on.
pub table Gesture | label: Str | verb: Str  | is_call: Bool {
  bow             | "Bow"      | "bows"     | false
  clack           | "Clack"    | "clacks"   | false
  sway            | "Sway"     | "sways"    | false
  flap            | "Flap"     | "flaps"    | false
  moo             | "Moo"      | "moos"     | true
  whinny          | "Whinny"   | "whinnies" | true
  whistle         | "Whistle"  | "whistles" | true
}
