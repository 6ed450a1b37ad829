import ./colony

const kai_and_nalu = colony.reunions[0].couple()

test "the first clash is described from both sides" {
  expect for_duet(kai_and_nalu, Duet { upper: [:bow, :moo], lower: [:clack, :moo] })
    == "From the start, Kai bows while Nalu clacks."
  expect for_duet(kai_and_nalu, Duet { upper: [:moo], lower: [:moo, :sway] })
    == "After 1 beat together, Kai stands still while Nalu sways."
}

test "each dead end gives its reason" {
  expect for_duet(kai_and_nalu, Duet { upper: [:moo], lower: [:whinny] })
    == "A dead end: Moo meets Whinny, and neither call can change."
  expect for_duet(kai_and_nalu, Duet { upper: [:bow, :moo], lower: [:whistle] })
    == "A dead end: counting back from the finish, Moo meets Whistle."
  expect for_duet(kai_and_nalu, Duet { upper: [:bow], lower: [:bow, :whinny] })
    == "A dead end: Nalu whinnies more often, and no lesson can even that out."
}
