import ./lesson { add, drop }

test "an encounter is with the birds of its place, and starting over stays with them" {
  var encounter = Encounter(:colony(2))
  expect encounter.reunion.couple().title() == "Lani & Koa"
  encounter.teach(add(:moo, :bow))
  expect encounter.rehearsal.duet.lower == [:moo, :clack, :moo, :sway, :moo, :bow]
  expect encounter.teach(drop(:flap)) fails :not_danced
  encounter.start_over()
  expect encounter == Encounter(:colony(2))
}
