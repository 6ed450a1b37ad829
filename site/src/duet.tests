import ./lesson { add, drop }

test "the rows are in unison up to their first difference, whatever comes later" {
  expect Duet { upper: [:bow, :moo, :clack, :moo], lower: [:bow, :moo, :sway, :moo] }.unison() == 2
  expect Duet { upper: [:bow, :moo], lower: [:moo, :moo] }.unison() == 0
  expect Duet { upper: [], lower: [:moo] }.unison() == 0
}

test "a row that only begins the other isn't a match" {
  expect not Duet { upper: [:bow, :moo], lower: [:bow, :moo, :bow] }.is_matched()
  expect not Duet { upper: [:bow, :moo, :bow], lower: [:bow, :moo] }.is_matched()
  expect Duet { upper: [:bow, :moo], lower: [:bow, :moo] }.is_matched()
}

test "a lesson changes both rows, and the part that's set aside too" {
  duet = Duet { upper: [:bow, :moo, :bow], lower: [:bow, :bow] }
  expect duet.after(add(:moo, :bow))
    == Duet { upper: [:moo, :bow, :moo, :moo, :bow], lower: [:moo, :bow, :moo, :bow] }
}

test "lessons are taught in order" {
  duet = Duet { upper: [:bow, :clack], lower: [:moo, :clack] }
  expect duet.after_all([add(:moo, :bow), drop(:bow)]).is_matched()
  expect not duet.after_all([drop(:bow), add(:moo, :bow)]).is_matched()
}

test "the repertoire has each gesture of either row once" {
  expect Duet { upper: [:moo, :bow, :moo], lower: [:sway] }.repertoire() == [:bow, :sway, :moo]
}
