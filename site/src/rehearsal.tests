import ./lesson { add, drop }

fn start() -> Rehearsal {
  Rehearsal(Duet { upper: [:bow, :clack], lower: [:moo, :clack] })
}

test "the birds learn until they match, and then take no more lessons" {
  var rehearsal = start()
  rehearsal.teach(add(:moo, :bow))
  expect rehearsal.duet == Duet { upper: [:moo, :bow, :clack], lower: [:moo, :clack] }
  rehearsal.teach(drop(:bow))
  expect rehearsal.duet.is_matched()
  expect rehearsal.teach(drop(:clack)) fails :already_matched
  expect rehearsal.lessons.size == 2
}

test "a dropped gesture is gone for good" {
  var rehearsal = start()
  rehearsal.teach(drop(:clack))
  expect rehearsal.teach(drop(:clack)) fails :not_danced
  expect rehearsal.teach(add(:clack, :bow)) fails :not_danced
}
