test "adding puts one gesture before each target, even where targets are side by side" {
  expect add(:clack, :bow).apply([:bow, :bow, :moo, :clack, :bow])
    == [:clack, :bow, :clack, :bow, :moo, :clack, :clack, :bow]
}

test "a signature call can be the gesture that's added" {
  expect add(:moo, :bow).apply([:moo, :bow]) == [:moo, :moo, :bow]
}

test "dropping removes every target and nothing else" {
  expect drop(:bow).apply([:bow, :moo, :bow, :clack, :bow]) == [:moo, :clack]
  expect drop(:bow).apply([:bow, :bow]).is_empty()
}

test "a row without the target is left as it is" {
  expect add(:clack, :bow).apply([:sway, :moo]) == [:sway, :moo]
  expect drop(:bow).apply([]).is_empty()
}

test "no lesson costs a row a signature call" (lesson: Lesson, row: List<Gesture>) {
  for call in Gesture.all.filter(gesture => gesture.is_call) {
    expect lesson.apply(row).count(it => it == call) >= row.count(it => it == call)
  }
}
