import ./lesson { add, drop }

test "only the gestures that a lesson put there are marked as added" {
  expect changed_by(add(:moo, :bow), [:moo, :bow]).map(tile => tile.fate) == [:kept, :added, :kept]
}

test "a dropped gesture leaves a tile in its place" {
  expect changed_by(drop(:bow), [:bow, :moo]).map(tile => tile.fate) == [:dropped, :kept]
}

test "the tiles that stay spell out the new row" (lesson: Lesson, row: List<Gesture>) {
  staying = changed_by(lesson, row).filter(tile => tile.fate != :dropped)
  expect staying.map(tile => Tile { ..tile, fate: :kept }) == unchanged(lesson.apply(row))
}
