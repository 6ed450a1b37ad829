import ./lesson

fn second_pair_after(lessons: [Lesson]) -> Play {
  var play = Play.encounter(Encounter(:colony(2)))
  for taught in lessons {
    play.teach(taught) catch _ { panic("a lesson was refused") }
  }

  play
}

test "a strike leaves the game as if that one lesson had never been taught" {
  (moo, clack) = (lesson.add(:moo, :bow), lesson.add(:clack, :bow))
  (at, others) = each((0, [clack, moo]), (1, [moo, moo]), (2, [moo, clack]))
  var play = second_pair_after([moo, clack, moo])
  play.strike(at)
  expect play == second_pair_after(others)
}

// Each row has one Sway, so but for the drop, these lessons would make both this long.
fn padded_to(beats: Size) -> List<Lesson> {
  [lesson.drop(:clack)] + List.filled(beats - 5, lesson.add(:moo, :sway))
}

test "a strike may lengthen a dance to 40, but no further, even on the way" {
  var fitting = second_pair_after(padded_to(40))
  fitting.strike(0)
  expect fitting.rehearsal().duet.beats() == 40

  lessons = padded_to(41) + [lesson.drop(:sway)]
  var play = second_pair_after(lessons)
  expect play.strike(0) fails Obstacle { later: 36, refusal: :too_long }
  expect play == second_pair_after(lessons)
}

test "a strike is refused if the birds would match before a lesson that stays" {
  lessons = [lesson.add(:moo, :bow), lesson.add(:moo, :bow), lesson.drop(:bow), lesson.drop(:sway)]
  var play = second_pair_after(lessons)
  expect play.strike(0) fails Obstacle { later: 3, refusal: :already_matched }
  expect play == second_pair_after(lessons)
  play.strike(3)
  play.strike(0)
  expect play.rehearsal().duet.is_matched()
}
