import ./colony
import ./lesson { add, drop }

fn after(pair: Pair, lessons: [Lesson]) -> Rehearsal {
  var rehearsal = Rehearsal(pair.opening)
  for lesson in lessons {
    rehearsal.teach(lesson) catch _ { panic("a lesson was refused") }
  }

  rehearsal
}

const lani_and_koa = colony.reunions[1].pair

test "a hint leads on from a detour" {
  expect for_rehearsal(lani_and_koa, after(lani_and_koa, [drop(:clack)]))
    == :teach(add(:moo, :bow), 2)
}

test "a hint goes back to the last lesson that left a way on" {
  expect for_rehearsal(lani_and_koa, after(lani_and_koa, [drop(:clack), drop(:bow), drop(:sway)]))
    == :take_back(2)
  expect for_rehearsal(lani_and_koa, after(lani_and_koa, [drop(:bow), drop(:sway)]))
    == :take_back(2)
}

test "a matched duet needs no hint" {
  expect for_rehearsal(lani_and_koa, after(lani_and_koa, lani_and_koa.solution)) is none
}

test "after any first lesson with any pair, following the hints ends in a match" {
  set_time_limit(120s)
  pair = colony.reunions[each(0..colony.reunions.size)].pair
  for first in solver.lessons_for(pair.opening) {
    var rehearsal = after(pair, [first])
    for _ in 0..=pair.par() {
      match for_rehearsal(pair, rehearsal) else break {
        :teach(lesson, _) => rehearsal.teach(lesson)
        :take_back(count) =>
          rehearsal = after(pair, rehearsal.lessons[..rehearsal.lessons.size - count])
      }
    }

    expect rehearsal.duet.is_matched()
  }
}

test "a first lesson that keeps par within reach is never called a mistake" {
  set_time_limit(120s)
  pair = colony.reunions[each(0..colony.reunions.size)].pair
  for first in solver.lessons_for(pair.opening) {
    rehearsal = after(pair, [first])
    rest = solver.shortest(rehearsal.duet, pair.par() - 1, Int.max_value()) else continue
    expect rest.is_empty()
      or for_rehearsal(pair, rehearsal) is some(:teach(_, to_go)) and to_go == rest.size
  }
}
