// What's on the stage: a pair's game, or rows that belong to no place.
import ./duet { taught }
import ./encounter { Encounter }
import ./lesson { Lesson, rewritten }
import ./pair { Refusal, are_accepted, fits, is_danced }
import ./place { Place }
import ./rehearsal { Rehearsal }
import ./reunion { Couple }

// Rows are `unplaced` while they're a draft's, whether it's being edited or taught, and while their
// link is opening. Nothing that's done with them can reach a result or a kept game.
pub type Play = encounter(Encounter) | unplaced(Couple, Rehearsal)

pub fn Play.couple(self) -> Couple {
  match self {
    :encounter(it) => it.reunion.couple()
    :unplaced(couple, _) => couple
  }
}

pub fn Play.rehearsal(self) -> Rehearsal {
  match self {
    :encounter(it) => it.rehearsal
    :unplaced(_, rehearsal) => rehearsal
  }
}

spec fn Play.place(self) -> Place? {
  if self is :encounter(it) { it.place } else { none }
}

pub fn Play.teach(edit self, lesson: Lesson) {
  match edit self {
    :encounter(it) => it.teach(lesson)
    :unplaced(_, rehearsal) => rehearsal.teach(lesson)
  }
}

pub fn Play.start_over(edit self) {
  match edit self {
    :encounter(it) => it.start_over()
    :unplaced(_, rehearsal) => rehearsal = Rehearsal(rehearsal.opening)
  }
}

// Why a lesson can't be struck: without it, the birds would refuse the later one at this index.
pub data Obstacle { later: Size, refusal: Refusal }

// Takes out one lesson by teaching the others afresh, so the rules have their say on each again.
pub fn Play.strike(edit self, at: Size) {
  require at < @rehearsal().lessons.size
  spec before = old @rehearsal()
  spec others = before.lessons.without(at)
  claim succeeds == are_accepted(others, before.opening.upper, before.opening.lower)
  claim if fails { identical(self, old self) } else { @rehearsal().lessons == others }
  claim @rehearsal().opening == before.opening and @place() == old @place()

  // Whatever happens, no lesson is added, and each that stays is in its place or has moved up one.
  claim before.lessons.size - 1 <= @rehearsal().lessons.size <= before.lessons.size
  claim every index in 0..@rehearsal().lessons.size {
    @rehearsal().lessons[index]
      == before.lessons[if index < at or fails { index } else { index + 1 }]
  }

  // A hint that says to strike out the last lessons can always be followed.
  claim if at == before.lessons.size - 1 { succeeds }

  // The obstacle is a later lesson, and the rules would refuse it for the reason that's given.
  claim if fails Obstacle { later, .. } { at < later < before.lessons.size }
  claim if fails Obstacle { later, refusal } {
    lesson = before.lessons[later]
    upper = taught(others[..later - 1], before.opening.upper)
    lower = taught(others[..later - 1], before.opening.lower)
    match refusal {
      :already_matched => upper == lower
      :not_danced => not is_danced(lesson, upper, lower)
      :too_long => not fits(rewritten(lesson, upper), rewritten(lesson, lower))
    }
  }

  lessons = copy @rehearsal().lessons
  var replayed = copy self
  replayed.start_over()
  for index, lesson in lessons {
    invariant replayed.rehearsal().opening == before.opening and replayed.place() == @place()
    invariant replayed.rehearsal().lessons == others[..if index <= at { index } else { index - 1 }]

    if index == at { continue }
    replayed.teach(lesson) catch refusal { fail Obstacle { later: index, refusal } }
  }

  self = replayed
}
