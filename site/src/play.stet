// What's on the stage: a pair's game, or rows that are only being tried out. Those belong to no
// place, so nothing that's done with them can reach a result or a kept game.
import ./encounter { Encounter }
import ./lesson { Lesson }
import ./pair { Refusal, are_accepted }
import ./rehearsal { Rehearsal }
import ./reunion { Couple }

pub type Play = encounter(Encounter) | trial(Couple, Rehearsal)

pub fn Play.couple(self) -> Couple {
  match self {
    :encounter(it) => it.reunion.couple()
    :trial(couple, _) => couple
  }
}

pub fn Play.rehearsal(self) -> Rehearsal {
  match self {
    :encounter(it) => it.rehearsal
    :trial(_, rehearsal) => rehearsal
  }
}

pub fn Play.teach(edit self, lesson: Lesson) {
  match edit self {
    :encounter(it) => it.teach(lesson)
    :trial(_, rehearsal) => rehearsal.teach(lesson)
  }
}

pub fn Play.start_over(edit self) {
  match edit self {
    :encounter(it) => it.start_over()
    :trial(_, rehearsal) => rehearsal = Rehearsal(rehearsal.opening)
  }
}

// Why a lesson can't be struck: without it, the birds would refuse the later one at this index.
pub data Obstacle { later: Size, refusal: Refusal }

// Takes out one lesson by teaching the others afresh, so the rules have their say on each again.
pub fn Play.strike(edit self, at: Size) {
  require at < @rehearsal().lessons.size
  spec before = old @rehearsal()
  spec others = before.lessons.without(at)
  claim succeeds == are_accepted(others, before.opening.upper, before.opening.lower)
  claim if fails { identical(self, old self) } else { @rehearsal().lessons == others }
  claim @rehearsal().opening == before.opening

  lessons = copy @rehearsal().lessons
  var replayed = copy self
  replayed.start_over()
  for index, lesson in lessons {
    if index == at { continue }
    replayed.teach(lesson) catch refusal { fail Obstacle { later: index, refusal } }
  }

  self = replayed
}
