// What's on the stage: a pair's game, or rows that are only being tried out. Those belong to no
// place, so nothing that's done with them can reach a result or a kept game.
import ./encounter { Encounter }
import ./lesson { Lesson }
import ./rehearsal { Rehearsal }
import ./reunion { Couple }

pub type Play = encounter(Encounter) | trial(Couple, Rehearsal)

pub fn Play.couple(self) -> Couple {
  match self {
    :encounter(it) => it.reunion.couple()
    :trial(couple, _) => couple
  }
}

pub fn Play.rehearsal(self) -> Rehearsal {
  match self {
    :encounter(it) => it.rehearsal
    :trial(_, rehearsal) => rehearsal
  }
}

pub fn Play.teach(edit self, lesson: Lesson) {
  match edit self {
    :encounter(it) => it.teach(lesson)
    :trial(_, rehearsal) => rehearsal.teach(lesson)
  }
}

pub fn Play.start_over(edit self) {
  match edit self {
    :encounter(it) => it.start_over()
    :trial(_, rehearsal) => rehearsal = Rehearsal(rehearsal.opening)
  }
}
