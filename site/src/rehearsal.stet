// A game in progress: a pair, and the lessons that it has had.
import ./duet { Duet, taught }
import ./lesson { Lesson }
import ./pair { Pair, refusal }

pub type Rehearsal {
  pub readonly pair: Pair,
  pub readonly lessons: List<Lesson>,
  pub readonly duet: Duet,
}
  // Nothing changes the dances but the lessons that are counted, and each applies to both rows.
  claim @duet.upper == taught(@lessons, @pair.opening.upper)
  claim @duet.lower == taught(@lessons, @pair.opening.lower)

pub fn Rehearsal.new(take pair: Pair) -> Rehearsal {
  Rehearsal { duet: copy pair.opening, lessons: [], pair }
}

pub fn Rehearsal.teach(edit self, lesson: Lesson) {
  claim succeeds == (refusal(old @duet, lesson) is none)
  claim if fails { identical(self, old self) } else { @lessons == old @lessons + [lesson] }
  claim @pair == old @pair

  if refusal(@duet, lesson) is some(reason) { fail reason }
  @duet = @duet.after(lesson)
  @lessons.push(lesson)
}
