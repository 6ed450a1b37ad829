// A game in progress: a pair, and the lessons that it has had.
import ./duet { Duet, taught }
import ./gesture { Gesture }
import ./lesson { Lesson, counts_change_once }
import ./pair { Pair, are_accepted, can_match, fits, is_accepted, refusal }

pub type Rehearsal {
  pub readonly pair: Pair,
  pub readonly lessons: List<Lesson>,
  pub readonly duet: Duet,
}
  // Nothing changes the dances but the lessons that are counted, and each applies to both rows.
  claim @duet.upper == taught(@lessons, @pair.opening.upper)
  claim @duet.lower == taught(@lessons, @pair.opening.lower)
  // The rules accepted each of those lessons in its turn.
  claim are_accepted(@lessons, @pair.opening.upper, @pair.opening.lower)
  // Nobody can beat a true par, either with the lessons so far or with any that may follow.
  claim if @pair.has_true_par() and @duet.upper == @duet.lower { @lessons.size >= @pair.par() }
  claim if @pair.has_true_par() {
    not can_match(@duet.upper, @duet.lower, @pair.par() - @lessons.size - 1)
  }
  // No dance ever has more than forty gestures.
  claim fits(@duet.upper, @duet.lower)
  // A gesture that has been dropped never comes back.
  claim every lesson in @lessons {
    if lesson.change == :drop { not @duet.has(lesson.target) }
  }
  // Nor does one turn up that the pair didn't begin with, which the picker has no button for.
  claim every gesture: Gesture {
    if @duet.has(gesture) { @pair.opening.has(gesture) }
  }

pub fn Rehearsal.new(take pair: Pair) -> Rehearsal {
  claim result.pair == pair and result.lessons.is_empty()

  Rehearsal { duet: copy pair.opening, lessons: [], pair }
}

pub fn Rehearsal.teach(edit self, lesson: Lesson) {
  claim succeeds == is_accepted(lesson, old @duet.upper, old @duet.lower)
  claim if fails { identical(self, old self) } else { @lessons == old @lessons + [lesson] }
  claim @pair == old @pair

  if refusal(@duet, lesson) is some(reason) { fail reason }
  @duet = @duet.after(lesson)
  @lessons.push(lesson)
}
