// A game in progress: two opening rows, and the lessons that they've had. They needn't have a
// solution.
import ./duet { Duet, taught }
import ./gesture { Gesture }
import ./lesson { Lesson, counts_change_once }
import ./pair { are_accepted, fits, is_accepted, longest_dance, refusal }

pub type Rehearsal {
  pub readonly opening: Duet,
  pub readonly lessons: List<Lesson>,
  pub readonly duet: Duet,
}
  // Nothing changes the dances but the lessons that are counted, and each applies to both rows.
  claim @duet.upper == taught(@lessons, @opening.upper)
  claim @duet.lower == taught(@lessons, @opening.lower)
  // The rules accepted each of those lessons in its turn.
  claim are_accepted(@lessons, @opening.upper, @opening.lower)
  // No dance ever has more than forty gestures.
  claim fits(@duet.upper, @duet.lower)
  // A gesture that has been dropped never comes back.
  claim every lesson in @lessons {
    if lesson.change == :drop { not @duet.has(lesson.target) }
  }
  // Nor does one turn up that the pair didn't begin with, which the picker has no button for.
  claim every gesture: Gesture {
    if @duet.has(gesture) { @opening.has(gesture) }
  }

pub fn Rehearsal.new(take opening: Duet) -> Rehearsal {
  require opening.beats() <= longest_dance
  claim result.opening == opening and result.lessons.is_empty()

  Rehearsal { duet: copy opening, lessons: [], opening }
}

// A draft's rows may be alike before any lesson, which is nothing to celebrate.
pub fn Rehearsal.is_won(self) -> Bool { @duet.is_matched() and not @lessons.is_empty() }

pub fn Rehearsal.teach(edit self, lesson: Lesson) {
  claim succeeds == is_accepted(lesson, old @duet.upper, old @duet.lower)
  claim if fails { identical(self, old self) } else { @lessons == old @lessons + [lesson] }
  claim @opening == old @opening

  if refusal(@duet, lesson) is some(reason) { fail reason }
  @duet = @duet.after(lesson)
  @lessons.push(lesson)
}
