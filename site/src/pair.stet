// A puzzle: a pair's opening dances, and a way to match them.
import ./duet { Duet }
import ./lesson { Lesson }

// Rows can grow exponentially, so there has to be a limit to what a bird will remember.
pub const longest_dance = 40

pub type Refusal = already_matched | not_danced | too_long

// Why the birds won't take this lesson, if they won't.
pub fn refusal(duet: Duet, lesson: Lesson) -> Refusal? {
  if duet.is_matched() { return :already_matched }
  if not duet.has(lesson.target) { return :not_danced }
  if lesson.change is :add(added) and not duet.has(added) { return :not_danced }
  if duet.after(lesson).beats() > longest_dance { return :too_long }
  none
}

// The birds take each of the lessons in turn, and end up with the same dance.
pub fn solves(lessons: [Lesson], duet: Duet) -> Bool {
  for at in 0..lessons.size {
    if refusal(duet.after_all(lessons[..at]), lessons[at]) is not none { return false }
  }

  duet.after_all(lessons).is_matched()
}

pub type Pair { pub readonly opening: Duet, pub readonly solution: List<Lesson> }
  // Every pair comes with a solution, and the game would accept each of its lessons.
  claim @opening.after_all(@solution).upper == @opening.after_all(@solution).lower
  claim every at in 0..@solution.size {
    refusal(@opening.after_all(@solution[..at]), @solution[at]) is none
  }

// This is the only way to make a pair, and it gives none unless the solution works.
pub fn Pair.of(opening: Duet, solution: [Lesson]) -> Pair? {
  if solves(solution, opening) { Pair { opening, solution } } else { none }
}

// The number of lessons to aim for.
pub fn Pair.par(self) -> Size { @solution.size }
