// A puzzle: a pair's opening dances, and a way to match them.
import ./duet { Duet }
import ./gesture { Gesture }
import ./lesson { Lesson, rewritten }

// Rows can grow exponentially, so there has to be a limit to what a bird will remember.
pub const longest_dance = 40

pub type Refusal = already_matched | not_danced | too_long

// The limit is written out again here, so that changing the code's can't change the rule unnoticed.
pub spec fn fits(upper: [Gesture], lower: [Gesture]) -> Bool {
  upper.size <= 40 and lower.size <= 40
}

// Each gesture that the lesson names is in one row or the other.
pub spec fn is_danced(lesson: Lesson, upper: [Gesture], lower: [Gesture]) -> Bool {
  (upper.has(lesson.target) or lower.has(lesson.target)) and match lesson.change {
    :add(added) => upper.has(added) or lower.has(added)
    :drop => true
  }
}

// The lessons that birds with these rows will take.
pub spec fn is_accepted(lesson: Lesson, upper: [Gesture], lower: [Gesture]) -> Bool {
  upper != lower
    and is_danced(lesson, upper, lower)
    and fits(rewritten(lesson, upper), rewritten(lesson, lower))
}

// Why the birds won't take this lesson, if they won't.
pub fn refusal(duet: Duet, lesson: Lesson) -> Refusal? {
  spec upper = duet.upper
  spec lower = duet.lower
  claim (result is none) == is_accepted(lesson, upper, lower)

  // The reason that's given is true.
  claim if result == :already_matched { upper == lower }
  claim if result == :not_danced { not is_danced(lesson, upper, lower) }
  claim if result == :too_long { not fits(rewritten(lesson, upper), rewritten(lesson, lower)) }

  if duet.is_matched() { return :already_matched }
  if not duet.has(lesson.target) { return :not_danced }
  if lesson.change is :add(added) and not duet.has(added) { return :not_danced }
  if duet.after(lesson).beats() > longest_dance { return :too_long }
  none
}

// The birds take each of the lessons in turn, and end up with the same dance.
pub fn solves(lessons: [Lesson], duet: Duet) -> Bool {
  for at in 0..lessons.size {
    if refusal(duet.after_all(lessons[..at]), lessons[at]) is not none { return false }
  }

  duet.after_all(lessons).is_matched()
}

// Some run of at most `within` lessons, each of which the birds take, makes these rows the same.
pub spec fn can_match(upper: [Gesture], lower: [Gesture], within: Int) -> Bool {
  decreases max(within + 1, 0)

  if within < 0 { return false }
  upper == lower or any lesson: Lesson {
    is_accepted(lesson, upper, lower)
      and can_match(rewritten(lesson, upper), rewritten(lesson, lower), within - 1)
  }
}

pub type Pair { pub readonly opening: Duet, pub readonly solution: List<Lesson> }
  // Every pair comes with a solution, and the game would accept each of its lessons.
  claim @opening.after_all(@solution).upper == @opening.after_all(@solution).lower
  claim every at in 0..@solution.size {
    refusal(@opening.after_all(@solution[..at]), @solution[at]) is none
  }
  claim fits(@opening.upper, @opening.lower)

// This is the only way to make a pair, and it gives none unless the rows fit and the solution
// works.
pub fn Pair.of(opening: Duet, solution: [Lesson]) -> Pair? {
  if opening.beats() > longest_dance { return none }
  if solves(solution, opening) { Pair { opening, solution } } else { none }
}

// The number of lessons to aim for.
pub fn Pair.par(self) -> Size { @solution.size }

// What the page means by "it can't be done in fewer". It isn't a claim of Pair, since the colony
// would then have to be searched at each build. A test does that, with the proved solver.
pub spec fn Pair.has_true_par(self) -> Bool {
  not can_match(@opening.upper, @opening.lower, @solution.size - 1)
}
