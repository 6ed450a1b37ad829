// A puzzle: a pair's opening dances, and a way to match them.
import ./duet { Duet, taught }
import ./gesture { Gesture }
import ./lesson { Lesson, rewritten }

// Rows can grow exponentially, so there has to be a limit to what a bird will remember.
pub const longest_dance = 40

pub type Refusal = already_matched | not_danced | too_long

// The limit is written out again here, so that changing the code's can't change the rule unnoticed.
pub spec fn fits(upper: [Gesture], lower: [Gesture]) -> Bool {
  upper.size <= 40 and lower.size <= 40
}

// Each gesture that the lesson names is in one row or the other.
pub spec fn is_danced(lesson: Lesson, upper: [Gesture], lower: [Gesture]) -> Bool {
  (upper.has(lesson.target) or lower.has(lesson.target)) and match lesson.change {
    :add(added) => upper.has(added) or lower.has(added)
    :drop => true
  }
}

// The lessons that birds with these rows will take.
pub spec fn is_accepted(lesson: Lesson, upper: [Gesture], lower: [Gesture]) -> Bool {
  upper != lower
    and is_danced(lesson, upper, lower)
    and fits(rewritten(lesson, upper), rewritten(lesson, lower))
}

// Why the birds won't take this lesson, if they won't.
pub fn refusal(duet: Duet, lesson: Lesson) -> Refusal? {
  spec upper = duet.upper
  spec lower = duet.lower
  claim (result is none) == is_accepted(lesson, upper, lower)

  // The reason that's given is true.
  claim if result == :already_matched { upper == lower }
  claim if result == :not_danced { not is_danced(lesson, upper, lower) }
  claim if result == :too_long { not fits(rewritten(lesson, upper), rewritten(lesson, lower)) }

  if duet.is_matched() { return :already_matched }
  if not duet.has(lesson.target) { return :not_danced }
  if lesson.change is :add(added) and not duet.has(added) { return :not_danced }
  if duet.after(lesson).beats() > longest_dance { return :too_long }
  none
}

// The birds take each of the lessons in turn.
pub spec fn are_accepted(lessons: [Lesson], upper: [Gesture], lower: [Gesture]) -> Bool {
  every at in 0..lessons.size {
    is_accepted(lessons[at], taught(lessons[..at], upper), taught(lessons[..at], lower))
  }
}

// They take them all, and end up with the same dance.
pub spec fn is_solution(lessons: [Lesson], upper: [Gesture], lower: [Gesture]) -> Bool {
  taught(lessons, upper) == taught(lessons, lower) and are_accepted(lessons, upper, lower)
}

pub fn solves(lessons: [Lesson], duet: Duet) -> Bool {
  claim result == is_solution(lessons, duet.upper, duet.lower)

  for at in 0..lessons.size {
    if refusal(duet.after_all(lessons[..at]), lessons[at]) is not none { return false }
  }

  duet.after_all(lessons).is_matched()
}

// Some run of at most `within` lessons, each of which the birds take, makes these rows the same.
pub spec fn can_match(upper: [Gesture], lower: [Gesture], within: Int) -> Bool {
  decreases max(within + 1, 0)

  if within < 0 { return false }
  upper == lower or any lesson: Lesson {
    is_accepted(lesson, upper, lower)
      and can_match(rewritten(lesson, upper), rewritten(lesson, lower), within - 1)
  }
}

pub type Pair { pub readonly opening: Duet, pub readonly solution: List<Lesson> }
  // Every pair comes with a solution, and the game would accept each of its lessons.
  claim is_solution(@solution, @opening.upper, @opening.lower)
  claim fits(@opening.upper, @opening.lower)

// This is the only way to make a pair, and it gives none unless the rows fit and the solution
// works.
pub fn Pair.of(opening: Duet, solution: [Lesson]) -> Pair? {
  claim (result is not none)
    == (fits(opening.upper, opening.lower) and is_solution(solution, opening.upper, opening.lower))
  claim if result is some(pair) { pair.opening == opening and pair.solution == solution }

  if opening.beats() > longest_dance { return none }
  if solves(solution, opening) { Pair { opening, solution } } else { none }
}

// The number of lessons to aim for.
pub fn Pair.par(self) -> Size { @solution.size }

// What the page means by "it can't be done in fewer". It isn't a claim of Pair, since the colony
// would then have to be searched at each build. A test does that, with the proved solver.
pub spec fn Pair.has_true_par(self) -> Bool {
  not can_match(@opening.upper, @opening.lower, @solution.size - 1)
}

// Partway through a solution, its next lesson is taken, and leaves a match as near as the rest
// does.
pub proof fn solution_leads_on(lessons: [Lesson], upper: [Gesture], lower: [Gesture], done: Int) {
  require is_solution(lessons, upper, lower) and 0 <= done <= lessons.size
  decreases lessons.size - done
  claim can_match(
    taught(lessons[..done], upper),
    taught(lessons[..done], lower),
    lessons.size - done,
  )

  if done < lessons.size { solution_leads_on(lessons, upper, lower, done + 1) }
}
