// Works out what to suggest to a player who asks for help.
import ./duet
import ./gesture { Gesture }
import ./lesson { Lesson, rewritten }
import ./pair { Pair, can_match, is_accepted, solution_leads_on }
import ./rehearsal { Rehearsal }
import ./solver

// How many duets one search may look at. This takes about a second at worst.
const effort = 40_000

// `to_go` counts the suggested lesson too.
pub type Hint = teach(lesson: Lesson, to_go: Int) | take_back(lessons: Int)

// Suggests the next lesson of a solution. If it can't find one, it goes back to where it can, which
// at worst is the start, since every pair comes with a solution. A matched duet gets no hint.
pub fn for_rehearsal(pair: Pair, rehearsal: Rehearsal) -> Hint? {
  require rehearsal.opening == pair.opening
  spec now = rehearsal.duet
  claim if result is none { now.upper == now.lower }
  claim if result is some(:teach(lesson, to_go)) { leads_on(lesson, now.upper, now.lower, to_go) }
  claim if result is some(:take_back(count)) { 1 <= count <= rehearsal.lessons.size }

  // Going back as far as it says never leaves the player at a dead end.
  claim if result is some(:take_back(count)) {
    has_way_on(pair, rehearsal.lessons[..rehearsal.lessons.size - count])
  }

  taught = rehearsal.lessons
  if way_on(pair, taught) is some(way) { return :teach(try way.first(), way.size) }
  for kept in reverse 1..taught.size {
    if way_on(pair, taught[..kept]) is not none { return :take_back(taught.size - kept) }
  }

  proof solution_leads_on(pair.solution, pair.opening.upper, pair.opening.lower, 0)

  :take_back(taught.size)
}

// The birds take this lesson, and can then be matched in the rest of `to_go` lessons.
spec fn leads_on(lesson: Lesson, upper: [Gesture], lower: [Gesture], to_go: Int) -> Bool {
  is_accepted(lesson, upper, lower)
    and can_match(rewritten(lesson, upper), rewritten(lesson, lower), to_go - 1)
}

// After these lessons, some more that the birds take will match them.
spec fn has_way_on(pair: Pair, taught: [Lesson]) -> Bool {
  (upper, lower) =
    (duet.taught(taught, pair.opening.upper), duet.taught(taught, pair.opening.lower))
  any within: Int { can_match(upper, lower, within) }
}

fn way_on(pair: Pair, taught: [Lesson]) -> List<Lesson>? {
  spec upper = duet.taught(taught, pair.opening.upper)
  spec lower = duet.taught(taught, pair.opening.lower)
  claim if taught.is_empty() { result is not none }
  claim if result is some(way) { can_match(upper, lower, way.size) }
  claim if result is some(way) {
    if way.is_empty() { upper == lower } else { leads_on(way[0], upper, lower, way.size) }
  }

  if taught.size <= pair.par() and pair.solution[..taught.size] == taught {
    proof if taught.size < pair.par() {
      solution_leads_on(pair.solution, pair.opening.upper, pair.opening.lower, taught.size + 1)
    }

    return pair.solution[taught.size..]
  }

  now = pair.opening.after_all(taught)
  way = try solver.shortest(now, pair.par() + 1, effort)
  proof if way.size > 0 { solution_leads_on(way, now.upper, now.lower, 1) }
  way
}
