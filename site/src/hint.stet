// Works out what to suggest to a player who asks for help.
import ./lesson { Lesson }
import ./pair { Pair }
import ./rehearsal { Rehearsal }
import ./solver

// How many duets one search may look at. This takes about a second at worst.
const effort = 40_000

// `to_go` counts the suggested lesson too.
pub type Hint = teach(lesson: Lesson, to_go: Int) | take_back(lessons: Int)

// Suggests the next lesson of a solution. If it can't find one, it goes back to where it can, which
// at worst is the start, since every pair comes with a solution. A matched duet gets no hint.
pub fn for_rehearsal(rehearsal: Rehearsal) -> Hint? {
  taught = rehearsal.lessons
  if way_on(rehearsal.pair, taught) is some(way) { return :teach(try way.first(), way.size) }
  for kept in reverse 1..taught.size {
    if way_on(rehearsal.pair, taught[..kept]) is not none { return :take_back(taught.size - kept) }
  }

  :take_back(taught.size)
}

fn way_on(pair: Pair, taught: [Lesson]) -> List<Lesson>? {
  if taught.size <= pair.par() and pair.solution[..taught.size] == taught {
    return pair.solution[taught.size..]
  }

  solver.shortest(pair.opening.after_all(taught), pair.par() + 1, effort)
}
