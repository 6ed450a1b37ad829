// Finds the fewest lessons that match a duet, by searching one lesson deeper each time.
import ./dead_end
import ./duet { Duet, taught }
import ./gesture { Gesture }
import ./lesson { Lesson, add, counts_change_once, drop, rewritten }
import ./pair { can_match, is_accepted, is_danced, is_solution, longest_dance, solves }

part proofs/solver

// Returns none if there's no solution of at most `within` lessons, or if none has turned up after
// looking at `effort` duets. A solution that it does return is as short as any.
pub fn shortest(duet: Duet, within: Int, effort: Int) -> List<Lesson>? {
  claim if result is some(lessons) { is_solution(lessons, duet.upper, duet.lower) }
  claim if result is some(lessons) {
    lessons.size <= within and not can_match(duet.upper, duet.lower, lessons.size - 1)
  }

  var search = Search { effort_left: effort }
  for depth in 0..=within {
    // Unless the search has given up, each smaller depth has been ruled out.
    invariant search.effort_left <= 0 or not can_match(duet.upper, duet.lower, depth - 1)

    if search.explore(duet, depth) is some(lessons) {
      if not solves(lessons, duet) { panic("the search found a solution that doesn't work") }
      proof more_lessons_never_hurt(duet.upper, duet.lower, lessons.size - 1, depth - 1)
      return lessons
    }
  }

  none
}

// Every lesson that can be made from the gestures in a duet.
pub fn lessons_for(duet: Duet) -> List<Lesson> {
  claim every lesson: Lesson {
    if is_danced(lesson, duet.upper, duet.lower) { result.has(lesson) }
  }

  repertoire = duet.repertoire()
  var lessons = List<Lesson>()
  for done, target in repertoire {
    invariant every lesson: Lesson {
      if is_made_from(lesson, repertoire[..done], repertoire) { lessons.has(lesson) }
    }

    if target.is_call { continue }
    lessons.push(drop(target))
    spec earlier = lessons
    for at, added in repertoire {
      invariant earlier.is_prefix_of(lessons)
      invariant every it in repertoire[..at] { it == target or lessons.has(add(it, target)) }

      if added != target { lessons.push(add(added, target)) }
    }
  }

  lessons
}

// Many orders of lessons lead to the same duet, so `explored` has the depth to which each has been
// searched in vain.
type Search { effort_left: Int, explored: Map<Duet, Int> = Map() }
  // Once the effort is spent, searches are cut short, but then nothing more is looked up.
  claim every duet, depth in @explored {
    @effort_left <= 0 or not can_match(duet.upper, duet.lower, depth)
  }

fn Search.explore(edit self, duet: Duet, depth: Int) -> List<Lesson>? {
  proved require depth >= 0
  claim @effort_left <= old @effort_left
  claim if result is some(lessons) { lessons.size <= depth and old @effort_left > 0 }

  // None of the shortcuts ever skips a solution.
  claim if result is none and @effort_left > 0 { not can_match(duet.upper, duet.lower, depth) }

  if @effort_left <= 0 { return none }
  @effort_left -= 1
  if duet.is_matched() { return [] }
  proof dead_ends_never_match(duet, [], depth)
  if depth == 0 or dead_end.find(duet) is not none { return none }
  proof more_lessons_never_hurt(duet.upper, duet.lower, depth, @explored.get(duet) else 0)
  if (@explored.get(duet) else 0) >= depth { return none }

  leads = Gesture.all.map(gesture => dead_end.lead(duet.upper, duet.lower, gesture))
  lessons = lessons_for(duet)
  for at, lesson in lessons {
    // No lesson so far, whether it was searched or skipped, begins a solution.
    invariant every tried in lessons[..at] {
      @effort_left <= 0 or not begins_match(tried, duet.upper, duet.lower, depth)
    }

    proof shortcuts_are_safe(lesson, duet.upper, duet.lower, depth)
    prove uneven_after(leads, lesson)
        == uneven(rewritten(lesson, duet.upper), rewritten(lesson, duet.lower)) by {
      uneven_is_foreseen(leads, lesson, duet.upper, duet.lower)
    }

    // An addition can be read backward, so it never makes two rows the same. The last lesson is a
    // drop.
    if depth == 1 and lesson.change != :drop { continue }
    if uneven_after(leads, lesson) >= depth { continue }
    next = duet.after(lesson)
    if next.beats() > longest_dance { continue }
    if @explore(next, depth - 1) is some(rest) { return [lesson] + rest }
  }

  @explored[duet] = depth
  none
}

// How many kinds of gesture one bird would have more of than the other. A lesson changes the number
// of just one kind, so at least that many more lessons would be needed.
fn uneven_after(leads: [Int], lesson: Lesson) -> Int {
  target_lead = leads[Int(lesson.target)]
  (before, after) = match lesson.change {
    :add(added) => (leads[Int(added)], leads[Int(added)] + target_lead)
    :drop => (target_lead, 0)
  }

  others = leads.count(lead => lead != 0) - (if before == 0 { 0 } else { 1 })
  others + (if after == 0 { 0 } else { 1 })
}
