// Finds the fewest lessons that match a duet, by searching one lesson deeper each time.
import ./dead_end
import ./duet { Duet }
import ./gesture { Gesture }
import ./lesson { Lesson, add, drop }
import ./pair { longest_dance, solves }

// Returns none if there's no solution of at most `within` lessons, or if none has turned up after
// looking at `effort` duets. A solution that it does return is as short as any.
pub fn shortest(duet: Duet, within: Int, effort: Int) -> List<Lesson>? {
  claim if result is some(lessons) { solves(lessons, duet) }

  var search = Search { effort_left: effort }
  for depth in 0..=within {
    if search.explore(duet, depth) is some(lessons) {
      if not solves(lessons, duet) { panic("the search found a solution that doesn't work") }
      return lessons
    }
  }

  none
}

// Every lesson that can be made from the gestures in a duet.
pub fn lessons_for(duet: Duet) -> List<Lesson> {
  repertoire = duet.repertoire()
  var lessons = List<Lesson>()
  for target in repertoire {
    if target.is_call { continue }
    lessons.push(drop(target))
    for added in repertoire {
      if added != target { lessons.push(add(added, target)) }
    }
  }

  lessons
}

// Many orders of lessons lead to the same duet, so `explored` has the depth to which each has been
// searched in vain.
type Search { effort_left: Int, explored: Map<Duet, Int> = Map() }

fn Search.explore(edit self, duet: Duet, depth: Int) -> List<Lesson>? {
  if @effort_left <= 0 { return none }
  @effort_left -= 1
  if duet.is_matched() { return [] }
  if depth == 0 or dead_end.find(duet) is not none { return none }
  if (@explored.get(duet) else 0) >= depth { return none }

  leads = Gesture.all.map(gesture => dead_end.lead(duet.upper, duet.lower, gesture))
  for lesson in lessons_for(duet) {
    // An addition can be read backward, so it never makes two rows the same. The last lesson is a
    // drop.
    if depth == 1 and lesson.change != :drop { continue }
    if uneven_after(leads, lesson) >= depth { continue }
    next = duet.after(lesson)
    if next.beats() > longest_dance { continue }
    if @explore(next, depth - 1) is some(rest) { return [lesson] + rest }
  }

  @explored[duet] = depth
  none
}

// How many kinds of gesture one bird would have more of than the other. A lesson changes the number
// of just one kind, so at least that many more lessons would be needed.
fn uneven_after(leads: [Int], lesson: Lesson) -> Int {
  target_lead = leads[Int(lesson.target)]
  (before, after) = match lesson.change {
    :add(added) => (leads[Int(added)], leads[Int(added)] + target_lead)
    :drop => (target_lead, 0)
  }

  others = leads.count(lead => lead != 0) - (if before == 0 { 0 } else { 1 })
  others + (if after == 0 { 0 } else { 1 })
}
