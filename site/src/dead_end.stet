// Spots a duet that no lessons can ever match, so that the player isn't left to find out slowly.
// It doesn't spot every such duet, but it's never wrong about one.
import ./duet { Bird, Duet, taught }
import ./gesture { Gesture }
import ./lesson { Lesson, calls_are_untouched, counts_change_once, rewritten }

pub type DeadEnd =
  // Two different calls meet straight after the part that's set aside.
  | calls_meet(upper: Gesture, lower: Gesture)
  // They meet straight before an ending that the rows share.
  | calls_meet_last(upper: Gesture, lower: Gesture)
  // One bird has more of a call, and the other has no spare gesture to put that call before.
  | outcalled(bird: Bird, call: Gesture)

pub fn find(duet: Duet) -> DeadEnd? {
  // The reason that's given is true of the rows.
  claim match result {
    some(:calls_meet(upper, lower)) =>
      are_calls_at(duet, duet.unison(), duet.unison(), upper, lower)
    some(:calls_meet_last(upper, lower)) => {
      back = shared_ending(duet.upper, duet.lower) + 1
      are_calls_at(duet, duet.upper.size - back, duet.lower.size - back, upper, lower)
    }
    some(:outcalled(:upper, call)) => outcalls(duet.upper, duet.lower, call)
    some(:outcalled(:lower, call)) => outcalls(duet.lower, duet.upper, call)
    none => true
  }

  if first_calls(duet) is some((upper, lower)) { return :calls_meet(upper, lower) }
  if last_calls(duet) is some((upper, lower)) { return :calls_meet_last(upper, lower) }
  if extra_call(duet.upper, duet.lower) is some(call) { return :outcalled(:upper, call) }
  if extra_call(duet.lower, duet.upper) is some(call) { return :outcalled(:lower, call) }
  none
}

spec fn are_calls_at(
  duet: Duet,
  upper_at: Int,
  lower_at: Int,
  upper: Gesture,
  lower: Gesture,
) -> Bool {
  upper.is_call
    and lower.is_call
    and upper != lower
    and duet.upper.get(upper_at) == upper
    and duet.lower.get(lower_at) == lower
}

fn first_calls(duet: Duet) -> (Gesture, Gesture)? {
  at = duet.unison()
  both_calls(try duet.upper.get(at), try duet.lower.get(at))
}

fn last_calls(duet: Duet) -> (Gesture, Gesture)? {
  ending = shared_ending(duet.upper, duet.lower)
  both_calls(
    try duet.upper.get(duet.upper.size - ending - 1),
    try duet.lower.get(duet.lower.size - ending - 1),
  )
}

fn both_calls(a: Gesture, b: Gesture) -> (Gesture, Gesture)? {
  if a.is_call and b.is_call { (a, b) } else { none }
}

// How many gestures the rows end with in common.
pub fn shared_ending(a: [Gesture], b: [Gesture]) -> Size {
  claim result <= a.size and result <= b.size and a[a.size - result..] == b[b.size - result..]
  claim result == a.size or result == b.size or a[a.size - result - 1] != b[b.size - result - 1]

  var size: Size = 0
  while size < a.size and size < b.size and a[a.size - size - 1] == b[b.size - size - 1] {
    size += 1
  }

  size
}

// A call that `row` has more of, if `other` has more of nothing that a lesson can work on.
fn extra_call(row: [Gesture], other: [Gesture]) -> Gesture? {
  claim if result is some(call) { outcalls(row, other, call) }

  if Gesture.all.any(it => not it.is_call and lead(row, other, it) < 0) { return none }
  Gesture.all.first_where(it => it.is_call and lead(row, other, it) > 0)
}

// How many more of a gesture `row` has than `other`.
pub fn lead(row: [Gesture], other: [Gesture], gesture: Gesture) -> Int {
  row.count(it => it == gesture) - other.count(it => it == gesture)
}

spec fn outcalls(row: [Gesture], other: [Gesture], call: Gesture) -> Bool {
  call.is_call
    and row.count_of(call) > other.count_of(call)
    and every it: Gesture { it.is_call or row.count_of(it) >= other.count_of(it) }
}

// Whenever a dead end is announced, no run of lessons, however long, makes the rows the same.
pub proof fn is_final(duet: Duet, lessons: [Lesson]) {
  require find(duet) is not none
  claim taught(lessons, duet.upper) != taught(lessons, duet.lower)

  spec (upper, lower) = (duet.upper, duet.lower)

  // What the rows share stays the same length in both, so two calls next to it still meet.
  if first_calls(duet) is not none {
    call_stays(lessons, upper, duet.unison())
    call_stays(lessons, lower, duet.unison())
  } else if last_calls(duet) is not none {
    spec ending = shared_ending(upper, lower)
    call_stays(lessons, upper, upper.size - ending - 1)
    call_stays(lessons, lower, lower.size - ending - 1)
  } else if extra_call(upper, lower) is some(call) {
    lead_lasts(lessons, upper, lower, call)
  } else if extra_call(lower, upper) is some(call) {
    // The same holds with the birds swapped.
    lead_lasts(lessons, lower, upper, call)
  }
}

// A call stays between whatever the gestures on each side of it turn into.
proof fn call_stays(lessons: [Lesson], row: [Gesture], at: Int) {
  require 0 <= at < row.size and row[at].is_call
  claim taught(lessons, row)
    == taught(lessons, row[..at]) + [row[at]] + taught(lessons, row[at + 1..])

  if lessons.last() is some(last) {
    spec earlier = lessons[..lessons.size - 1]
    call_stays(earlier, row, at)
    calls_are_untouched(last, taught(earlier, row[..at]), row[at], taught(earlier, row[at + 1..]))
  }
}

proof fn lead_lasts(lessons: [Lesson], row: [Gesture], other: [Gesture], call: Gesture) {
  require outcalls(row, other, call)
  claim outcalls(taught(lessons, row), taught(lessons, other), call)

  if lessons.last() is some(last) {
    spec earlier = lessons[..lessons.size - 1]
    lead_lasts(earlier, row, other, call)
    lead_survives(last, taught(earlier, row), taught(earlier, other), call)
  }
}

proof fn lead_survives(lesson: Lesson, row: [Gesture], other: [Gesture], call: Gesture) {
  require outcalls(row, other, call)
  claim outcalls(rewritten(lesson, row), rewritten(lesson, other), call)

  prove every it: Gesture {
    if it == call or not it.is_call {
      rewritten(lesson, row).count_of(it) - rewritten(lesson, other).count_of(it)
        >= if it == call { 1 } else { 0 }
    }
  } by {
    // Both rows gain the same number for each target, so the one with more targets stays ahead.
    counts_change_once(lesson, row, it)
    counts_change_once(lesson, other, it)
  }
}
