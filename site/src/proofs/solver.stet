// Why none of the solver's shortcuts can skip a solution.
part of solver

// The lesson is the first of at most `within` that match the rows.
spec fn begins_match(lesson: Lesson, upper: [Gesture], lower: [Gesture], within: Int) -> Bool {
  is_accepted(lesson, upper, lower)
    and can_match(rewritten(lesson, upper), rewritten(lesson, lower), within - 1)
}

spec fn is_made_from(lesson: Lesson, targets: [Gesture], additions: [Gesture]) -> Bool {
  targets.has(lesson.target)
    and if lesson.change is :add(added) { additions.has(added) } else { true }
}

// How many kinds of gesture one row has more of than the other.
spec fn uneven(upper: [Gesture], lower: [Gesture]) -> Int {
  Gesture.all.count(it => upper.count_of(it) != lower.count_of(it))
}

proof fn more_lessons_never_hurt(upper: [Gesture], lower: [Gesture], few: Int, many: Int) {
  decreases max(few + 1, 0)
  claim if few <= many and can_match(upper, lower, few) { can_match(upper, lower, many) }

  if 0 <= few <= many {
    prove every lesson: Lesson {
      if begins_match(lesson, upper, lower, few) { begins_match(lesson, upper, lower, many) }
    } by {
      more_lessons_never_hurt(rewritten(lesson, upper), rewritten(lesson, lower), few - 1, many - 1)
    }
  }
}

// `lessons` are those taught since the dead end, which the induction adds to.
proof fn dead_ends_never_match(duet: Duet, lessons: [Lesson], within: Int) {
  decreases max(within + 1, 0)
  claim if dead_end.find(duet) is not none {
    not can_match(taught(lessons, duet.upper), taught(lessons, duet.lower), within)
  }

  if within >= 0 and dead_end.find(duet) is not none {
    dead_end.is_final(duet, lessons)
    prove every lesson: Lesson {
      not begins_match(lesson, taught(lessons, duet.upper), taught(lessons, duet.lower), within)
    } by {
      dead_ends_never_match(duet, lessons + [lesson], within - 1)
    }
  }
}

// A solution ends with a drop, and has a lesson for each kind of gesture that's still uneven.
proof fn shortcuts_are_safe(lesson: Lesson, upper: [Gesture], lower: [Gesture], within: Int) {
  claim if begins_match(lesson, upper, lower, within) {
    (within > 1 or lesson.change == :drop)
      and uneven(rewritten(lesson, upper), rewritten(lesson, lower)) < within
  }

  additions_can_be_read_backward(lesson, upper, lower)
  each_uneven_kind_takes_a_lesson(rewritten(lesson, upper), rewritten(lesson, lower), within - 1)
}

proof fn additions_can_be_read_backward(lesson: Lesson, upper: [Gesture], lower: [Gesture]) {
  claim if lesson.change != :drop and rewritten(lesson, upper) == rewritten(lesson, lower) {
    upper == lower
  }

  if upper.size > 0 and lower.size > 0 {
    additions_can_be_read_backward(lesson, upper[..upper.size - 1], lower[..lower.size - 1])
  }
}

proof fn each_uneven_kind_takes_a_lesson(upper: [Gesture], lower: [Gesture], within: Int) {
  decreases max(within + 1, 0)
  claim if can_match(upper, lower, within) { uneven(upper, lower) <= within }

  if within >= 0 {
    prove every lesson: Lesson {
      if begins_match(lesson, upper, lower, within) { uneven(upper, lower) <= within }
    } by {
      each_uneven_kind_takes_a_lesson(
        rewritten(lesson, upper),
        rewritten(lesson, lower),
        within - 1,
      )
      evens_out_one_kind(lesson, upper, lower)
    }
  }
}

proof fn evens_out_one_kind(lesson: Lesson, upper: [Gesture], lower: [Gesture]) {
  claim uneven(upper, lower) <= uneven(rewritten(lesson, upper), rewritten(lesson, lower)) + 1

  counts_change(lesson, upper)
  counts_change(lesson, lower)
}

// What the solver works out from the leads, without teaching the lesson, is the true number.
proof fn uneven_is_foreseen(leads: [Int], lesson: Lesson, upper: [Gesture], lower: [Gesture]) {
  require leads == Gesture.all.map(it => upper.count_of(it) - lower.count_of(it))
  claim uneven_after(leads, lesson) == uneven(rewritten(lesson, upper), rewritten(lesson, lower))

  counts_change(lesson, upper)
  counts_change(lesson, lower)
}

proof fn counts_change(lesson: Lesson, row: [Gesture]) {
  claim every it: Gesture {
    rewritten(lesson, row).count_of(it)
      == if lesson.change == :add(it) {
        row.count_of(it) + row.count_of(lesson.target)
      } else if lesson.change == :drop and it == lesson.target {
        0
      } else {
        row.count_of(it)
      }
  } by {
    counts_change_once(lesson, row, it)
  }
}
