// The sentences in which the page describes a game.
import ./dead_end { DeadEnd }
import ./draft { Verdict }
import ./duet { Bird, Duet }
import ./hint { Hint }
import ./lesson { Lesson }
import ./pair { Refusal, longest_dance }
import ./play { Obstacle }
import ./reunion { Couple }

pub fn for_lesson(lesson: Lesson) -> Text {
  match lesson.change {
    :add(added) => "Add {added.label} before every {lesson.target.label}"
    :drop => "Drop every {lesson.target.label}"
  }
}

pub fn for_duet(couple: Couple, duet: Duet) -> Text {
  beats = duet.unison().with_noun("beat", "beats")
  if duet.beats() == 0 {
    return "{couple.title()} have no gestures left, and stand still together."
  }

  if duet.is_matched() { return "{couple.title()} dance all {beats} together." }
  if dead_end.find(duet) is some(reason) { return for_dead_end(couple, reason) }

  clash = "{at_clash(couple, duet, :upper)} while {at_clash(couple, duet, :lower)}."
  if duet.unison() == 0 { "From the start, {clash}" } else { "After {beats} together, {clash}" }
}

fn at_clash(couple: Couple, duet: Duet, bird: Bird) -> Text {
  "{couple.name_of(bird)} {duet.row(bird).get(duet.unison())?.verb else "stands still"}"
}

fn for_dead_end(couple: Couple, reason: DeadEnd) -> Text {
  match reason {
    :calls_meet(upper, lower) =>
      "A dead end: {upper.label} meets {lower.label}, and neither call can change."
    :calls_meet_last(upper, lower) =>
      "A dead end: counting back from the finish, {upper.label} meets {lower.label}."
    :outcalled(bird, call) =>
      "A dead end: {couple.name_of(bird)} {call.verb} more often, and no lesson can even that out."
  }
}

pub fn for_verdict(couple: Couple, verdict: Verdict) -> Text {
  match verdict {
    :empty_row => "A row is empty. Each bird needs at least one gesture."
    :matched => "The rows already match, so there's nothing to teach."
    :dead_end(reason) => for_dead_end(couple, reason)
    :searching => "Looking for a solution…"
    :solved(link) => "It can be done in {link.pair.par()}."
    :not_found => "No solution found. There may still be one."
  }
}

pub fn for_refusal(refusal: Refusal) -> Text {
  match refusal {
    :already_matched => "They already dance as one."
    :not_danced => "That gesture isn't in the dance."
    :too_long => "That's too much to remember. A dance can have {longest_dance} gestures at most."
  }
}

pub fn for_obstacle(obstacle: Obstacle) -> Text {
  later = "lesson {obstacle.later + 1}"
  reason = match obstacle.refusal {
    :already_matched =>
      "the birds would match before {later}. First strike out the lessons from there on"
    :not_danced => "{later} would name a gesture that isn't in the dance"
    :too_long => "{later} would make a dance longer than {longest_dance} gestures"
  }

  "This can't be struck out. Without it, {reason}."
}

pub fn for_hint(hint: Hint, goes_back_by_undo: Bool) -> Text {
  match hint {
    :teach(lesson, 1) => "Hint: {for_lesson(lesson)}. That will do it."
    :teach(lesson, to_go) => "Hint: {for_lesson(lesson)}. That leaves {to_go - 1} more."
    :take_back(lessons) => {
      way_back = if goes_back_by_undo {
        "Undo {lessons.with_noun("lesson", "lessons")}"
      } else if lessons == 1 {
        "Strike out the last lesson"
      } else {
        "Strike out the last {lessons} lessons"
      }

      "Hint: no way on turned up from here. {way_back}."
    }
  }
}
