// A lesson, and what it does to one row of gestures.
import ./gesture { Gesture }

pub type Change = add(Gesture) | drop

// A lesson either adds another gesture before every `target`, or drops every `target`. One that
// works on a signature call can't be made.
pub data Lesson { target: Gesture, change: Change }
  where not target.is_call and change != :add(target)

pub fn Lesson.of(target: Gesture, change: Change) -> Lesson? {
  if target.is_call or change == :add(target) { none } else { Lesson { target, change } }
}

pub fn add(added: Gesture, before: Gesture) -> Lesson {
  require not before.is_call and added != before

  Lesson { target: before, change: :add(added) }
}

pub fn drop(target: Gesture) -> Lesson {
  require not target.is_call

  Lesson { target, change: :drop }
}

// What a single gesture turns into.
pub spec fn outcome(lesson: Lesson, gesture: Gesture) -> [Gesture] {
  if gesture != lesson.target { return [gesture] }
  match lesson.change {
    :add(added) => [added, gesture]
    :drop => []
  }
}

// Each original gesture is rewritten once, so what a lesson adds is never rewritten in its turn.
pub spec fn rewritten(lesson: Lesson, row: [Gesture]) -> [Gesture] {
  row.flat_map(gesture => outcome(lesson, gesture))
}

pub fn Lesson.apply(self, row: [Gesture]) -> List<Gesture> {
  claim result == rewritten(self, row)

  var taught = List<Gesture>()
  for gesture in row {
    if gesture != @target {
      taught.push(gesture)
    } else if @change is :add(added) {
      taught.push(added)
      taught.push(gesture)
    }
  }

  taught
}

// A signature call comes through any lesson alone and in its place, wherever it stands in a row.
pub proof fn calls_are_untouched(lesson: Lesson, left: [Gesture], call: Gesture, right: [Gesture]) {
  require call.is_call
  claim rewritten(lesson, left + [call] + right)
    == rewritten(lesson, left) + [call] + rewritten(lesson, right)
}

// A lesson adds exactly one gesture for each target, and changes the number of nothing else.
pub proof fn counts_change_once(lesson: Lesson, row: [Gesture], gesture: Gesture) {
  claim rewritten(lesson, row).count_of(gesture)
    == if lesson.change == :add(gesture) {
      row.count_of(gesture) + row.count_of(lesson.target)
    } else if lesson.change == :drop and gesture == lesson.target {
      0
    } else {
      row.count_of(gesture)
    }
}
