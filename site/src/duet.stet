// The two birds' dances, side by side.
import ./gesture { Gesture }
import ./lesson { Lesson, rewritten }

pub type Bird = upper | lower

pub fn Bird.partner(self) -> Bird {
  if self == :upper { :lower } else { :upper }
}

// Each row is a bird's whole dance. The part that's set aside is still in both, so a lesson reaches
// it too.
pub data Duet { upper: List<Gesture>, lower: List<Gesture> }

pub fn Duet.row(self, bird: Bird) -> [Gesture] {
  match bird {
    :upper => @upper
    :lower => @lower
  }
}

pub fn Duet.with_row(self, bird: Bird, take row: List<Gesture>) -> Duet {
  match bird {
    :upper => Duet { upper: row, lower: @lower }
    :lower => Duet { upper: @upper, lower: row }
  }
}

// How many beats the longer dance takes.
pub fn Duet.beats(self) -> Size { max(@upper.size, @lower.size) }

// How many gestures the rows begin with in common. These are performed together and set aside.
pub fn Duet.unison(self) -> Size {
  claim result <= @upper.size and result <= @lower.size
  claim @upper[..result] == @lower[..result]
  claim result == @upper.size or result == @lower.size or @upper[result] != @lower[result]

  var size: Size = 0
  while size < @upper.size and size < @lower.size and @upper[size] == @lower[size] { size += 1 }
  size
}

// The birds match once everything has been set aside, and neither has a gesture left over.
pub fn Duet.is_matched(self) -> Bool {
  claim result == (@upper == @lower)

  @unison() == @beats()
}

pub fn Duet.has(self, gesture: Gesture) -> Bool { @upper.has(gesture) or @lower.has(gesture) }

// The kinds of gesture that either bird still dances.
pub fn Duet.repertoire(self) -> List<Gesture> { Gesture.all.filter(gesture => @has(gesture)) }

pub fn Duet.after(self, lesson: Lesson) -> Duet {
  claim result.upper == rewritten(lesson, @upper) and result.lower == rewritten(lesson, @lower)

  Duet { upper: lesson.apply(@upper), lower: lesson.apply(@lower) }
}

pub fn Duet.after_all(self, lessons: [Lesson]) -> Duet {
  claim result.upper == taught(lessons, @upper) and result.lower == taught(lessons, @lower)

  var duet = self
  for lesson in lessons { duet = duet.after(lesson) }

  duet
}

// What a row becomes after each of the lessons in turn.
pub spec fn taught(lessons: [Lesson], row: [Gesture]) -> [Gesture] {
  last = lessons.last() else return row
  rewritten(last, taught(lessons[..lessons.size - 1], row))
}

// What has been set aside never comes apart: after any lesson, both rows begin with its new form.
pub proof fn unison_lasts(duet: Duet, lesson: Lesson) {
  spec size = duet.unison()
  spec set_aside = rewritten(lesson, duet.upper[..size])
  claim set_aside.is_prefix_of(rewritten(lesson, duet.upper))
  claim set_aside.is_prefix_of(rewritten(lesson, duet.lower))

  // In each row, the shared start is rewritten apart from what follows it.
  splits(lesson, duet.upper, size)
  splits(lesson, duet.lower, size)
}

proof fn splits(lesson: Lesson, row: [Gesture], at: Int) {
  require 0 <= at <= row.size
  claim rewritten(lesson, row) == rewritten(lesson, row[..at]) + rewritten(lesson, row[at..])
}
