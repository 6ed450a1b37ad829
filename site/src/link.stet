// What a made pair's link holds, and how that's written. Anyone can alter a link, so there's no way
// to have one but to check it against the rules.
import ./duet { Duet }
import ./gesture { Gesture }
import ./lesson { Change, Lesson }
import ./pair { Pair, is_solution }

pub const longest_row = 12

// The rows that a pair can be made of. The limit is written out again, as it is in `pair.fits`.
pub spec fn are_offered(rows: Duet) -> Bool {
  1 <= rows.upper.size <= 12 and 1 <= rows.lower.size <= 12 and rows.upper != rows.lower
}

// The pair has its maker's solution, which needn't be the shortest.
pub type Link { pub readonly pair: Pair }
  claim are_offered(@pair.opening)

pub fn Link.of(rows: Duet, solution: [Lesson]) -> Link? {
  claim (result is not none)
    == (are_offered(rows) and is_solution(solution, rows.upper, rows.lower))
  claim if result is some(link) { link.pair.opening == rows and link.pair.solution == solution }

  if rows.upper.is_empty() or rows.lower.is_empty() { return none }
  if rows.beats() > longest_row or rows.is_matched() { return none }
  Link { pair: try Pair.of(rows, solution) }
}

// What a made pair is known by, such as "343-75475".
pub fn rows_code(rows: Duet) -> Text { "{digits(rows.upper)}-{digits(rows.lower)}" }

// The rows, then each lesson's target, and then what each adds. A drop has its target again there.
pub fn Link.code(self) -> Text {
  targets = digits(@pair.solution.map(lesson => lesson.target))
  "{rows_code(@pair.opening)}-{targets}-{digits(@pair.solution.map(change_of))}"
}

pub fn parse(code: Str) -> Link? {
  (upper, some(after_upper)) = code.cut('-') else return none
  (lower, some(after_lower)) = after_upper.cut('-') else return none
  (targets, some(changes)) = after_lower.cut('-') else return none
  rows = Duet { upper: try gestures_in(upper), lower: try gestures_in(lower) }
  Link.of(rows, try lessons_of(try gestures_in(targets), try gestures_in(changes)))
}

// A link opens exactly its rows, with its maker's solution.
pub proof fn code_reads_back(link: Link) {
  claim parse(link.code()) == link

  spec (rows, solution) = (link.pair.opening, link.pair.solution)
  spec (targets, changes) = (solution.map(lesson => lesson.target), solution.map(change_of))

  // Each of the four parts reads back, and has no dash to be cut at too soon.
  digits_read_back(rows.upper)
  digits_read_back(rows.lower)
  digits_read_back(targets)
  digits_read_back(changes)
  prove lessons_of(targets, changes) == solution

  spec after_lower = "{digits(targets)}-{digits(changes)}"
  spec after_upper = "{digits(rows.lower)}-{after_lower}"
  prove link.code() == "{digits(rows.upper)}-{after_upper}"
}

pub proof fn rows_codes_differ(one: Duet, other: Duet) {
  claim if rows_code(one) == rows_code(other) { one == other }
}

// Links are shared and results are saved with these, so they can never change.
table digit(gesture: Gesture) -> u8 {
  :bow     => '1'
  :clack   => '2'
  :sway    => '3'
  :flap    => '4'
  :moo     => '5'
  :whinny  => '6'
  :whistle => '7'
}

fn digits(row: [Gesture]) -> Text {
  claim result.bytes == row.map(digit)

  var text = ""
  for gesture in row { text.push(digit(gesture)) }
  text
}

proof fn digits_read_back(row: [Gesture]) {
  claim gestures_in(digits(row)) == row and not digits(row).has('-')
}

fn gestures_in(text: Str) -> List<Gesture>? {
  claim if result is some(row) {
    row.map(digit) == text.bytes
  } else {
    any byte in text.bytes { not '1' <= byte <= '7' }
  }

  var row = List<Gesture>()
  for byte in text.bytes {
    row.push(try Gesture.all.first_where(it => digit(it) == byte))
  }

  row
}

fn change_of(lesson: Lesson) -> Gesture {
  if lesson.change is :add(added) { added } else { lesson.target }
}

fn lessons_of(targets: [Gesture], changes: [Gesture]) -> List<Lesson>? {
  claim if result is some(lessons) {
    lessons.map(it => it.target) == targets and lessons.map(change_of) == changes
  } else {
    targets.size != changes.size or targets.any(it => it.is_call)
  }

  if targets.size != changes.size { return none }
  var lessons = List<Lesson>()
  for at, target in targets {
    change: Change = if changes[at] == target { :drop } else { :add(changes[at]) }
    lessons.push(try Lesson.of(target, change))
  }

  lessons
}
