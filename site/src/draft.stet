// A pair that's being made, what can be said of it, and how it's written down.
import json { Json }
import ./dead_end { DeadEnd }
import ./duet { Bird, Duet }
import ./gesture { Gesture }
import ./lesson { Lesson }
import ./link { Link, longest_row }
import ./made
import ./pair { Pair }
import ./rehearsal { Rehearsal }

// `own` has the lessons by which the maker has matched these very rows.
pub type Draft { pub readonly rows: Duet, pub readonly own: Link? }
  claim @rows.upper.size <= 12 and @rows.lower.size <= 12
  claim if @own is some(it) { it.pair.opening == @rows }

pub const no_rows = Duet { upper: [], lower: [] }

pub fn Draft.new() -> Draft { Draft { rows: no_rows, own: none } }

pub fn Draft.is_full(self, bird: Bird) -> Bool { @rows.row(bird).size == longest_row }

// Every change to the rows goes through here.
pub fn Draft.set_rows(edit self, rows: Duet) {
  require rows.beats() <= longest_row
  claim @rows == rows and @own == if rows == old @rows { old @own } else { none }

  if rows != @rows { self = Draft { rows, own: none } }
}

// A row that's full takes no more.
pub fn Draft.put(edit self, bird: Bird, at: Size, gesture: Gesture) {
  require at <= @rows.row(bird).size
  spec row = (old @rows).row(bird)
  claim @rows.row(bird) == if row.size < 12 { row[..at] + [gesture] + row[at..] } else { row }
  claim @rows.row(bird.partner()) == (old @rows).row(bird.partner())
  claim @own == if row.size < 12 { none } else { old @own }

  if @is_full(bird) { return }
  var longer: List<Gesture> = @rows.row(bird)
  longer.insert(at, gesture)
  @set_rows(@rows.with_row(bird, longer))
}

pub fn Draft.remove(edit self, bird: Bird, at: Size) {
  require at < @rows.row(bird).size
  claim @rows.row(bird) == (old @rows).row(bird).without(at) and @own is none
  claim @rows.row(bird.partner()) == (old @rows).row(bird.partner())

  var shorter: List<Gesture> = @rows.row(bird)
  _ = shorter.remove(at)
  @set_rows(@rows.with_row(bird, shorter))
}

// A game's lessons become the solution only if they match these very rows.
pub fn Draft.learn_from(edit self, game: Rehearsal) {
  claim @rows == old @rows
  claim if game.opening == @rows
      and link.are_offered(@rows)
      and game.duet.upper == game.duet.lower {
    @own is some(it) and it.pair.solution == game.lessons
  } else {
    @own == old @own
  }

  if game.opening == @rows and Link.of(@rows, game.lessons) is some(it) { @own = it }
}

// Of the solutions that have been taught, the draft takes the first that's for its very rows.
pub fn Draft.recall(edit self, taught: [Link]) {
  claim @rows == old @rows
  claim (@own is none) == every it in taught { it.pair.opening != @rows }
  claim if @own is some(it) { taught.has(it) }

  rows = copy @rows
  @own = taught.first_where(it => it.pair.opening == rows)
}

// What the search came up with, together with the rows that it was given.
pub type Finding { rows: Duet, pair: Pair? }
  claim @pair == made.search(@rows)

pub fn search(rows: Duet) -> Finding { Finding { rows, pair: made.search(rows) } }

pub type Verdict = empty_row | matched | dead_end(DeadEnd) | searching | solved(Link) | not_found

// `latest` may be from before the rows were changed, and then it counts for nothing.
pub fn Draft.verdict(self, latest: Finding?) -> Verdict {
  spec has_empty_row = @rows.upper.is_empty() or @rows.lower.is_empty()
  claim (result == :empty_row) == has_empty_row
  claim (result == :matched) == (not has_empty_row and @rows.upper == @rows.lower)
  claim if result is :dead_end(reason) { dead_end.find(@rows) == reason }
  claim if result is :solved(it) {
    it.pair.opening == @rows and (@own == it or made.search(@rows) == it.pair)
  }

  claim if result == :not_found { made.search(@rows) is none and @own is none }
  claim if result == :searching { latest?.rows != @rows and @own is none }

  if @rows.upper.is_empty() or @rows.lower.is_empty() { return :empty_row }
  if @rows.is_matched() { return :matched }
  if dead_end.find(@rows) is some(reason) { return :dead_end(reason) }
  if @own is some(it) { return :solved(it) }
  if latest?.rows != @rows { return :searching }
  found = latest?.pair else return :not_found
  :solved(Link.of(@rows, found.solution) else panic("these rows can be offered"))
}

// What's kept is the draft's rows, and a link's code for any rows that the maker has matched.
pub type Part = rows | solution(Duet)

pub const key_prefix = "albatross-duet.draft"

// Each has a key of its own, so that neither saving it nor damage to it can touch another.
pub fn key_for(part: Part) -> Text {
  if part is :solution(rows) { "{key_prefix}.{link.rows_code(rows)}" } else { key_prefix }
}

pub proof fn keys_differ(one: Part, other: Part) {
  claim if key_for(one) == key_for(other) { one == other }

  if one is :solution(mine) and other is :solution(theirs) { link.rows_codes_differ(mine, theirs) }
}

// `lessons` is saved empty, and only earlier_draft.stet looks at it.
pub data KeptDraft { upper: List<Gesture>, lower: List<Gesture>, lessons: List<Lesson> }
pub KeptDraft is Json { is_saved = true }

pub fn text_for(rows: Duet) -> Text {
  json.encode(KeptDraft { upper: rows.upper, lower: rows.lower, lessons: [] })
}

pub fn rows_in(text: Str) -> Duet? {
  claim if result is some(rows) { rows.beats() <= 12 }

  kept = try json.try_decode<KeptDraft>(text)
  rows = Duet { upper: kept.upper, lower: kept.lower }
  if rows.beats() > longest_row { none } else { rows }
}
