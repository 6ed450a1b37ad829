import ./samples { hopeless_rows, link_to, long_rows, short_rows, short_way, way_in_eleven }

fn draft_of(rows: Duet) -> Draft { Draft { rows, own: none } }

fn verdict_on(rows: Duet) -> Verdict { draft_of(rows).verdict(search(rows)) }

fn game_of(rows: Duet, lessons: [Lesson]) -> Rehearsal {
  var game = Rehearsal(rows)
  for lesson in lessons {
    game.teach(lesson) catch _ { panic("a lesson was refused") }
  }

  game
}

test "each kind of draft gets its own verdict" {
  expect verdict_on(no_rows) == :empty_row
  expect verdict_on(Duet { upper: [:moo, :bow], lower: [] }) == :empty_row
  expect verdict_on(Duet { upper: [:moo, :bow], lower: [:moo, :bow] }) == :matched
  expect verdict_on(Duet { upper: [:moo, :bow], lower: [:whinny, :bow] })
    == :dead_end(:calls_meet(:moo, :whinny))
  expect verdict_on(short_rows) == :solved(link_to(short_rows, short_way))
  expect verdict_on(hopeless_rows) == :not_found
}

test "a search of other rows counts for nothing" {
  expect draft_of(hopeless_rows).verdict(search(short_rows)) == :searching
  expect draft_of(short_rows).verdict(search(hopeless_rows)) == :searching
}

test "only a match of the draft's own rows is its solution, and it's recalled for just those" {
  var draft = draft_of(long_rows)
  draft.learn_from(game_of(long_rows, way_in_eleven[..10]))
  draft.learn_from(game_of(short_rows, short_way))
  expect draft.own is none
  draft.learn_from(game_of(long_rows, way_in_eleven))
  draft.set_rows(long_rows)
  expect draft.verdict(none) == :solved(link_to(long_rows, way_in_eleven))

  eleven = link_to(long_rows, way_in_eleven)
  taught = [link_to(short_rows, short_way), eleven, link_to(long_rows, samples.way_in_ten)]
  draft.put(:lower, 9, :moo)
  draft.recall(taught)
  expect draft.own is none
  draft.remove(:lower, 9)
  draft.recall(taught)
  expect draft == Draft { rows: long_rows, own: eleven }
}

test "the rows are written so that they read back" {
  expect rows_in(text_for(long_rows)) == long_rows
}

// Players' drafts are saved like this, so every later release has to read it.
test "a kept draft's rows are read back, unless one is too long" {
  text = `{"upper":["clack","bow"],"lower":["bow"],"lessons":[]}`
  rows = Duet { upper: [:clack, :bow], lower: [:bow] }
  expect text_for(rows) == text and rows_in(text) == rows
  expect rows_in(text.replace(`["bow"]`, "[" + `"bow",`.repeat(12) + `"bow"]`)) is none
  expect rows_in("squawk") is none
}
