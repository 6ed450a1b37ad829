import ./lesson { Lesson, drop }
import ./samples { link_to, long_rows, short_rows, short_way, way_in_eleven, way_in_ten }

fn played(earlier: Entry?, by: Link, lessons: [Lesson], at_ms: Int) -> Entry {
  var game = Rehearsal(by.pair.opening)
  for lesson in lessons {
    game.teach(lesson) catch _ { panic("a lesson was refused") }
  }

  after_playing(earlier, by, game, Moment.checked_from_ms(at_ms) else panic("it's a moment"))
}

// Players' pairs are saved like this, so every later release has to read it.
test "a pair is kept as its link, when it joined and its best count, under its rows" {
  entry = played(none, link_to(short_rows, short_way), short_way, 1234)
  key = "albatross-duet.made.343-75475"
  text = `{"code":"343-75475-333-753","joined_ms":1234,"best":3}`
  expect key_for(short_rows) == key and entry.text() == text and read_from(key, text) == entry
  expect read_from(key_for(long_rows), text) is none
  expect read_from(key, each("squawk", text.replace("753", "75"))) is none
}

test "an entry keeps its place, its best count and its shortest link" {
  (longer, shorter) = (link_to(long_rows, way_in_eleven), link_to(long_rows, way_in_ten))
  begun = played(none, longer, [drop(:flap)], 1)
  expect begun.best is none and read_from(key_for(long_rows), begun.text()) == begun
  bettered = played(played(begun, shorter, way_in_eleven, 2), longer, way_in_ten, 3)
  expect bettered == Entry { link: shorter, joined: begun.joined, best: 10 }
  expect played(bettered, longer, way_in_eleven, 4) == bettered
}
