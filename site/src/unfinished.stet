// How a half-played game is written down, and read back. Only its lessons are kept, so its rows
// can't disagree with them.
import json { Json }
import ./duet { Duet, taught }
import ./lesson { Lesson }
import ./link
import ./pair { are_accepted }
import ./place { Place }
import ./rehearsal { Rehearsal }

data KeptGame { lessons: List<Lesson> }
KeptGame is Json { is_saved = true }

pub const key_prefix = "albatross-duet.game."

// Each game has a key of its own, so that neither saving it nor damage to it can touch another.
pub fn key_for(place: Place) -> Text {
  if place is :made(it) { return "{key_prefix}made-{link.rows_code(it.pair.opening)}" }
  "{key_prefix}{place.code()}"
}

pub proof fn keys_differ(one: Place, other: Place) {
  claim (key_for(one) == key_for(other)) == one.is_same_pair(other)
}

// What's kept of a game is its lessons, unless they've ended in a match.
pub fn lessons_to_keep(game: Rehearsal) -> List<Lesson> {
  if game.duet.is_matched() { [] } else { game.lessons }
}

// There's no text if there are no lessons to keep.
pub fn text_for(game: Rehearsal) -> Text? {
  claim (result is none) == (game.lessons.is_empty() or game.duet.upper == game.duet.lower)

  // The text holds these very lessons, and they're such as `lessons_in` gives back.
  claim if result is some(text) {
    any kept: KeptGame { json.spells(text, kept) and kept.lessons == game.lessons }
      and is_unfinished(game.lessons, game.opening)
  }

  lessons = lessons_to_keep(game)
  if lessons.is_empty() { return none }
  json.encode(KeptGame { lessons })
}

// The birds take each of the lessons in turn, and still don't match.
spec fn is_unfinished(lessons: [Lesson], opening: Duet) -> Bool {
  (upper, lower) = (opening.upper, opening.lower)
  are_accepted(lessons, upper, lower) and taught(lessons, upper) != taught(lessons, lower)
}

// The lessons of a kept game. There are none unless all of it is an unfinished game of these rows.
pub fn lessons_in(text: Str, opening: Duet) -> List<Lesson> {
  claim if json.try_decode<KeptGame>(text) is some(kept) and is_unfinished(kept.lessons, opening) {
    result == kept.lessons
  } else {
    result.is_empty()
  }

  kept = json.try_decode<KeptGame>(text) else return []
  var game = Rehearsal(opening)
  for at, lesson in kept.lessons {
    invariant game.opening == opening and game.lessons == kept.lessons[..at]

    game.teach(lesson) catch _ { return [] }
  }

  if game.duet.is_matched() { [] } else { kept.lessons }
}
