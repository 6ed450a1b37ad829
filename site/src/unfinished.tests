import ./colony
import ./lesson { add, drop }

const second = colony.reunions[1].pair.opening

// Players' games are saved like this, so every later release has to read it.
test "a game is kept as its lessons, under its pair's address" {
  var game = Rehearsal(second)
  expect text_for(game) is none
  game.teach(drop(:clack))
  game.teach(add(:moo, :bow))
  text = `{"lessons":[{"target":"clack","change":"drop"},{"target":"bow","change":{"add":"moo"}}]}`
  expect text_for(game) == text and lessons_in(text, second) == game.lessons
  game.teach(drop(:bow))
  expect text_for(game) is none
  expect key_for(:colony(2)) == "albatross-duet.game.2"
  expect key_for(:sea(:wild, 17)) == "albatross-duet.game.wild-17"
}

test "nothing is taken from a text that isn't a game" {
  text = each(
    "",
    "squawk",
    "null",
    `{"lessons":7}`,
    `{"lessons":[{"target":"clack","change":"drop"}`,
    `{"lessons":[{"target":"clack","change":"drop"},{"target":"hop","change":"drop"}]}`,
    `{"lessons":[{"target":"moo","change":"drop"}]}`,
    `{"lessons":[{"target":"bow","change":{"add":"bow"}}]}`,
  )

  expect lessons_in(text, second).is_empty()
}

fn count_taken(lessons: List<Lesson>) -> Int {
  lessons_in(json.encode(KeptGame { lessons }), second).size
}

test "nothing is taken from a game that has a refused lesson, or ends in a match" {
  expect count_taken([drop(:clack), drop(:flap)]) == 0
  expect count_taken([drop(:clack), add(:clack, :bow)]) == 0
  expect count_taken([add(:moo, :bow), drop(:bow)]) == 0
  expect count_taken([add(:moo, :bow), drop(:bow), drop(:clack)]) == 0

  // Each of these lengthens the upper row of five by two.
  expect count_taken(List.filled(17, add(:moo, :bow))) == 17
  expect count_taken(List.filled(18, add(:moo, :bow))) == 0
}
