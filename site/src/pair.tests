import ./gesture { Gesture }
import ./lesson { add, drop }

const opening = Duet { upper: [:bow, :clack], lower: [:moo, :clack] }

test "a pair needs a solution that matches its rows" {
  expect Pair.of(opening, [add(:moo, :bow), drop(:bow)])?.par() == 2
  expect Pair.of(opening, [add(:moo, :bow)]) is none
  expect Pair.of(opening, []) is none
}

test "a solution can't use a lesson that the birds would refuse" {
  expect Pair.of(opening, [drop(:sway), add(:moo, :bow), drop(:bow)]) is none
  expect Pair.of(opening, [add(:moo, :bow), drop(:bow), drop(:clack)]) is none
}

test "a lesson can only use gestures that are in the dance" {
  expect refusal(opening, add(:moo, :bow)) is none
  expect refusal(opening, add(:whinny, :bow)) == :not_danced
  expect refusal(opening, add(:moo, :sway)) == :not_danced
}

test "a dance can reach forty gestures, but not pass them" {
  bows = List.filled(20, Gesture.bow)
  expect refusal(Duet { upper: bows, lower: [:moo] }, add(:moo, :bow)) is none
  expect refusal(Duet { upper: [:moo], lower: bows + [:moo] }, add(:moo, :bow)) == :too_long
}

test "a pair can't open with a dance that's already too long" {
  moos = List.filled(39, Gesture.moo)
  expect Pair.of(Duet { upper: moos + [:bow], lower: moos }, [drop(:bow)]) is not none
  expect Pair.of(Duet { upper: moos + [:bow, :bow], lower: moos }, [drop(:bow)]) is none
}
