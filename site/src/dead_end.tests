test "two different calls that meet after the unison are a dead end" {
  expect find(Duet { upper: [:bow, :moo, :bow], lower: [:bow, :whinny, :clack] })
    == :calls_meet(:moo, :whinny)
}

test "so are two that meet before a shared ending" {
  expect find(Duet { upper: [:bow, :moo, :sway], lower: [:clack, :whinny, :sway] })
    == :calls_meet_last(:moo, :whinny)
}

test "so is a call that the other bird can't catch up with" {
  expect find(Duet { upper: [:bow, :moo, :bow], lower: [:bow] }) == :outcalled(:upper, :moo)
  expect find(Duet { upper: [:bow, :moo], lower: [:moo, :moo, :bow] }) == :outcalled(:lower, :moo)
}

test "a duet that can still be matched isn't one" {
  expect find(Duet { upper: [:bow, :whinny], lower: [:moo, :clack] }) is none
  expect find(Duet { upper: [:moo, :bow], lower: [:moo] }) is none
  expect find(Duet { upper: [:moo], lower: [:moo] }) is none
  expect find(Duet { upper: [], lower: [] }) is none
}
