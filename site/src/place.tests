test "a place can be read back from its code" (place: Place) { expect parse(place.code()) == place }

test "a code that names no pair is refused" {
  expect parse(each("", "0", "21", "-1", "wild", "wild-0", "wild-201", "calm-3", "3-wild")) is none
}
