test "a place can be read back from its code" (place: Place) { expect parse(place.code()) == place }

test "each kind of place has an address that leads back to it" {
  (name, code) = each(("pair", "7"), ("pair", "lively-42"), ("made", "21-1-2-2"))
  place = named_by(name, code) else panic("{code} names a pair")
  expect "{place.address()}" == "?{name}={code}"
}

test "a code that names no pair is refused" {
  expect parse(each("", "0", "21", "-1", "wild", "wild-0", "wild-201", "calm-3", "3-wild")) is none
}
