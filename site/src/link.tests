import ./lesson { add, drop }
import ./samples { link_to }

// Links that have been shared are written like this, so every later release has to read them.
test "a link is its rows and its lessons, in digits" {
  short = link_to(samples.short_rows, samples.short_way)
  expect short.code() == samples.short_code and parse(samples.short_code) == short
  long = link_to(samples.long_rows, samples.way_in_eleven)
  expect long.code() == samples.link_of_eleven and parse(samples.link_of_eleven) == long
}

test "a link is refused unless it's whole, and its lessons are accepted and end in a match" {
  code = each(
    "",
    "343-75475",
    "343-75475--",
    "343-75475-333-75",
    "343-75475-33-75",
    "343-75475-333-573",
    "343-75475-3334-7534",
    "343-75475-1333-1753",
    "343-75475-333-753-",
    "343-75475-333-758",
    "343-75475-333-75é",
    "15-1-5-5",
  )

  expect parse(code) is none
}

test "a link is refused if the maker wouldn't offer its rows, though its lessons work" {
  expect parse(each("-1-1-1", "1--1-1", "51-51--", "1111111111115-5-1-1", "5-1111111111115-1-1"))
    is none
  expect parse(each("111111111115-5-1-1", "5-111111111115-1-1")) is not none
}

test "a link with hopeless rows is refused, whatever its lessons" (lessons: List<Lesson>) {
  (targets, changes) = (lessons.map(it => it.target), lessons.map(change_of))
  expect parse("{rows_code(samples.hopeless_rows)}-{digits(targets)}-{digits(changes)}") is none
}

test "a link is refused if its lessons pass through a dance that's too long" {
  rows = Duet { upper: [:bow, :clack], lower: [:clack] }
  ending = [drop(:bow)]
  expect Link.of(rows, List.filled(38, add(:bow, :clack)) + ending) is not none
  expect Link.of(rows, List.filled(39, add(:bow, :clack)) + ending) is none
}
