import test_tabs
import ./lesson { drop }
import ./playing {
  Ear, commentary, feathers, follow_hints, log, open_link, tally, teach_all, verdict,
}
import ./samples { link_to }
import ./speaker { Speaker }

with test_tabs, Speaker = Ear {}

test "a link with a roundabout solution has the true par, and hints that reach it" {
  roundabout = [drop(:flap)] + samples.short_way
  tab = open_link(link_to(samples.short_rows, roundabout).code())
  expect tally(tab) == "0 lessons · can be done in 3"
  teach_all(tab, roundabout)
  expect verdict(tab) == ["In unison", "4 lessons. There's a way to do it in 3."]
  expect feathers(tab) == 2
  tab.click("Try for fewer")
  follow_hints(tab)
  expect verdict(tab) == ["Perfect unison", "3 lessons, and it can't be done in fewer."]
  expect feathers(tab) == 3
}

test "a maker's count can be equaled or beaten, and neither is called the fewest" {
  set_time_limit(120s)
  tab = open_link(samples.link_of_eleven)
  expect tally(tab) == "0 lessons · can be done in 11"
  follow_hints(tab)
  expect log(tab).size == 11 and feathers(tab) == 3
  expect verdict(tab) == ["In unison", "11 lessons, just as its maker took."]
  tab.click("Try for fewer")
  teach_all(tab, samples.way_in_ten)
  expect verdict(tab) == ["You beat the maker", "10 lessons, where its maker took 11."]
  expect feathers(tab) == 3
}

test "a pair can be matched by dropping every gesture that it has" {
  tab = open_link("1-2-12-12")
  teach_all(tab, [drop(:bow), drop(:clack)])
  expect commentary(tab).ends_with("have no gestures left, and stand still together.")
  expect feathers(tab) == 3
}
