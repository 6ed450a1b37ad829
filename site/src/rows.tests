import test_tabs { css, open_tab }
import ./playing { Ear, add, commentary, drop, row }
import ./speaker { Speaker }

with test_tabs, Speaker = Ear {}

test "the first pair's rows are shown, with their common start set aside" {
  tab = open_tab("/")
  expect row(tab, "upper") == "Bow Sway Clack Clack Moo Sway Flap Moo"
  expect row(tab, "lower") == "Bow Clack Sway Clack Moo Flap Moo"
  expect tab.texts(css("li.together")) == ["Bow", "Bow"]
  expect tab.texts(css("li.clash")) == ["Sway", "Clack"]
  expect commentary(tab) == "After 1 beat together, Kai sways while Nalu clacks."
}

test "an added gesture goes before every target, in both rows" {
  tab = open_tab("/")
  add(tab, "Clack", "Sway")
  expect row(tab, "upper") == "Bow Clack Sway Clack Clack Moo Clack Sway Flap Moo"
  expect row(tab, "lower") == "Bow Clack Clack Sway Clack Moo Flap Moo"
  expect commentary(tab) == "After 2 beats together, Kai sways while Nalu clacks."
}

test "a gesture can be chosen in its row, but a signature call can't" {
  tab = open_tab("/")
  tab.click(css(".lane-lower button", text: "Flap"))
  expect tab.texts(css("li.chosen")) == ["Flap", "Flap"]
  tab.click(css(".lane-lower li:nth-child(5) button"))
  expect commentary(tab)
    == "Moo is a signature call. It can be added, but never changed or dropped."
  expect tab.texts(css("li.chosen")) == ["Flap", "Flap"]
}

test "pointing at a lesson shows what it would do, and changes nothing" {
  tab = open_tab("/")
  tab.click("Choose Sway")
  tab.hover("Add Moo before every Sway")
  expect tab.texts(css(".chosen .coming")) == ["Moo", "Moo", "Moo"]
  tab.hover("Drop every Sway")
  expect tab.texts(css(".doomed")) == ["Sway", "Sway", "Sway"] and tab.count(css(".coming")) == 0
  tab.hover("Listen")
  expect tab.count(css(".doomed")) == 0
  expect row(tab, "lower") == "Bow Clack Sway Clack Moo Flap Moo"
}

test "once the birds match, no gesture can be chosen in their rows" {
  tab = open_tab("/")
  drop(tab, "Sway")
  tab.click(css(".lane-lower .beat button", text: "Flap"))
  expect tab.count(css("li.chosen")) == 0
}

test "the signature calls, and only they, are drawn as medals" {
  tab = open_tab("/?pair=16")
  expect tab.texts(css(".lane-lower .token.call")) == ["Whistle", "Moo", "Moo", "Whinny"]
}
