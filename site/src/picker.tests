import test_tabs { css, open_tab }
import ./playing { Ear, add, commentary, drop, row }
import ./speaker { Speaker }

with test_tabs, Speaker = Ear {}

test "dropping the right gesture matches the birds, and ends the lessons" {
  tab = open_tab("/")
  expect tab.is_visible("Choose Bow")
  drop(tab, "Sway")
  expect row(tab, "upper") == "Bow Clack Clack Moo Flap Moo"
  expect row(tab, "lower") == "Bow Clack Clack Moo Flap Moo"
  expect commentary(tab) == "Kai & Nalu dance all 6 beats together."
  expect not tab.is_visible("Choose Bow")
}

test "a lesson needs a gesture to be chosen, and can't add it before itself" {
  tab = open_tab("/")
  expect tab.is_disabled("Drop") and tab.is_disabled("Add Moo")
  tab.click("Choose Bow")
  expect tab.is_disabled("Add Bow") and tab.is_enabled("Add Moo before every Bow")
}

test "a dropped gesture can't be chosen or added again" {
  tab = open_tab("/")
  drop(tab, "Flap")
  expect tab.is_disabled("Choose Flap") and tab.is_disabled("Drop")
  tab.click("Choose Bow")
  expect tab.is_disabled("Add Flap")
}

test "a lesson that would make a dance too long is refused" {
  tab = open_tab("/")
  for _ in 0..16 { add(tab, "Bow", "Sway") }
  expect tab.count(css(".lane-upper li")) == 40
  add(tab, "Bow", "Sway")
  expect tab.count(css(".lane-upper li")) == 40
  expect commentary(tab) == "That's too much to remember. A dance can have 40 gestures at most."
}
