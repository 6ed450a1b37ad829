import test_tabs { css, open_tab }
import ./playing { Ear, add, drop, row, tally }
import ./speaker { Speaker }

with test_tabs, Speaker = Ear {}

test "lessons are counted and listed, and can be undone and redone" {
  tab = open_tab("/")
  expect tab.is_disabled("Undo") and tab.is_disabled("Redo") and tab.is_disabled("Start over")
  add(tab, "Moo", "Flap")
  drop(tab, "Clack")
  expect tally(tab) == "2 lessons · can be done in 1"
  expect tab.texts(css(".log li")) == ["Add Moo before every Flap", "Drop every Clack"]
  tab.click("Undo")
  expect row(tab, "lower") == "Bow Clack Sway Clack Moo Moo Flap Moo"
  expect tally(tab) == "1 lesson · can be done in 1"
  tab.click("Redo")
  expect row(tab, "lower") == "Bow Sway Moo Moo Flap Moo"
}

test "starting over can be undone too" {
  tab = open_tab("/")
  drop(tab, "Bow")
  drop(tab, "Flap")
  tab.click("Start over")
  expect row(tab, "lower") == "Bow Clack Sway Clack Moo Flap Moo"
  expect tally(tab) == "0 lessons · can be done in 1"
  tab.click("Undo")
  expect row(tab, "lower") == "Clack Sway Clack Moo Moo"
}

test "starting over leaves no gesture chosen" {
  tab = open_tab("/")
  add(tab, "Moo", "Bow")
  expect tab.count(css("li.chosen")) == 2
  tab.click("Start over")
  expect tab.count(css("li.chosen")) == 0
}

test "undoing a lesson stops its performance" {
  tab = open_tab("/")
  drop(tab, "Sway")
  expect tab.is_visible("Stop")
  tab.click("Undo")
  expect tab.is_visible("Listen") and tab.texts(css("li.clash")) == ["Sway", "Clack"]
}

test "a gesture that Redo drops is no longer the chosen one" {
  tab = open_tab("/")
  drop(tab, "Flap")
  tab.click("Undo")
  tab.click("Choose Flap")
  tab.click("Redo")
  expect tab.is_disabled("Drop")
}
