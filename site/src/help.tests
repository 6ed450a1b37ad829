import test_tabs { css, open_tab }
import ./playing { Ear }
import ./speaker { Speaker }

with test_tabs, Speaker = Ear {}

test "the help's examples show each kind of lesson, before and after" {
  tab = open_tab("/")
  tab.click("How to play")
  expect tab.texts(css("figure:first-child .token")).join(" ")
    == "Bow Moo Bow Clack Bow Moo Clack Bow"
  expect tab.texts(css("figure:last-child .token")).join(" ") == "Bow Moo Bow Moo"
}

test "the help explains striking a lesson" {
  tab = open_tab("/")
  tab.click("How to play")
  expect tab.has_text(css("dialog"), "strike it out with its × in the log")
}

test "the help explains the maker, and lists its keys" {
  tab = open_tab("/")
  tab.click("How to play")
  expect tab.is_visible("Making a pair") and tab.has_text(css("dialog"), "up to 8 lessons")
  tab.click("Keys in the maker")
  expect tab.is_visible("Put in Whinny") and tab.is_visible("Lower row")
}
