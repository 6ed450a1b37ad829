import test_tabs { BrowserTab, css, open_tab, role, wait }
import ./lesson
import ./playing {
  Ear, add, commentary, drop, feathers, hold, log, make, marked_on_map, on_map, open_link,
  pairs_on_map, row, shown_code, strike, strike_button, tally, teach_all,
}
import ./samples { long_rows, short_code, short_way, way_in_eleven }
import ./speaker { Speaker }

with test_tabs, Speaker = Ear {}

fn rows(tab: BrowserTab) -> Text { "{row(tab, "upper")} / {row(tab, "lower")}" }

const roundabout: List<Text> = ["Drop every Clack", "Add Moo before every Bow", "Drop every Bow"]

test "striking a wasted lesson betters a match, and Undo and Redo take it as one move" {
  tab = open_tab("/?pair=2")
  drop(tab, "Clack")
  add(tab, "Moo", "Bow")
  drop(tab, "Bow")
  expect tally(tab) == "3 lessons · can be done in 2 · your best is 3" and feathers(tab) == 2
  tab.click("Strike out lesson 1, Drop every Clack")
  expect rows(tab) == "Moo Clack Moo Sway Moo / Moo Clack Moo Sway Moo"
  expect tally(tab) == "2 lessons · can be done in 2 · your best is 2" and feathers(tab) == 3
  expect on_map(tab, ".total") == ["3 of 60 feathers"]

  tab.click("Undo")
  expect log(tab) == roundabout and rows(tab) == "Moo Moo Sway Moo / Moo Moo Sway Moo"
  expect tally(tab) == "3 lessons · can be done in 2 · your best is 2"
  tab.click("Redo")
  expect log(tab) == roundabout[1..] and feathers(tab) == 3
}

test "a game that has had a strike is kept, and goes on" {
  tab = open_tab("/?pair=3")
  add(tab, "Moo", "Bow")
  add(tab, "Clack", "Sway")
  add(tab, "Whinny", "Bow")
  strike(tab, 2)
  struck = "Moo Whinny Clack Moo Sway Moo Whinny Bow / Moo Whinny Bow Clack Moo Sway Moo Whinny"
  expect rows(tab) == struck
  tab.reload()
  expect rows(tab) == struck and tally(tab) == "2 lessons · can be done in 3"
  drop(tab, "Bow")
  expect feathers(tab) == 3
}

test "striking a drop brings its gesture back, and can get out of a dead end" {
  tab = open_tab("/?pair=4")
  drop(tab, "Sway")
  drop(tab, "Clack")
  expect commentary(tab).starts_with("A dead end") and tab.is_disabled("Choose Sway")
  strike(tab, 1)
  expect rows(tab) == "Moo Sway Bow Sway / Moo Whinny Bow Whinny"
  expect commentary(tab) == "After 1 beat together, Pua sways while Keoni whinnies."
  expect tab.is_enabled("Choose Sway")
  tab.click("Hint")
  wait(1s)
  expect commentary(tab) == "Hint: Add Whinny before every Sway. That leaves 1 more."
}

test "of two lessons with the same words, only the one that's struck goes" {
  tab = open_tab("/?pair=2")
  for added in ["Moo", "Clack", "Moo"] { add(tab, added, "Bow") }
  tab.click("Strike out lesson 1, Add Moo before every Bow")
  expect row(tab, "upper") == "Clack Moo Bow Clack Clack Moo Bow Sway Moo"
  tab.click("Undo")
  tab.click("Strike out lesson 3, Add Moo before every Bow")
  expect row(tab, "upper") == "Moo Clack Bow Clack Moo Clack Bow Sway Moo"
}

test "striking a lesson that a match needed leaves the result, and an unfinished game" {
  tab = open_tab("/?pair=2")
  add(tab, "Moo", "Bow")
  drop(tab, "Bow")
  strike(tab, 1)
  expect rows(tab) == "Clack Sway Moo / Moo Clack Moo Sway" and tab.count(css(".ovation")) == 0
  expect tally(tab) == "1 lesson · can be done in 2 · your best is 2"
  expect marked_on_map(tab) == ["2"] and on_map(tab, ".total") == ["3 of 60 feathers"]
  strike(tab, 1)
  expect rows(tab) == "Bow Clack Bow Sway Moo / Moo Clack Moo Sway Bow"
  expect tally(tab) == "0 lessons · can be done in 2 · your best is 2"
  expect marked_on_map(tab).is_empty()
}

test "a strike that betters a draft's match shortens its solution and its link" {
  set_time_limit(120s)
  tab = make(long_rows)
  tab.click("Teach it myself")
  teach_all(tab, way_in_eleven)
  expect tab.is_visible("Those lessons are now your draft's solution, so it can be done in 11.")
  strike(tab, 1)
  expect tab.is_visible("Those lessons are now your draft's solution, so it can be done in 10.")
  expect tab.is_focused(css(".ovation"))
  friend = open_link(shown_code(tab) else panic("it has a link"), browser: "friend")
  expect tally(friend) == "0 lessons · can be done in 10" and pairs_on_map(tab).is_empty()

  // A strike that parts the rows isn't a match, so the solution stays.
  strike(tab, 1)
  expect tally(tab) == "9 lessons" and shown_code(tab) is none
  tab.reload()
  expect commentary(tab) == "It can be done in 10."
}

test "a strike can make the first match, which is danced and saved, at sea too" {
  tab = open_tab("/?pair=gentle-2")
  for added in ["Moo", "Moo", "Moo", "Whinny"] { add(tab, added, "Clack") }
  drop(tab, "Clack")
  plays = Speaker.play.calls.size
  strike(tab, 1)
  expect Speaker.play.calls.size == plays and tab.is_visible("Listen")
  strike(tab, 2)
  expect Speaker.play.calls.size == plays + 1 and tab.is_visible("Stop") and feathers(tab) == 3
  tab.reload()
  expect tally(tab) == "0 lessons · can be done in 3 · your best is 3"
}

test "a strike betters a made pair's result, and adds nothing to the colony's" {
  tab = open_link(short_code)
  teach_all(tab, [lesson.drop(:flap)] + short_way)
  strike(tab, 1)
  expect tally(tab) == "3 lessons · can be done in 3 · your best is 3" and feathers(tab) == 3
  strike(tab, 3)
  expect pairs_on_map(tab)
    == ["Sway Flap Sway / Whistle Moo Flap Whistle Moo, your best is 3, unfinished"]
  expect on_map(tab, ".total") == ["0 of 60 feathers"]
}

test "a strike that would make a dance too long says so, and changes nothing" {
  tab = open_tab("/?pair=2")
  drop(tab, "Clack")
  tab.press("s")
  for _ in 0..36 { tab.press("shift+m") }
  before = rows(tab)
  strike(tab, 1)
  expect tab.texts(css(".log li:first-child [role=alert]")) == [
    "This can't be struck out. Without it, lesson 37 would make a dance longer than 40 gestures.",
  ]

  expect rows(tab) == before and log(open_tab("/?pair=2")).size == 37
  tab.click("Undo")
  expect log(tab).size == 36 and tab.count(role(:alert)) == 0
  strike(tab, 1)
  expect tab.count(css(".lane-upper .beat")) == 40
}

test "a strike that would leave a lesson after the match says so, and earns nothing" {
  tab = open_tab("/?pair=2")
  add(tab, "Moo", "Bow")
  add(tab, "Moo", "Bow")
  drop(tab, "Bow")
  drop(tab, "Sway")
  add(tab, "Moo", "Clack")
  tab.click("Undo")
  strike(tab, 2)
  expect tab.texts(role(:alert)) == [
    "This can't be struck out. Without it, the birds would match before lesson 4. First strike out the lessons from there on.",
  ]

  expect tally(tab) == "4 lessons · can be done in 2" and tab.is_enabled("Redo")
  strike(tab, 4)
  strike(tab, 2)
  expect tally(tab) == "2 lessons · can be done in 2 · your best is 2"
}

fn tab_to(tab: BrowserTab, target: Str) {
  for _ in 0..20 {
    if not tab.is_focused(target) { tab.press("tab") }
  }

  expect tab.is_focused(target)
}

test "a match can be bettered with the keyboard alone, which carries on from the result" {
  tab = open_tab("/?pair=2")
  for key in ["c", "shift+d", "b", "shift+m", "shift+d"] { tab.press(key) }
  tab_to(tab, "Strike out lesson 1, Drop every Clack")
  tab.press(each("enter", "space"))
  expect feathers(tab) == 3 and tab.is_focused(css(".ovation"))
  tab.press("ctrl+z")
  expect log(tab) == roundabout
  tab.press("ctrl+shift+z")
  expect tally(tab) == "2 lessons · can be done in 2 · your best is 2"
  tab.press("tab")
  expect tab.is_focused("Next pair")
}

test "without a match, the keyboard carries on from the log, and then from the gestures" {
  tab = open_tab("/?pair=2")
  for key in ["b", "shift+m", "shift+c", "shift+s"] { tab.press(key) }
  tab.press_in(strike_button(2), "enter")
  expect tab.is_focused("Strike out lesson 2, Add Sway before every Bow")
  tab.press("enter")
  expect tab.is_focused("Strike out lesson 1, Add Moo before every Bow")
  tab.press("enter")
  expect log(tab).is_empty() and tab.is_focused(css("#{targets_id}"))
}

test "the focus follows a match as strikes make and unmake it, and stays on one that's refused" {
  tab = open_tab("/?pair=2")
  for key in ["b", "shift+m", "shift+m", "shift+d", "s", "shift+d"] { tab.press(key) }
  tab.press_in(strike_button(1), "enter")
  expect log(tab).size == 4 and tab.is_focused(strike_button(1))
  tab.press_in(strike_button(4), "enter")
  tab.press_in(strike_button(1), "enter")
  expect tab.is_focused(css(".ovation"))
  tab.press_in(strike_button(1), "enter")
  expect tab.is_focused("Strike out lesson 1, Drop every Bow")
}

test "a double click or a held key strikes one lesson" {
  tab = open_tab("/?pair=2")
  for key in ["b", "shift+m", "shift+c", "shift+s"] { tab.press(key) }
  way = each("double click", "enter", "space")
  tab.focus(strike_button(1))
  if way == "double click" { tab.double_click(strike_button(1)) } else { hold(tab, way, 9) }
  expect log(tab) == ["Add Clack before every Bow", "Add Sway before every Bow"]
}
