import test_tabs { BrowserTab, css, open_tab, wait }
import ./gesture { Gesture }
import ./playing { Ear, add, commentary, drop, letter, row, tally }

with test_tabs, Speaker = Ear {}

test "the first pair's rows are shown, with their common start set aside" {
  tab = open_tab("/")
  expect row(tab, "upper") == "Bow Sway Clack Clack Moo Sway Flap Moo"
  expect row(tab, "lower") == "Bow Clack Sway Clack Moo Flap Moo"
  expect tab.texts(css("li.together")) == ["Bow", "Bow"]
  expect tab.texts(css("li.clash")) == ["Sway", "Clack"]
  expect commentary(tab) == "After 1 beat together, Kai sways while Nalu clacks."
}

test "an added gesture goes before every target, in both rows" {
  tab = open_tab("/")
  add(tab, "Clack", "Sway")
  expect row(tab, "upper") == "Bow Clack Sway Clack Clack Moo Clack Sway Flap Moo"
  expect row(tab, "lower") == "Bow Clack Clack Sway Clack Moo Flap Moo"
  expect commentary(tab) == "After 2 beats together, Kai sways while Nalu clacks."
}

test "dropping the right gesture matches the birds, and ends the lessons" {
  tab = open_tab("/")
  expect tab.is_visible("Choose Bow")
  drop(tab, "Sway")
  expect row(tab, "upper") == "Bow Clack Clack Moo Flap Moo"
  expect row(tab, "lower") == "Bow Clack Clack Moo Flap Moo"
  expect commentary(tab) == "Kai & Nalu dance all 6 beats together."
  expect not tab.is_visible("Choose Bow")
}

test "a lesson needs a gesture to be chosen, and can't add it before itself" {
  tab = open_tab("/")
  expect tab.is_disabled("Drop") and tab.is_disabled("Add Moo")
  tab.click("Choose Bow")
  expect tab.is_disabled("Add Bow") and tab.is_enabled("Add Moo before every Bow")
}

test "a dropped gesture can't be chosen or added again" {
  tab = open_tab("/")
  drop(tab, "Flap")
  expect tab.is_disabled("Choose Flap") and tab.is_disabled("Drop")
  tab.click("Choose Bow")
  expect tab.is_disabled("Add Flap")
}

test "a gesture can be chosen in its row, but a signature call can't" {
  tab = open_tab("/")
  tab.click(css(".lane-lower button", text: "Flap"))
  expect tab.texts(css("li.chosen")) == ["Flap", "Flap"]
  tab.click(css(".lane-lower li:nth-child(5) button"))
  expect commentary(tab)
    == "Moo is a signature call. It can be added, but never changed or dropped."
  expect tab.texts(css("li.chosen")) == ["Flap", "Flap"]
}

test "a lesson that would make a dance too long is refused" {
  tab = open_tab("/")
  for _ in 0..16 { add(tab, "Bow", "Sway") }
  expect tab.count(css(".lane-upper li")) == 40
  add(tab, "Bow", "Sway")
  expect tab.count(css(".lane-upper li")) == 40
  expect commentary(tab) == "That's too much to remember. A dance can have 40 gestures at most."
}

test "pointing at a lesson shows what it would do, and changes nothing" {
  tab = open_tab("/")
  tab.click("Choose Sway")
  tab.hover("Add Moo before every Sway")
  expect tab.texts(css(".chosen .coming")) == ["Moo", "Moo", "Moo"]
  tab.hover("Drop every Sway")
  expect tab.texts(css(".doomed")) == ["Sway", "Sway", "Sway"] and tab.count(css(".coming")) == 0
  tab.hover("Listen")
  expect tab.count(css(".doomed")) == 0
  expect row(tab, "lower") == "Bow Clack Sway Clack Moo Flap Moo"
}

test "lessons are counted and listed, and can be undone and redone" {
  tab = open_tab("/")
  expect tab.is_disabled("Undo") and tab.is_disabled("Redo") and tab.is_disabled("Start over")
  add(tab, "Moo", "Flap")
  drop(tab, "Clack")
  expect tally(tab) == "2 lessons · can be done in 1"
  expect tab.texts(css(".log li")) == ["Add Moo before every Flap", "Drop every Clack"]
  tab.click("Undo")
  expect row(tab, "lower") == "Bow Clack Sway Clack Moo Moo Flap Moo"
  expect tally(tab) == "1 lesson · can be done in 1"
  tab.click("Redo")
  expect row(tab, "lower") == "Bow Sway Moo Moo Flap Moo"
}

test "starting over can be undone too" {
  tab = open_tab("/")
  drop(tab, "Bow")
  drop(tab, "Flap")
  tab.click("Start over")
  expect row(tab, "lower") == "Bow Clack Sway Clack Moo Flap Moo"
  expect tally(tab) == "0 lessons · can be done in 1"
  tab.click("Undo")
  expect row(tab, "lower") == "Clack Sway Clack Moo Moo"
}

test "starting over leaves no gesture chosen" {
  tab = open_tab("/")
  add(tab, "Moo", "Bow")
  expect tab.count(css("li.chosen")) == 2
  tab.click("Start over")
  expect tab.count(css("li.chosen")) == 0
}

test "once the birds match, no gesture can be chosen in their rows" {
  tab = open_tab("/")
  drop(tab, "Sway")
  tab.click(css(".lane-lower .beat button", text: "Flap"))
  expect tab.count(css("li.chosen")) == 0
}

test "undoing a lesson stops its performance" {
  tab = open_tab("/")
  drop(tab, "Sway")
  expect tab.is_visible("Stop")
  tab.click("Undo")
  expect tab.is_visible("Listen") and tab.texts(css("li.clash")) == ["Sway", "Clack"]
}

test "a gesture that Redo drops is no longer the chosen one" {
  tab = open_tab("/")
  drop(tab, "Flap")
  tab.click("Undo")
  tab.click("Choose Flap")
  tab.click("Redo")
  expect tab.is_disabled("Drop")
}

test "a dead end is pointed out, and Undo leads out of it" {
  tab = open_tab("/")
  add(tab, "Moo", "Sway")
  expect commentary(tab) == "A dead end: Kai moos more often, and no lesson can even that out."
  advice = "No lessons can match them from here. Undo, or start over."
  expect tab.is_visible(advice)
  tab.click("Undo")
  expect commentary(tab) == "After 1 beat together, Kai sways while Nalu clacks."
  expect not tab.is_visible(advice)
}

test "the first pair's tip promises that one drop will do only until a lesson is taught" {
  advice = "Listen to them clash, then make the rows the same."
  whole = "{advice} Dropping one gesture will do it."
  tab = open_tab("/?pair=1")
  expect tab.texts(css(".tip")) == [whole]
  add(tab, "Bow", "Sway")
  expect tab.texts(css(".tip")) == [advice]
  tab.reload()
  expect tab.texts(css(".tip")) == [advice]
  tab.click("Undo")
  expect tab.texts(css(".tip")) == [whole]
  tab.click("Redo")
  expect tab.texts(css(".tip")) == [advice]
  tab.click("Start over")
  expect tab.texts(css(".tip")) == [whole]
}

fn one_drop_matches(tab: BrowserTab) -> Bool {
  (upper, lower) = (row(tab, "upper").words().list(), row(tab, "lower").words().list())
  ["Bow", "Clack", "Sway", "Flap"].any(name => {
    upper.filter(it => it != name) == lower.filter(it => it != name)
  })
}

type Try = add(added: Gesture, before: Gesture) | drop(Gesture) | undo | redo
type Tries = List<Try> where it.size <= 4

test "wherever the page says that one drop will do, one does" (tries: Tries) {
  tab = open_tab("/?pair=1")
  for attempt in tries {
    keys: List<Text> = match attempt {
      :add(added, before) => [letter(before), "shift+{letter(added)}"]
      :drop(target) => [letter(target), "shift+d"]
      :undo => ["ctrl+z"]
      :redo => ["ctrl+shift+z"]
    }

    for key in keys { tab.press(key) }
    if tab.screen().contains("Dropping one gesture") { expect one_drop_matches(tab) }
  }
}

test "a hint names a lesson and lights its button, but leaves the teaching to the player" {
  tab = open_tab("/?pair=2")
  tab.click("Hint")
  wait(1s)
  expect commentary(tab) == "Hint: Add Moo before every Bow. That leaves 1 more."
  expect tally(tab) == "0 lessons · can be done in 2"
  tab.click(css(".suggested"))
  expect tab.count(css(".suggested")) == 0
  tab.click("Hint")
  wait(1s)
  expect commentary(tab) == "Hint: Drop every Bow. That will do it."
  tab.click(css(".suggested"))
  expect tab.is_visible("Perfect unison") and tab.is_disabled("Hint")
}

test "a hint counts all the lessons that are left" {
  tab = open_tab("/?pair=20")
  tab.click("Hint")
  wait(1s)
  expect commentary(tab) == "Hint: Add Moo before every Clack. That leaves 7 more."
}

test "at a dead end, a hint says how far to go back" {
  tab = open_tab("/?pair=2")
  for gesture in ["Clack", "Bow", "Sway"] { drop(tab, gesture) }
  tab.click("Hint")
  wait(1s)
  expect commentary(tab) == "Hint: no way on turned up from here. Undo 2 lessons."
}

test "a hint that's overtaken by a lesson never shows" {
  tab = open_tab("/?pair=2")
  tab.click("Hint")
  drop(tab, "Clack")
  wait(1s)
  expect commentary(tab) == "From the start, Lani bows while Koa moos."
}

test "a hint that comes late doesn't change the gesture that has been chosen since" {
  tab = open_tab("/?pair=2")
  tab.press("h")
  tab.press("c")
  wait(1s)
  tab.press("shift+d")
  expect tab.texts(css(".log li")) == ["Drop every Clack"]
}

test "a hint that any move overtakes leaves the page as if it had never been asked for" {
  move = each("b", "c", "s", "shift+m", "shift+d", "ctrl+z", "ctrl+shift+z")
  var screens = List<Text>()
  for asks in [false, true] {
    tab = open_tab("/?pair=2", browser: if asks { "asker" } else { "other" })
    for key in ["s", "shift+m", "shift+m", "ctrl+z"] { tab.press(key) }
    if asks { tab.press("h") }
    tab.press(move)
    wait(10s)
    screens.push(tab.screen())
    tab.close()
  }

  expect screens[1] == screens[0]
}

test "nothing that a person can click or type breaks the page" {
  set_time_limit(120s)
  open_tab(each("/", "/?pair=9", "/?pair=gentle-3")).run_random_steps(80)
}

test "nor does anything break the maker, or a made pair" {
  set_time_limit(120s)
  open_tab(each("/?draft=3", "/?made=343-75475-333-753")).run_random_steps(80)
}

test "the rows are named, the sun glows with the unison, and the flock waits for the match" {
  tab = open_tab("/")
  expect tab.texts(css(".names span")) == ["Kai", "Nalu"]
  expect (tab.attribute(css(".scene"), "style") else "").contains("0.125")
  expect tab.count(css(".flock")) == 0
  drop(tab, "Sway")
  expect tab.count(css(".flock")) == 1
}

test "the help's examples show each kind of lesson, before and after" {
  tab = open_tab("/")
  tab.click("How to play")
  expect tab.texts(css("figure:first-child .token")).join(" ")
    == "Bow Moo Bow Clack Bow Moo Clack Bow"
  expect tab.texts(css("figure:last-child .token")).join(" ") == "Bow Moo Bow Moo"
}

test "the help explains striking a lesson" {
  tab = open_tab("/")
  tab.click("How to play")
  expect tab.has_text(css("dialog"), "strike it out with its × in the log")
}

test "the help explains the maker, and lists its keys" {
  tab = open_tab("/")
  tab.click("How to play")
  expect tab.is_visible("Making a pair") and tab.has_text(css("dialog"), "up to 8 lessons")
  tab.click("Keys in the maker")
  expect tab.is_visible("Put in Whinny") and tab.is_visible("Lower row")
}

test "the signature calls, and only they, are drawn as medals" {
  tab = open_tab("/?pair=16")
  expect tab.texts(css(".lane-lower .token.call")) == ["Whistle", "Moo", "Moo", "Whinny"]
}
