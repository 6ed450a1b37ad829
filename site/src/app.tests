import test_tabs { BrowserTab, css, open_tab, wait }
import ./gesture { Gesture }
import ./playing { Ear, add, commentary, drop, feathers, letter, row }

with test_tabs, Speaker = Ear {}

test "the example in README.md plays as it's shown" {
  tab = open_tab("/?pair=2")
  expect tab.texts(css(".names span")) == ["Lani", "Koa"]
  tab.click("Listen")
  expect row(tab, "upper") == "Bow Clack Bow Sway Moo"
  expect row(tab, "lower") == "Moo Clack Moo Sway Bow"

  tab.click(css("fieldset:first-child button", text: "Bow"))
  expect tab.texts(css("legend")) == ["1Choose a gesture", "2Add one before every Bow, or drop it"]
  tab.click(css("fieldset:last-child button", text: "Moo"))
  wait(2s)
  expect row(tab, "upper") == "Moo Bow Clack Moo Bow Sway Moo"
  expect row(tab, "lower") == "Moo Clack Moo Sway Moo Bow"
  expect tab.texts(css("li.together")) == ["Moo", "Moo"]

  tab.click(css("fieldset:last-child button", text: "Drop"))
  expect row(tab, "upper") == "Moo Clack Moo Sway Moo" and row(tab, "lower") == row(tab, "upper")
  expect tab.is_visible("Perfect unison") and feathers(tab) == 3 and tab.is_visible("Next pair")
}

test "a dead end is pointed out, and Undo leads out of it" {
  tab = open_tab("/")
  add(tab, "Moo", "Sway")
  expect commentary(tab) == "A dead end: Kai moos more often, and no lesson can even that out."
  advice = "No lessons can match them from here. Undo, or start over."
  expect tab.is_visible(advice)
  tab.click("Undo")
  expect commentary(tab) == "After 1 beat together, Kai sways while Nalu clacks."
  expect not tab.is_visible(advice)
}

test "the first pair's tip promises that one drop will do only until a lesson is taught" {
  advice = "Listen to them clash, then make the rows the same."
  whole = "{advice} Dropping one gesture will do it."
  tab = open_tab("/?pair=1")
  expect tab.texts(css(".tip")) == [whole]
  add(tab, "Bow", "Sway")
  expect tab.texts(css(".tip")) == [advice]
  tab.reload()
  expect tab.texts(css(".tip")) == [advice]
  tab.click("Undo")
  expect tab.texts(css(".tip")) == [whole]
  tab.click("Redo")
  expect tab.texts(css(".tip")) == [advice]
  tab.click("Start over")
  expect tab.texts(css(".tip")) == [whole]
}

fn one_drop_matches(tab: BrowserTab) -> Bool {
  (upper, lower) = (row(tab, "upper").words().list(), row(tab, "lower").words().list())
  ["Bow", "Clack", "Sway", "Flap"].any(name => {
    upper.filter(it => it != name) == lower.filter(it => it != name)
  })
}

type Try = add(added: Gesture, before: Gesture) | drop(Gesture) | undo | redo
type Tries = List<Try> where it.size <= 4

test "wherever the page says that one drop will do, one does" (tries: Tries) {
  tab = open_tab("/?pair=1")
  for attempt in tries {
    keys: List<Text> = match attempt {
      :add(added, before) => [letter(before), "shift+{letter(added)}"]
      :drop(target) => [letter(target), "shift+d"]
      :undo => ["ctrl+z"]
      :redo => ["ctrl+shift+z"]
    }

    for key in keys { tab.press(key) }
    if tab.screen().contains("Dropping one gesture") { expect one_drop_matches(tab) }
  }
}

test "nothing that a person can click or type breaks the page" {
  set_time_limit(120s)
  open_tab(each("/", "/?pair=9", "/?pair=gentle-3")).run_random_steps(80)
}

test "nor does anything break the maker, or a made pair" {
  set_time_limit(120s)
  open_tab(each("/?draft=3", "/?made=343-75475-333-753")).run_random_steps(80)
}
