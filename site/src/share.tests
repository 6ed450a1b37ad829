import test_tabs { css, open_tab, wait }
import ./duet { Duet }
import ./playing {
  Ear, add, drop, go_by_map, log, make, on_map, open_link, open_maker, pairs_on_map, put_in, row,
  shown_code, tally, teach_all,
}
import ./samples { hopeless_rows, short_rows, short_text, short_way }
import ./speaker { Speaker }

with test_tabs, Speaker = Ear {}

test "a friend can open a draft's link, and match it for three feathers" {
  tab = make(short_rows)
  friend = open_link(shown_code(tab) else panic("it has a link"), browser: "friend")
  expect "{row(friend, "upper")} / {row(friend, "lower")}" == short_text
  expect tally(friend) == "0 lessons · can be done in 3" and pairs_on_map(friend).is_empty()
  teach_all(friend, short_way)
  expect friend.count(css(".ovation .earned")) == 3
  expect friend.is_visible("3 lessons, and it can't be done in fewer.")
  expect pairs_on_map(friend) == ["{short_text}, your best is 3"]
  expect on_map(friend, ".total") == ["0 of 60 feathers"] and pairs_on_map(tab).is_empty()
}

test "the whole link is shown and copied, and the next link isn't said to have been" {
  tab = make(short_rows)
  tab.click("Copy link")
  wait(1s)
  copied = tab.copied() else panic("nothing was copied")
  expect copied.starts_with("http") and copied.ends_with("/?made={samples.short_code}")
  expect tab.texts(css(".address")) == [copied] and tab.is_visible("Copied.")
  tab.click("Put in Bow")
  expect shown_code(tab) is none
  wait(1s)
  expect shown_code(tab) is not none and not tab.is_visible("Copied.")
}

test "a draft without a solution has neither a link nor Play it" {
  rows = each(
    Duet { upper: [:moo, :bow], lower: [] },
    Duet { upper: [:bow], lower: [] },
    Duet { upper: [:moo, :bow], lower: [:moo, :bow] },
    Duet { upper: [:moo, :bow], lower: [:whinny, :bow] },
    hopeless_rows,
  )

  expect shown_code(make(rows)) is none
}

test "playing a copy of the colony's pair leaves that pair's game and result alone" {
  tab = open_tab("/?pair=2")
  drop(tab, "Clack")
  open_maker(tab)
  tab.click("Copy in pair 2")
  wait(1s)
  tab.click("Play it")
  wait(1s)
  expect tally(tab) == "0 lessons · can be done in 2"
  expect pairs_on_map(tab) == ["Bow Clack Bow Sway Moo / Moo Clack Moo Sway Bow"]
  add(tab, "Moo", "Bow")
  drop(tab, "Bow")
  tab.click("Next pair")
  expect tab.address() == "/?pair=1" and on_map(tab, ".total") == ["0 of 60 feathers"]
  go_by_map(tab, "Lani & Koa")
  expect tally(tab) == "1 lesson · can be done in 2" and log(tab) == ["Drop every Clack"]
}

test "a made pair's game is kept, and the same rows the other way up are another pair" {
  tab = make(short_rows)
  tab.click("Play it")
  wait(1s)
  add(tab, "Whistle", "Sway")
  tab.reload()
  wait(1s)
  expect tally(tab) == "1 lesson · can be done in 3" and tab.is_enabled("Undo")
  expect pairs_on_map(tab) == ["{short_text}, unfinished"]

  open_maker(tab)
  tab.click("Clear")
  put_in(tab, Duet { upper: short_rows.lower, lower: short_rows.upper })
  tab.click("Play it")
  wait(1s)
  expect tally(tab) == "0 lessons · can be done in 3"
  expect pairs_on_map(tab)
    == ["Whistle Moo Flap Whistle Moo / Sway Flap Sway", "{short_text}, unfinished"]
}
