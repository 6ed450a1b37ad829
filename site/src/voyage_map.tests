import test_tabs { css, open_tab }
import ./playing { Ear, add, drop, go_by_map, on_map, store_gentle_results, whereabouts }
import ./speaker { Speaker }

with test_tabs, Speaker = Ear {}

test "the map marks the pair that's being played" {
  tab = open_tab("/?pair=6")
  tab.click("All pairs")
  expect tab.texts(css(`.stop[aria-current="true"] .title`)) == ["Luz & Mateo"]
}

test "a temper's button leads to the one that's waiting, and to any once they're all matched" {
  tab = open_tab("/?pair=1")
  store_gentle_results(tab, 199)
  expect on_map(tab, ".matched") == ["199 of 200", "0 of 200", "0 of 200"]
  for _ in 0..2 {
    go_by_map(tab, "Gentle")
    expect tab.address() == "/?pair=gentle-200"
  }

  store_gentle_results(tab, 200)
  tab.visit("/?pair=1")
  expect on_map(tab, ".matched") == ["200 of 200", "0 of 200", "0 of 200"]
  go_by_map(tab, "Gentle")
  expect whereabouts(tab).starts_with("Gentle wanderers no. ")
}

test "each of the sea's buttons leads to its own temper, and not always to one pair" {
  label = each("Gentle", "Lively", "Wild")
  tab = open_tab("/")
  var met = Set<Text>()
  for _ in 0..3 {
    tab.click("All pairs")
    tab.click(css(".stop", showing: label))
    expect whereabouts(tab).starts_with("{label} wanderers no. ")
    met.add(tab.address())
  }

  expect met.size > 1
}

test "an open map's marks follow the moves in another tab, and leave out games at sea" {
  (watcher, player) = (open_tab("/?pair=1"), open_tab("/?pair=gentle-2"))
  marks = css(".stop:has(.unfinished) b")
  watcher.click("All pairs")
  add(player, "Moo", "Clack")
  expect watcher.texts(marks).is_empty()
  player.visit("/?pair=2")
  add(player, "Moo", "Bow")
  expect watcher.texts(marks) == ["2"] and watcher.is_visible("unfinished")
  drop(player, "Bow")
  expect watcher.texts(marks).is_empty()
}
