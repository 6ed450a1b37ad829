import test_tabs { css, open_tab, wait }
import ./playing {
  Ear, Kind, add, drop, go_by_map, log, marked_on_map, on_map, row, show_from_cache, tally,
}
import ./speaker { Speaker }

with test_tabs, Speaker = Ear {}

test "a game comes back from a reload in silence, and Undo takes it back a lesson at a time" {
  tab = open_tab("/?pair=20")
  add(tab, "Moo", "Clack")
  add(tab, "Whistle", "Clack")
  plays = Speaker.play.calls.size
  tab.reload()
  wait(2s)
  expect Speaker.play.calls.size == plays and tab.is_visible("Listen")
  expect tally(tab) == "2 lessons · can be done in 8"
  expect log(tab) == ["Add Moo before every Clack", "Add Whistle before every Clack"]
  expect row(tab, "upper") == "Moo Whistle Clack Flap Moo Whistle Clack Whistle Bow Whistle Whinny"
  expect row(tab, "lower") == "Moo Whistle Whistle Moo Flap Moo Whistle Clack Whistle Bow Flap"
  expect marked_on_map(tab) == ["20"]

  tab.click("Undo")
  expect log(tab) == ["Add Moo before every Clack"]
  tab.click("Undo")
  expect row(tab, "upper") == "Clack Flap Clack Whistle Bow Whistle Whinny"
  expect row(tab, "lower") == "Moo Whistle Whistle Moo Flap Clack Whistle Bow Flap"
  expect tab.is_disabled("Undo") and tab.stored_keys(:local).is_empty()
  expect marked_on_map(tab).is_empty()
}

test "a game at sea comes back by Back, and once it's matched its pair opens fresh" {
  tab = open_tab("/?pair=gentle-2")
  add(tab, "Moo", "Clack")
  go_by_map(tab, "Makani & Hoku")
  expect log(tab).is_empty()
  tab.back()
  expect tally(tab) == "1 lesson · can be done in 3"
  add(tab, "Whinny", "Clack")
  drop(tab, "Clack")
  expect tab.count(css(".ovation .earned")) == 3
  tab.reload()
  expect tally(tab) == "0 lessons · can be done in 3 · your best is 3"
}

test "a game comes back by Next pair, and on a later visit" {
  tab = open_tab("/?pair=2")
  drop(tab, "Clack")
  go_by_map(tab, "Kai & Nalu")
  drop(tab, "Sway")
  tab.click("Next pair")
  expect log(tab) == ["Drop every Clack"]
  tab.close()
  expect log(open_tab("/")) == ["Drop every Clack"]
}

test "starting over leaves no game, and undoing a match leaves both the game and the result" {
  tab = open_tab("/?pair=2")
  add(tab, "Moo", "Bow")
  tab.click("Start over")
  tab.reload()
  expect tally(tab) == "0 lessons · can be done in 2"

  add(tab, "Moo", "Bow")
  drop(tab, "Bow")
  tab.click("Undo")
  tab.reload()
  expect tally(tab) == "1 lesson · can be done in 2 · your best is 2"
  expect on_map(tab, ".total") == ["3 of 60 feathers"]
}

test "tabs leave each other's rows alone, and each pair keeps the game with the later move" {
  (first, second, third) = (open_tab("/?pair=2"), open_tab("/?pair=2"), open_tab("/?pair=3"))
  drop(first, "Clack")
  wait(1s)
  drop(second, "Sway")
  wait(1s)
  add(third, "Moo", "Bow")
  expect row(first, "upper") == "Bow Bow Sway Moo" and row(first, "lower") == "Moo Moo Sway Bow"
  expect log(open_tab("/?pair=2")) == ["Drop every Sway"]
  expect log(open_tab("/?pair=3")) == ["Add Moo before every Bow"]

  add(first, "Moo", "Bow")
  expect log(open_tab("/?pair=2")) == ["Drop every Clack", "Add Moo before every Bow"]
}

test "what isn't a move leaves another tab's game as it's kept" {
  (idle, busy) = (open_tab("/?pair=2"), open_tab("/?pair=2"))
  drop(busy, "Sway")
  for key in ["ctrl+z", "ctrl+shift+z", "b", "shift+b", "l", "h"] { idle.press(key) }
  wait(1s)
  go_by_map(idle, "Kai & Nalu")
  idle.close()
  expect log(open_tab("/?pair=2")) == ["Drop every Sway"]
}

test "a damaged game opens fresh, earns nothing, and costs no result and no other game" {
  key = "albatross-duet.game.2"
  damaged = each(
    `{"lessons":[{"target":"flap","change":"drop"}]}`,
    `{"lessons":[{"target":"bow","change":{"add":"moo"}},{"target":"bow","change":"drop"}]}`,
    "squawk",
  )

  tab = open_tab("/?pair=1")
  drop(tab, "Sway")
  tab.visit("/?pair=3")
  add(tab, "Moo", "Bow")
  tab.store(:local, key, damaged)
  tab.visit("/?pair=2")
  expect row(tab, "upper") == "Bow Clack Bow Sway Moo"
  expect row(tab, "lower") == "Moo Clack Moo Sway Bow"
  expect tally(tab) == "0 lessons · can be done in 2" and tab.is_disabled("Undo")
  expect tab.stored(:local, key) == damaged and on_map(tab, ".total") == ["3 of 60 feathers"]
  expect marked_on_map(tab) == ["3"]

  drop(tab, "Clack")
  tab.visit("/?pair=3")
  expect log(tab) == ["Add Moo before every Bow"] and log(open_tab("/?pair=2")).size == 1
}

type Move = add_moo | drop | undo | redo | switch_tabs | go_back
type Moves = List<Move> where it.size <= 8

test "Back brings the game with the latest move, and switching tabs changes no rows" (
  kind: Kind,
  moves: Moves,
) {
  set_time_limit(120s)
  var tab = open_tab(kind.address), other = open_tab(kind.address), kept = List<Text>()
  wait(50ms)
  for move in moves {
    if move is :switch_tabs | :go_back {
      tab.hide()
      other = replace(edit tab, other)
    }

    before = log(tab)
    match move {
      :add_moo => for key in [kind.key, "shift+m"] { tab.press(key) }
      :drop => for key in [kind.key, "shift+d"] { tab.press(key) }
      :undo => tab.press("ctrl+z")
      :redo => tab.press("ctrl+shift+z")
      :switch_tabs => tab.show()
      :go_back => show_from_cache(tab)
    }

    // A match isn't kept, but it may stay on screen.
    unfinished = if tab.is_visible(css(".ovation")) { [] } else { log(tab) }
    match move {
      :switch_tabs => { expect log(tab) == before }
      :go_back => { expect unfinished == kept }
      else => if log(tab) != before { kept = unfinished }
    }
  }

  tab.reload()
  wait(50ms)
  expect log(tab) == kept
}

test "Back leaves a game as it was if nothing else has been kept, even one that couldn't be" {
  tab = open_tab("/?pair=2")
  tab.set_storage_full(each(false, true))
  for gesture in ["Clack", "Sway"] { drop(tab, gesture) }
  tab.click("Undo")
  tab.hide()
  show_from_cache(tab)
  expect log(tab) == ["Drop every Clack"] and tab.is_enabled("Redo")
}

test "a game that Back has brought comes in silence, with its own steps for Undo" {
  (left, later) = (open_tab("/?pair=2"), open_tab("/?pair=2"))
  drop(left, "Clack")
  left.hide()
  for gesture in ["Sway", "Clack"] { drop(later, gesture) }
  plays = Speaker.play.calls.size
  show_from_cache(left)
  expect Speaker.play.calls.size == plays
  left.click("Undo")
  expect log(left) == ["Drop every Sway"]
}
