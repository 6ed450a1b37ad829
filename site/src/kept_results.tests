import test_tabs { css, open_blank_tab, open_tab, wait }
import ./playing {
  Ear, Kind, add, drop, feathers_on_map, match_second_gentle, on_map, row, saved_best, solve, tally,
  unkept_move, verdict, whereabouts,
}
import ./speaker { Speaker }

with test_tabs, Speaker = Ear {}

test "a longer way earns fewer feathers, and only a better try replaces it" {
  tab = open_tab("/")
  drop(tab, "Bow")
  drop(tab, "Sway")
  expect verdict(tab) == ["In unison", "2 lessons. There's a way to do it in 1."]
  expect tab.count(css(".ovation .earned")) == 2 and feathers_on_map(tab) == "2 of 60 feathers"

  tab.click("Try for fewer")
  for gesture in ["Bow", "Clack", "Flap", "Sway"] { drop(tab, gesture) }
  expect tab.count(css(".ovation .earned")) == 1 and feathers_on_map(tab) == "2 of 60 feathers"

  tab.click("Try for fewer")
  drop(tab, "Sway")
  expect verdict(tab) == ["Perfect unison", "1 lesson, and it can't be done in fewer."]
  expect not tab.is_visible("Try for fewer")
  expect feathers_on_map(tab) == "3 of 60 feathers"
}

test "two tabs both keep their results" {
  (first, second) = (open_tab("/?pair=1"), open_tab("/?pair=2"))
  add(second, "Moo", "Bow")
  drop(first, "Sway")
  drop(second, "Bow")
  expect feathers_on_map(open_tab("/")) == "6 of 60 feathers"
}

// Each match is of the first pair, after this many lessons that weren't needed.
type Detours = Int where 0 <= it <= 3
type Happening = match_after(Detours) | flush | crash
type Happenings = List<Happening> where it.size <= 6

// A crash puts `:local` back as it was at the last flush to disk. It spares `:unsent`, as
// test/crash.mjs shows in a real browser.
test "no crash takes away a feather, old or new" (happenings: Happenings) {
  key = "albatross-duet.progress"
  var on_disk: Text? = `{"best":[[12,6]]}`, first_pairs = 0
  tab = open_blank_tab()
  tab.store(:local, key, on_disk)
  for happening in happenings {
    match happening {
      :match_after(detours) => {
        tab.visit("/?pair=1")
        tab.press("b")
        for _ in 0..detours { tab.press("shift+m") }
        for step in ["s", "shift+d"] { tab.press(step) }
        first_pairs = max(first_pairs, [3, 2, 2, 1][detours])
      }
      :flush => on_disk = tab.stored(:local, key)
      :crash => tab.store(:local, key, on_disk, is_heard: false)
    }
  }

  tab.visit("/")
  expect feathers_on_map(tab) == "{3 + first_pairs} of 60 feathers"
  expect tab.address() == if first_pairs > 0 { "/?pair=2" } else { "/?pair=1" }
}

test "the game goes on when what was saved can't be read" {
  tab = open_tab("/")
  tab.store(:local, "albatross-duet.progress", "squawk")
  tab.reload()
  drop(tab, "Sway")
  expect feathers_on_map(tab) == "3 of 60 feathers"
}

test "a saved count that no match could have made is no result, and a match replaces it" {
  tab = open_blank_tab()
  tab.store(:local, "albatross-duet.progress", `{"best":[[2,` + each("-5", "0", "1") + "],[3,3]]}")
  tab.visit("/?pair=3")
  expect tally(tab) == "0 lessons · can be done in 3 · your best is 3"
  tab.visit("/?pair=2")
  expect tally(tab) == "0 lessons · can be done in 2" and feathers_on_map(tab) == "3 of 60 feathers"
  add(tab, "Moo", "Bow")
  drop(tab, "Bow")
  tab.reload()
  expect tally(tab) == "0 lessons · can be done in 2 · your best is 2"
  expect feathers_on_map(tab) == "6 of 60 feathers"
}

test "at sea too, a saved count below 1 is no result, and costs no other" {
  tab = open_blank_tab()
  tab.store(:local, "albatross-duet.progress", `{"best":[[1002,0],[1003,9],[2001,-1]]}`)
  tab.visit("/?pair=gentle-2")
  expect tally(tab) == "0 lessons · can be done in 3"
  expect on_map(tab, ".matched") == ["1 of 200", "0 of 200", "0 of 200"]
  match_second_gentle(tab)
  tab.reload()
  expect tally(tab) == "0 lessons · can be done in 3 · your best is 3"
  expect on_map(tab, ".total, .matched") == ["0 of 60 feathers", "2 of 200", "0 of 200", "0 of 200"]
}

test "a pair shows its best count once it has been matched, and no other pair does" {
  tab = open_tab("/?pair=1")
  drop(tab, "Bow")
  expect tally(tab) == "1 lesson · can be done in 1"
  drop(tab, "Sway")
  expect tally(tab) == "2 lessons · can be done in 1 · your best is 2"
  tab.click("Try for fewer")
  expect tally(tab) == "0 lessons · can be done in 1 · your best is 2"
  drop(tab, "Sway")
  expect tally(tab) == "1 lesson · can be done in 1 · your best is 1"
  tab.click("Next pair")
  expect tally(tab) == "0 lessons · can be done in 2"
}

test "a result at sea is kept in both copies, and either is enough" {
  tab = open_tab("/?pair=gentle-2")
  match_second_gentle(tab)
  if each(true, false) {
    tab.store(:local, "albatross-duet.progress", none, is_heard: false)
  } else {
    tab.store(:unsent, "albatross-duet.spare", none, is_heard: false)
  }

  tab.reload()
  expect tally(tab) == "0 lessons · can be done in 3 · your best is 3"
  expect feathers_on_map(tab) == "0 of 60 feathers"
  tab.visit("/?pair=2")
  expect tally(tab) == "0 lessons · can be done in 2"
}

test "a wanderer counts once on the map, and a worse match leaves its best" {
  tab = open_tab("/?pair=gentle-2")
  expect on_map(tab, ".matched") == ["0 of 200", "0 of 200", "0 of 200"]
  match_second_gentle(tab)
  expect tab.count(css(".ovation .earned")) == 3
  tab.reload()
  expect row(tab, "upper") == "Clack Flap Flap Clack"
  expect row(tab, "lower") == "Moo Whinny Flap Flap Moo Whinny"
  expect on_map(tab, ".matched") == ["1 of 200", "0 of 200", "0 of 200"]

  drop(tab, "Flap")
  match_second_gentle(tab)
  expect tally(tab) == "4 lessons · can be done in 3 · your best is 3"
  expect on_map(tab, ".matched") == ["1 of 200", "0 of 200", "0 of 200"]
}

test "results that an earlier release saved show on their own pairs" {
  tab = open_tab("/")
  tab.store(:local, "albatross-duet.progress", `{"best":[[1,1],[12,6],[13,9]]}`)
  tab.visit("/")
  expect whereabouts(tab) == "Pair 2 of 20 · Midway"
  tab.click("All pairs")
  expect tab.texts(css(".stop:has(.earned) .title"))
    == ["Kai & Nalu", "Marama & Manu", "Kiri & Rangi"]
  expect tab.count(css(".taiaroa .stop:nth-child(2) .earned")) == 3
  expect tab.count(css(".taiaroa .stop:nth-child(3) .earned")) == 1
}

test "a match is saved under its own pair's number, and no result is saved before it" {
  tab = open_tab("/?pair=1")
  drop(tab, "Bow")
  tab.visit("/?pair=4")
  drop(tab, "Clack")
  add(tab, "Whinny", "Sway")
  expect tab.stored(:local, "albatross-duet.progress") is none
  expect tab.stored(:unsent, "albatross-duet.spare") is none
  drop(tab, "Sway")
  expect tab.stored(:local, "albatross-duet.progress") == `{"best":[[4,3]]}`
  expect tab.stored(:unsent, "albatross-duet.spare") == `{"best":[[4,3]]}`
}

test "the voyage goes on when the browser has no room for a result" {
  tab = open_tab("/")
  tab.set_storage_full(true)
  drop(tab, "Sway")
  tab.click("Next pair")
  expect whereabouts(tab) == "Pair 2 of 20 · Midway"
}

test "a result that found no room is saved at Redo, beside one that another tab has saved since" {
  tab = open_tab("/?pair=2")
  tab.set_storage_full(true)
  add(tab, "Moo", "Bow")
  drop(tab, "Bow")
  tab.set_storage_full(false)
  drop(open_tab("/?pair=1"), "Sway")
  for name in ["Undo", "Redo"] { tab.click(name) }
  expect not tab.is_visible(unkept_move)
  expect feathers_on_map(open_tab("/")) == "6 of 60 feathers"
}

type Count = Int where -1 <= it <= 4

// A made pair's result has just the one copy. Elsewhere, each has a true result for pair 3 as well.
test "a saved count is a result only from 1 up, or in the colony from par, and costs no other" (
  kind: Kind,
  first: Count,
  spare: Count?,
) {
  set_time_limit(120s)
  tab = open_tab("/?pair=1")
  var counts: List<Int> = [first]
  if kind == :made {
    entry = `{"code":"343-75475-333-753","joined_ms":1,"best":` + "{first}}"
    tab.store(:unsent, "albatross-duet.made.343-75475", entry)
  } else {
    number = if kind == :colony { 2 } else { 1002 }
    tab.store(:local, "albatross-duet.progress", `{"best":` + "[[{number},{first}],[3,3]]}")
    if spare is some(count) {
      tab.store(:unsent, "albatross-duet.spare", `{"best":` + "[[3,3],[{number},{count}]]}")
      counts.push(count)
    }
  }

  (least, par) = if kind == :colony { (2, 2) } else { (1, 3) }
  best = counts.filter(it => it >= least).min()
  expect saved_best(kind) == best
  tab.visit(kind.address)
  wait(50ms)
  solve(tab, kind)
  expect saved_best(kind) == min(par, best else par)
  if kind != :made {
    tab.visit("/?pair=3")
    expect tally(tab).ends_with("your best is 3")
  }
}
