import test_tabs { css, open_tab, wait }
import ./colony
import ./lesson
import ./playing {
  Ear, add, drop, listed_pairs, log, on_map, open_link, pairs_on_map, tally, teach_all, unkept_move,
}
import ./samples {
  link_of_eleven, link_of_ten, link_to, short_code, short_rows, short_text, short_way,
}
import ./speaker { Speaker }

with test_tabs, Speaker = Ear {}

// Clack Bow and Bow, which dropping the Clack matches.
const tiny_code = "21-1-2-2"
const tiny = "Clack Bow / Bow"

test "a pair joins at its first lesson, and its match is kept apart from the colony's" {
  tab = open_link(short_code)
  expect pairs_on_map(tab).is_empty()
  add(tab, "Whistle", "Sway")
  expect pairs_on_map(tab) == ["{short_text}, unfinished"]
  teach_all(tab, short_way[1..])
  expect tally(tab) == "3 lessons · can be done in 3 · your best is 3"
  expect pairs_on_map(tab) == ["{short_text}, your best is 3"]
  expect on_map(tab, ".total, .matched") == ["0 of 60 feathers", "0 of 200", "0 of 200", "0 of 200"]
  expect tab.stored_keys(:local).is_empty()
  expect tab.stored_keys(:unsent) == ["albatross-duet.made.343-75475"]

  tab.reload()
  wait(1s)
  expect tally(tab) == "0 lessons · can be done in 3 · your best is 3"
}

test "links with the same rows share one result and one game, and a worse match leaves the best" {
  tab = open_link(short_code)
  teach_all(tab, short_way)
  other = open_link(link_to(short_rows, [lesson.drop(:flap)] + short_way).code())
  expect other.title() == tab.title()
  drop(other, "Flap")
  again = open_link(short_code)
  expect log(again) == ["Drop every Flap"]
  teach_all(again, short_way)
  expect tally(again) == "4 lessons · can be done in 3 · your best is 3"
  expect pairs_on_map(again) == ["{short_text}, your best is 3"]
}

test "a pair is listed once, by the shortest link that it has been played by" {
  set_time_limit(120s)
  tab = open_link(link_of_eleven)
  add(tab, "Moo", "Bow")
  tab.visit("/?made={link_of_ten}")
  wait(1s)
  expect tally(tab) == "1 lesson · can be done in 10"
  add(tab, "Whinny", "Bow")
  tab.visit("/?made={link_of_eleven}")
  wait(1s)
  add(tab, "Whistle", "Bow")
  expect tally(tab) == "3 lessons · can be done in 11"

  tab.visit("/?pair=1")
  tab.click("All pairs")
  expect listed_pairs(tab)
    == ["Bow Flap Clack / Moo Whinny Whistle Moo Flap Whistle Whinny Whistle Whinny, unfinished"]
  tab.click(css(".your-pairs .stop"))
  wait(1s)
  expect tab.address() == "/?made={link_of_ten}" and tally(tab) == "3 lessons · can be done in 10"
}

test "a made pair's best isn't shown for the pair that's opened next" {
  tab = open_link(tiny_code)
  drop(tab, "Clack")
  tab.click("Next pair")
  expect tally(tab) == "0 lessons · can be done in 1"
}

test "the map lists the newest first, keeps that order, and leads back to each pair's game" {
  tab = open_link(short_code)
  drop(tab, "Flap")
  drop(open_link(tiny_code), "Clack")
  add(tab, "Whistle", "Sway")
  tab.visit("/?pair=1")
  expect pairs_on_map(tab) == ["{tiny}, your best is 1", "{short_text}, unfinished"]
  tab.click("All pairs")
  tab.click(css(".your-pairs .stop:last-child"))
  wait(1s)
  expect tab.address() == "/?made={short_code}" and tally(tab) == "2 lessons · can be done in 3"
  expect on_map(tab, `.stop[aria-current="true"] .unfinished`) == ["unfinished"]
}

test "a made pair with the rows of the colony's has neither its game nor its result" {
  second = colony.numbered(2).pair
  tab = open_tab("/?pair=2")
  teach_all(tab, second.solution)
  tab.click("Undo")
  kept = tab.stored_keys(:local).map(key => tab.stored(:local, key))
  twin = open_link(link_to(second.opening, second.solution).code())
  expect tally(twin) == "0 lessons · can be done in 2"
  drop(twin, "Clack")
  teach_all(twin, second.solution)
  expect tally(twin) == "3 lessons · can be done in 2 · your best is 3"
  expect tab.stored_keys(:local).map(key => tab.stored(:local, key)) == kept
}

test "tabs that play at once keep every pair, and an open map and a best count follow them" {
  (first, second, watcher) = (open_link(short_code), open_link(tiny_code), open_link(tiny_code))
  watcher.click("All pairs")
  add(first, "Whistle", "Sway")
  wait(1ms)
  drop(second, "Clack")
  expect listed_pairs(watcher) == ["{tiny}, your best is 1", "{short_text}, unfinished"]
  teach_all(first, short_way[1..])
  expect listed_pairs(watcher) == ["{tiny}, your best is 1", "{short_text}, your best is 3"]
  expect tally(watcher) == "0 lessons · can be done in 1 · your best is 1"
}

test "a damaged entry costs no other, and its pair can join again" {
  drop(open_link(tiny_code), "Clack")
  tab = open_link(short_code)
  tab.store(:unsent, "albatross-duet.made.343-75475", "squawk")
  expect pairs_on_map(tab) == ["{tiny}, your best is 1"]
  drop(tab, "Flap")
  expect pairs_on_map(tab) == ["{short_text}, unfinished", "{tiny}, your best is 1"]
}

test "the page says so when the browser has no room for a made pair's result" {
  tab = open_link(tiny_code)
  tab.set_storage_full(true)
  drop(tab, "Clack")
  expect tab.is_visible("Perfect unison")
  expect tab.is_visible(unkept_move)
}

test "a pair that found no room joins at the first move that's kept, even an Undo" {
  tab = open_link(short_code)
  tab.set_storage_full(true)
  teach_all(tab, short_way[..2])
  expect tab.is_visible(unkept_move) and pairs_on_map(tab).is_empty()
  tab.set_storage_full(false)
  tab.click("Undo")
  expect not tab.is_visible(unkept_move) and pairs_on_map(tab) == ["{short_text}, unfinished"]
  tab.reload()
  wait(1s)
  expect tally(tab) == "1 lesson · can be done in 3"
}
