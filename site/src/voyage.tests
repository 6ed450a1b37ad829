import test_tabs { css, open_blank_tab, open_tab, role, wait }
import ./colony
import ./playing {
  Ear, add, drop, feathers_on_map, follow_hints, go_by_map, log, match_second_gentle, open_link,
  row, store_gentle_results, tally, teach_all, whereabouts,
}
import ./samples
import ./speaker { Speaker }

with test_tabs, Speaker = Ear {}

test "the whole voyage can be played at par, from pair to pair" {
  set_time_limit(120s)
  tab = open_tab("/")
  for number, reunion in colony.reunions {
    if number > 0 { tab.click("Next pair") }
    teach_all(tab, reunion.pair.solution)
    expect row(tab, "upper") == row(tab, "lower") and tab.is_visible("Perfect unison")
  }

  tab.click("See your voyage")
  expect tab.texts(css(".total")) == ["60 of 60 feathers"]
}

test "a later visit starts at the first pair that's waiting, and the map shows what was earned" {
  drop(open_tab("/"), "Sway")
  tab = open_tab("/")
  expect whereabouts(tab) == "Pair 2 of 20 · Midway"
  tab.click("All pairs")
  expect tab.count(css(".midway .stop:first-child .earned")) == 3
  expect tab.count(css(".stop .earned")) == 3
}

test "another pair starts clean, and Back returns to the one before" {
  tab = open_tab("/")
  add(tab, "Moo", "Bow")
  tab.click("All pairs")
  tab.click(css(".stop", showing: "Luz & Mateo"))
  expect not tab.is_visible(role(:dialog)) and whereabouts(tab) == "Pair 6 of 20 · Española"
  expect row(tab, "upper") == "Flap Whistle Clack Bow Moo Whistle Whinny"
  expect tally(tab) == "0 lessons · can be done in 4"
  expect tab.is_disabled("Undo") and tab.is_disabled("Drop") and tab.is_visible("Listen")
  tab.back()
  expect whereabouts(tab) == "Pair 1 of 20 · Midway"
}

test "choosing the pair that's being played keeps its lessons" {
  tab = open_tab("/")
  add(tab, "Moo", "Bow")
  tab.click("All pairs")
  tab.click(css(".stop", showing: "Kai & Nalu"))
  expect tally(tab) == "1 lesson · can be done in 1"
}

test "an address that names no pair leads to the first" {
  tab = open_tab(each("/?pair=0", "/?pair=21", "/?pair=-9223372036854775808", "/?pair=gull"))
  expect whereabouts(tab) == "Pair 1 of 20 · Midway" and tab.address() == "/?pair=1"
}

test "wanderers can be met at sea, shared by their address, and matched" {
  tab = open_tab("/")
  tab.click("All pairs")
  tab.click(css(".stop", showing: "Lively"))
  expect whereabouts(tab).starts_with("Lively wanderers no. ")
  friend = open_tab(tab.address(), browser: "friend")
  expect row(friend, "upper") == row(tab, "upper") and whereabouts(friend) == whereabouts(tab)

  tab.visit("/?pair=wild-200")
  teach_all(tab, wanderers.meet(:wild, 200).pair.solution)
  expect tab.is_visible("Perfect unison") and feathers_on_map(tab) == "0 of 60 feathers"
  tab.click("Next pair")
  expect tab.address() == "/?pair=wild-1"
}

test "at sea, Next pair doesn't pass over a wanderer that has been matched" {
  tab = open_tab("/?pair=gentle-2")
  store_gentle_results(tab, 5)
  match_second_gentle(tab)
  tab.click("Next pair")
  expect tab.address() == "/?pair=gentle-3" and tally(tab).ends_with("your best is 9")
}

// The page runs the generator as JavaScript, while the test that pins all six hundred runs
// natively.
test "an address that was shared leads to the puzzle that it always did" {
  tab = open_tab("/?pair=gentle-42")
  expect whereabouts(tab) == "Gentle wanderers no. 42 · Taiaroa Head"
  expect row(tab, "upper") == "Moo Bow Bow Clack Moo"
  tab.visit("/?pair=lively-42")
  expect row(tab, "upper") == "Whistle Moo Whistle Sway Bow Whistle"
  tab.visit("/?pair=wild-42")
  expect tab.title() == "Kelp & Reef · The Albatross Duet"
  expect row(tab, "upper") == "Sway Whistle Flap Whinny Bow Moo"
  expect row(tab, "lower") == "Clack Whistle Whistle Flap Clack Bow Bow"
  expect tally(tab) == "0 lessons · can be done in 7"
}

test "at sea, Next pair leads to the following number, of the same temper" {
  tab = open_tab("/?pair=lively-41")
  teach_all(tab, wanderers.meet(:lively, 41).pair.solution)
  tab.click("Next pair")
  expect tab.address() == "/?pair=lively-42"
  expect row(tab, "upper") == "Whistle Moo Whistle Sway Bow Whistle"
}

test "Back doesn't stop at an address that named no pair" {
  tab = open_tab("/?pair=5")
  tab.visit("/?pair=gull")
  tab.back()
  expect tab.address() == "/?pair=5" and whereabouts(tab) == "Pair 5 of 20 · Midway"
}

const damage_notice = "That link is damaged, so here's a pair from the colony instead."

test "an address with several parameters means the maker first, then a link, and then a number" {
  tab = open_tab("/?draft=gull")
  expect whereabouts(tab) == "Make a pair" and tab.count(css("button", showing: "Copy in")) == 0
  tab.visit("/?pair=3&draft=2")
  expect whereabouts(tab) == "Make a pair" and tab.is_visible("Copy in pair 2")
  tab.visit("/?pair=3&made={samples.short_code}")
  wait(1s)
  expect whereabouts(tab).starts_with("A made pair") and row(tab, "upper") == "Sway Flap Sway"
  tab.visit("/?pair=3&made=343")
  expect tab.address() == "/?pair=1" and tab.is_visible(damage_notice)
}

test "a link's code in the place of a number names no pair, and isn't called damaged" {
  tab = open_tab("/?pair={samples.short_code}")
  expect tab.address() == "/?pair=1" and not tab.is_visible(damage_notice)
}

test "a link opens its rows in a browser with nothing saved, and saves nothing" {
  tab = open_link(samples.short_code)
  expect row(tab, "upper") == "Sway Flap Sway"
  expect row(tab, "lower") == "Whistle Moo Flap Whistle Moo"
  expect tally(tab) == "0 lessons · can be done in 3"
    and whereabouts(tab).starts_with("A made pair")
  expect tab.texts(css(".names span")).size == 2 and not tab.is_visible(damage_notice)
  expect tab.stored_keys(:local).is_empty() and tab.stored_keys(:unsent).is_empty()
}

test "from a made pair, Next pair leads to the first that's waiting in the colony" {
  drop(open_tab("/?pair=1"), "Sway")
  tab = open_link(samples.short_code)
  teach_all(tab, samples.short_way)
  expect feathers_on_map(tab) == "3 of 60 feathers"
  tab.click("Next pair")
  expect tab.address() == "/?pair=2"
}

test "once the colony is all matched, a made pair leads to the map, and a damaged link to pair 1" {
  tab = open_blank_tab()
  results = List.filled_by(20, index => "[{index + 1},20]")
  tab.store(:local, "albatross-duet.progress", `{"best":[` + results.join(",") + "]}")
  tab.visit("/?made={samples.short_code}")
  wait(1s)
  teach_all(tab, samples.short_way)
  expect not tab.is_visible("Next pair")
  tab.click("See your voyage")
  expect tab.texts(css(".total")) == ["20 of 60 feathers"]
  tab.visit("/?made=343")
  expect tab.address() == "/?pair=1" and tab.is_visible(damage_notice)
}

test "a damaged link says so until the next move, at the first pair that's waiting" {
  drop(open_tab("/?pair=1"), "Sway")
  tab = open_link(each("", "3", "wild-3", "%", "343-75475-333-75", "15566-56561-1-1"))
  expect tab.address() == "/?pair=2" and tab.is_visible(damage_notice)
  drop(tab, "Clack")
  expect not tab.is_visible(damage_notice)
  go_by_map(tab, "Kai & Nalu")
  expect not tab.is_visible(damage_notice)
}

test "while a link is opening, the keys teach neither it nor the pair that was left" {
  tab = open_tab("/?made={samples.short_code}")
  expect tab.is_visible("Working out this pair's par…")
  for key in ["s", "shift+d"] { tab.press(key) }
  wait(1s)
  expect log(tab).is_empty()
  expect tab.stored_keys(:local).is_empty() and tab.stored_keys(:unsent).is_empty()
}

test "a link that's left while it's opening doesn't take over from the next pair" {
  tab = open_tab("/?made={samples.short_code}")
  go_by_map(tab, "Lani & Koa")
  wait(1s)
  expect whereabouts(tab) == "Pair 2 of 20 · Midway"
    and tally(tab) == "0 lessons · can be done in 2"
}

// Each of a code's beginnings, and the code with each character replaced by each of `others`.
fn alterations(code: Str, others: [Str]) -> List<Text> {
  var altered = List<Text>()
  for at in 0..code.size {
    altered.push(code.first_bytes(at))
    for other in others {
      altered.push("{code.first_bytes(at)}{other}{code[at + 1..]}")
    }
  }

  altered.filter(it => it != code)
}

// The page is tried with a few of those that are refused, since it treats them all alike.
test "a link that's cut short or changed is either damaged, or a pair that the hints match" {
  set_time_limit(120s)
  code = each(samples.short_code, samples.link_of_eleven)
  tab = open_blank_tab()
  tab.set_frame_rate(1)
  for index, altered in alterations(code, ["1", "2", "3", "4", "5", "6", "7", "8", "-", "x"]) {
    is_refused = place.named_by("made", altered) is none
    if is_refused and index % 20 != 0 { continue }
    tab.visit("/?made={altered}")
    wait(50ms)
    expect tab.is_visible(damage_notice) == is_refused
    if is_refused {
      expect tab.address() == "/?pair=1"
    } else {
      follow_hints(tab)
      expect tab.count(css(".ovation .earned")) == 3
    }
  }
}
