// Steps and questions that the page tests share.
import test_tabs { BrowserTab, css, open_blank_tab, open_tab, wait }
import ./duet { Bird, Duet }
import ./gesture { Gesture }
import ./lesson { Lesson }
import ./music { Note }
import ./speaker { Speaker }

// A speaker that makes no sound. A test reads what was played from the port's calls.
pub data Ear {}

pub Ear is Speaker {
  fn play(self, _notes: [Note]) {}
  fn hush(self) {}
}

pub const not_found = "No solution found. There may still be one."
pub const unkept_move = "This browser couldn't keep your latest move."

// One bird's row as it's drawn, such as "Bow Clack Moo".
pub fn row(tab: BrowserTab, bird: Str) -> Text {
  tab.texts(css(".lane-{bird} .beat > button")).join(" ")
}

pub fn commentary(tab: BrowserTab) -> Text { tab.texts(css(".commentary")).join(" ") }

pub fn add(tab: BrowserTab, added: Str, before: Str) {
  tab.click("Choose {before}")
  tab.click("Add {added} before every {before}")
}

pub fn drop(tab: BrowserTab, target: Str) {
  tab.click("Choose {target}")
  tab.click("Drop every {target}")
}

pub fn tally(tab: BrowserTab) -> Text { tab.texts(css(".tally")).join(" ") }

pub fn log(tab: BrowserTab) -> List<Text> { tab.texts(css(".log li > span")) }

pub fn whereabouts(tab: BrowserTab) -> Text { tab.texts(css(".whereabouts")).join(" ") }

// What the page says of the match on screen.
pub fn verdict(tab: BrowserTab) -> List<Text> { tab.texts(css(".verdict > *")) }

pub fn feathers(tab: BrowserTab) -> Int { tab.count(css(".ovation .earned")) }

// The button for the lesson that has this number in the log.
pub fn strike_button(number: Int) -> Text { css(".log li:nth-child({number}) button") }

pub fn strike(tab: BrowserTab, number: Int) { tab.click(strike_button(number)) }

pub fn go_by_map(tab: BrowserTab, showing: Str) {
  tab.click("All pairs")
  tab.click(css(".stop", showing: showing))
}

// Opens the map, reads what `selector` finds there, and closes it again.
pub fn on_map(tab: BrowserTab, selector: Str) -> List<Text> {
  tab.click("All pairs")
  found = tab.texts(css(selector))
  tab.click("Close")
  found
}

pub fn feathers_on_map(tab: BrowserTab) -> Text { on_map(tab, ".total").join(" ") }

// The numbers of the colony's pairs that the map marks as unfinished.
pub fn marked_on_map(tab: BrowserTab) -> List<Text> { on_map(tab, ".stop:has(.unfinished) b") }

pub fn teach_all(tab: BrowserTab, lessons: [Lesson]) {
  for lesson in lessons {
    match lesson.change {
      :add(added) => add(tab, added.label, lesson.target.label)
      :drop => drop(tab, lesson.target.label)
    }
  }
}

pub fn match_second_gentle(tab: BrowserTab) {
  add(tab, "Moo", "Clack")
  add(tab, "Whinny", "Clack")
  drop(tab, "Clack")
}

// Saves a result of 9 for each of the gentle wanderers up to this one.
pub fn store_gentle_results(tab: BrowserTab, last: Int) {
  results = List.filled_by(last, index => "[{1001 + index},9]")
  tab.store(:local, "albatross-duet.progress", `{"best":[` + results.join(",") + "]}")
}

// The key that the help gives for a gesture.
pub fn letter(gesture: Gesture) -> Str {
  if gesture == :whinny { "n" } else { gesture.name.first_bytes(1) }
}

// Holds a key, or a chord such as "shift+m", while its last key repeats.
pub fn hold(tab: BrowserTab, chord: Str, repeats: Int) {
  keys = chord.split('+').list()
  for key in keys { tab.key_down(key) }
  for _ in 0..repeats { tab.key_repeat(keys[keys.size - 1]) }
  for key in reverse keys { tab.key_up(key) }
}

// Opens a made pair's link, and waits for its search.
pub fn open_link(code: Str, browser: Str = "tab") -> BrowserTab {
  tab = open_tab("/?made={code}", browser: browser)
  wait(1s)
  tab
}

// Takes each hint until the birds match.
pub fn follow_hints(tab: BrowserTab) {
  while tab.is_enabled("Hint") {
    tab.click("Hint")
    wait(50ms)
    tab.click(css(".suggested"))
  }
}

// Each of "Your pairs" on the open map, such as "Clack Bow / Bow, your best is 1, unfinished".
pub fn listed_pairs(tab: BrowserTab) -> List<Text> {
  List.filled_by(tab.count(css(".your-pairs .stop")), index => {
    stop = ".your-pairs .stop:nth-child({index + 1})"
    notes = tab.texts(css("{stop} .best, {stop} .unfinished")).filter(it => not it.is_empty())
    rows = [3, 4].map(child => tab.texts(css("{stop} > :nth-child({child}) .token")).join(" "))
    ([rows.join(" / ")] + notes).join(", ")
  })
}

pub fn pairs_on_map(tab: BrowserTab) -> List<Text> {
  tab.click("All pairs")
  found = listed_pairs(tab)
  tab.click("Close")
  found
}

// The draft as it's drawn, such as "Clack Bow / Bow".
pub fn draft_rows(tab: BrowserTab) -> Text {
  Bird.all.map(bird => tab.texts(css(".places-{bird.name} .token")).join(" ")).join(" / ")
}

pub fn open_maker(tab: BrowserTab) {
  tab.click("All pairs")
  tab.click("Make a pair")
}

// The button's label goes on to name the pair.
pub fn copy_in(tab: BrowserTab) { tab.click(css("button", showing: "Copy in")) }

// Puts these gestures at the end of the draft's rows, and waits for the verdict.
pub fn put_in(tab: BrowserTab, rows: Duet) {
  for bird in Bird.all {
    tab.click("End of the {bird.name} row")
    for gesture in rows.row(bird) { tab.click("Put in {gesture.label}") }
  }

  wait(1s)
}

// A new tab, in which these rows have been put in the draft.
pub fn make(rows: Duet) -> BrowserTab {
  tab = open_tab("/")
  open_maker(tab)
  put_in(tab, rows)
  tab
}

// Opens the maker in a browser where an earlier release has kept these rows and their solution. The
// text is written out here, since today's code mustn't decide what that release saved.
pub fn open_earlier_draft(address: Str, rows: Duet, solution: [Lesson]) -> BrowserTab {
  names = Bird.all.map(bird => rows.row(bird).map(it => `"` + it.name + `"`).join(","))
  lessons = solution.map(it => {
    change = if it.change is :add(added) { `{"add":"` + added.name + `"}` } else { `"drop"` }
    `{"target":"` + it.target.name + `","change":` + change + "}"
  })

  text = `{"upper":[` + names[0] + `],"lower":[` + names[1] + `],"lessons":[` + lessons.join(",")
  tab = open_blank_tab()
  tab.store(:local, "albatross-duet.draft", text + "]}")
  tab.visit(address)
  tab
}

// The code in the link that the maker shows, if it shows one.
pub fn shown_code(tab: BrowserTab) -> Text? {
  links = tab.texts(css(".address"))
  expect tab.is_visible("Play it") == not links.is_empty()
  copy (try links.first()).cut_text("/?made=").1
}

// A page test's browser has no back/forward cache, so a second tab stands in for a page that was
// left in it. This is what such a page hears when Back or Forward shows it again.
pub fn show_from_cache(tab: BrowserTab) {
  tab.show()
  tab.fire_event(css(".page"), "pageshow")
}

// A pair of each kind. It's matched by adding `calls` before the gesture that `key` chooses, and
// then dropping that. The gesture that `idle` chooses needs no lesson.
pub table Kind | address: Str               | key: Str | calls: Str | idle: Str {
  colony       | "/?pair=2"                 | "b"      | "m"        | "c"
  sea          | "/?pair=gentle-2"          | "c"      | "m n"      | "f"
  made         | "/?made=343-75475-333-753" | "s"      | "w m"      | "f"
}

pub fn solve(tab: BrowserTab, kind: Kind) {
  tab.press(kind.key)
  for call in kind.calls.words() { tab.press("shift+{call}") }
  tab.press("shift+d")
}

// The best count that a later visit would show.
pub fn saved_best(kind: Kind) -> Int? {
  visit = open_tab(kind.address)
  wait(50ms)
  shown = tally(visit)
  visit.close()
  (try shown.cut_text("your best is ").1).to_int()
}
