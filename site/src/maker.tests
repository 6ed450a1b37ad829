import test_tabs { BrowserTab, css, open_tab, wait }
import ./playing {
  Ear, add, commentary, draft_rows, drop, letter, log, make, not_found, open_earlier_draft,
  open_maker, pairs_on_map, put_in, row, shown_code, tally, teach_all,
}
import ./samples { hopeless_rows, long_rows, short_rows, way_in_eleven, way_in_ten }
import ./speaker { Speaker }

with test_tabs, Speaker = Ear {}

const empty_row = "A row is empty. Each bird needs at least one gesture."
const looking = "Looking for a solution…"

test "the draft is empty at first, and opening it saves nothing" {
  tab = open_tab("/")
  open_maker(tab)
  expect draft_rows(tab) == " / " and commentary(tab) == empty_row
  expect tab.count(css(".flock")) == 0
  expect tab.is_disabled("Listen") and tab.is_disabled("Clear") and tab.is_disabled("Remove")
  expect tab.stored_keys(:local).is_empty() and tab.stored_keys(:unsent).is_empty()
  expect tab.title() == "Make a pair · The Albatross Duet"
}

test "the verdict follows each change" {
  tab = make(Duet { upper: [:moo, :bow], lower: [] })
  expect commentary(tab) == empty_row
  put_in(tab, Duet { upper: [], lower: [:moo, :bow] })
  expect commentary(tab) == "The rows already match, so there's nothing to teach."
  tab.click("Moo, beat 1 of the lower row")
  tab.click("Remove Moo")
  tab.click("Put in Whinny")
  expect draft_rows(tab) == "Moo Bow / Whinny Bow"
  expect commentary(tab) == "A dead end: Moo meets Whinny, and neither call can change."

  tab.tap("Whinny, beat 1 of the lower row")
  tab.tap("Remove Whinny")
  tab.tap("Moo, beat 1 of the upper row")
  tab.tap("Remove Moo")
  tab.tap("Put in Clack")
  wait(1s)
  expect draft_rows(tab) == "Clack Bow / Bow" and commentary(tab) == "It can be done in 1."
}

test "a row of twelve takes no thirteenth, and the other row still takes more" {
  tab = make(Duet { upper: List.filled(12, :bow), lower: [] })
  tab.click("Bow, beat 3 of the upper row")
  expect tab.is_disabled("Put in Moo") and tab.is_visible("The upper row is full at 12")
  tab.click("End of the lower row")
  tab.click("Put in Moo")
  expect tab.count(css(".places-upper .token")) == 12 and draft_rows(tab).ends_with("Bow / Moo")
}

test "a verdict goes as soon as its rows do, and a search that's overtaken never shows" {
  tab = make(short_rows)
  tab.click("Put in Bow")
  expect commentary(tab) == looking
  wait(5ms)
  tab.click("Put in Clack")
  expect commentary(tab) == looking
  always(() => commentary(tab) != "It can be done in 4.", () => wait(1s))
  expect commentary(tab) == "It can be done in 5."
}

test "the rows of the pair that I came from are copied in as they open, even after a reload" {
  tab = open_tab("/?pair=2")
  drop(tab, "Clack")
  open_maker(tab)
  tab.reload()
  tab.click("Copy in pair 2")
  wait(1s)
  expect draft_rows(tab) == "Bow Clack Bow Sway Moo / Moo Clack Moo Sway Bow"
  expect commentary(tab) == "It can be done in 2."
  tab.click("Clear")
  expect draft_rows(tab) == " / "
  tab.back()
  expect playing.log(tab) == ["Drop every Clack"]
}

test "a wanderer's rows can be copied in, and so can a made pair's" {
  tab = open_tab("/?pair=gentle-2")
  open_maker(tab)
  tab.click("Copy in gentle no. 2")
  expect draft_rows(tab) == "Clack Flap Flap Clack / Moo Whinny Flap Flap Moo Whinny"
  tab.visit("/?made=21-1-2-2")
  open_maker(tab)
  tab.click(css("button", showing: "Copy in"))
  expect draft_rows(tab) == "Clack Bow / Bow"
}

test "Listen plays the draft, until it's changed" {
  tab = make(Duet { upper: [:moo, :bow], lower: [:clack] })
  tab.click("Listen")
  notes = (Speaker.play.calls.last() else panic("nothing was played")).args.notes
  expect notes.map(note => note.voice) == [:bird(:moo), :bird(:clack), :bird(:bow)]
  wait(300ms)
  expect tab.texts(css(".sounding .token")) == ["Moo", "Clack"]
  tab.click("Remove Clack")
  expect tab.is_visible("Listen") and tab.count(css(".sounding")) == 0
}

type Edit = put(Gesture) | remove | press_on(is_upper: Bool, beat: u8) | left | right | reload
type Edits = List<Edit> where it.size <= 12

// The draft starts as one that an earlier release kept, with its upper row nearly full. So a reload
// finds it in that release's place until a row has changed, and in today's from then on.
test "whatever is pressed, the draft is what a plain model says" (edits: Edits) {
  set_time_limit(120s)
  tab = open_earlier_draft("/?draft=1", Duet { upper: List.filled(11, :moo), lower: [:whinny] }, [])
  var model: List<List<Text>> = [List.filled(11, "Moo"), ["Whinny"]], row = 0, at = 11
  for step in edits {
    match step {
      :put(gesture) => {
        tab.press(letter(gesture))
        if model[row].size < 12 {
          model[row].insert(at, gesture.label)
          at += 1
        }
      }
      :remove => {
        tab.press("backspace")
        if not model[row].is_empty() { _ = model[row].remove(min(at, model[row].size - 1)) }
      }
      :press_on(is_upper, beat) => {
        (row, at) = (if is_upper { 0 } else { 1 }, Int(beat) % 12)
        tab.click(css(".places-{Bird.all[row].name} li:nth-child({at + 1}) button"))
      }
      :left | :right => {
        tab.press(if step == :left { "left" } else { "right" })
        at += if step == :left { -1 } else { 1 }
      }
      :reload => {
        tab.reload()
        (row, at) = (0, 12)
      }
    }

    at = at.clamp(0, min(model[row].size, 11))
    expect draft_rows(tab) == model.map(it => it.join(" ")).join(" / ")
  }
}

fn keeps_only(tab: BrowserTab, keys: [Text]) -> Bool {
  tab.stored_keys(:unsent) == keys and tab.stored_keys(:local).is_empty()
}

test "a draft that the search solves isn't offered for teaching" {
  expect not make(short_rows).is_visible("Teach it myself")
}

test "teaching a hopeless draft has no par, hint or link, and isn't kept" {
  tab = make(hopeless_rows)
  expect commentary(tab) == not_found and shown_code(tab) is none
  tab.click("Teach it myself")
  drop(tab, "Bow")
  tab.press("h")
  wait(1s)
  expect commentary(tab).starts_with("A dead end") and tally(tab) == "1 lesson"
  expect not tab.is_visible("Hint") and shown_code(tab) is none
  expect pairs_on_map(tab).is_empty() and keeps_only(tab, ["albatross-duet.draft"])

  tab.reload()
  wait(1s)
  expect draft_rows(tab) == "Bow Moo Moo Whinny Whinny / Moo Whinny Moo Whinny Bow"
  tab.click("Teach it myself")
  expect log(tab).is_empty()
}

test "teaching a draft has Undo and Start over, and the map leads back to the draft" {
  tab = make(hopeless_rows)
  tab.click("Teach it myself")
  add(tab, "Moo", "Bow")
  drop(tab, "Bow")
  tab.click("Undo")
  expect row(tab, "upper") == "Moo Bow Moo Moo Whinny Whinny"
  tab.click("Start over")
  expect row(tab, "upper") == "Bow Moo Moo Whinny Whinny" and tally(tab) == "0 lessons"
  open_maker(tab)
  expect commentary(tab) == not_found
}

test "the maker's match is the draft's solution, through a reload, while it has those rows" {
  set_time_limit(120s)
  tab = make(long_rows)
  expect commentary(tab) == not_found
  tab.click("Teach it myself")
  teach_all(tab, way_in_eleven)
  expect tab.is_visible("Those lessons are now your draft's solution, so it can be done in 11.")
  expect shown_code(tab) == samples.link_of_eleven and tab.count(css("main .feathers")) == 0
  tab.click("Back to the draft")
  expect commentary(tab) == "It can be done in 11."
  expect keeps_only(tab, ["albatross-duet.draft", "albatross-duet.draft.142-567547676"])
  expect tab.stored(:unsent, "albatross-duet.draft.142-567547676") == samples.link_of_eleven
  tab.reload()
  expect commentary(tab) == "It can be done in 11." and shown_code(tab) == samples.link_of_eleven

  tab.click("End of the lower row")
  tab.click("Put in Moo")
  wait(1s)
  expect commentary(tab) == not_found and shown_code(tab) is none
  tab.click("Remove Moo")
  wait(1s)
  expect commentary(tab) == "It can be done in 11." and shown_code(tab) == samples.link_of_eleven
}

test "the solution is the match that was last on screen, however it was reached" {
  set_time_limit(120s)
  tab = make(long_rows)
  tab.click("Teach it myself")
  teach_all(tab, way_in_eleven)
  tab.click("Start over")
  teach_all(tab, way_in_ten)
  expect shown_code(tab) == samples.link_to(long_rows, way_in_ten).code()
  for _ in 0..11 { tab.click("Undo") }
  expect log(tab).size == 11 and shown_code(tab) == samples.link_of_eleven
  tab.click("Play it")
  wait(1s)
  expect tally(tab) == "0 lessons · can be done in 11"
}
