import test_tabs { BrowserTab, css, open_tab, wait }
import ./duet { Duet }
import ./lesson { Lesson }
import ./playing {
  Ear, commentary, copy_in, draft_rows, make, not_found, put_in, show_from_cache, shown_code,
  teach_all,
}
import ./samples {
  hopeless_rows, link_of_eleven, link_of_ten, long_rows, short_rows, way_in_eleven, way_in_ten,
}
import ./speaker { Speaker }

with test_tabs, Speaker = Ear {}

const warning = "This browser couldn't keep your draft."

// A new tab, in which the long rows have been copied in and searched.
fn open_long_draft() -> BrowserTab {
  tab = open_tab("/?draft={link_of_ten}")
  tab.set_frame_rate(1)
  copy_in(tab)
  wait(1s)
  tab
}

fn teach_draft(tab: BrowserTab, lessons: [Lesson]) {
  tab.click("Teach it myself")
  teach_all(tab, lessons)
  tab.click("Back to the draft")
}

fn is_done_in_eleven(tab: BrowserTab) -> Bool {
  commentary(tab) == "It can be done in 11." and shown_code(tab) == link_of_eleven
}

test "a draft and its verdict come back from a reload" {
  tab = make(short_rows)
  expect commentary(tab) == "It can be done in 3."
  tab.reload()
  wait(1s)
  expect draft_rows(tab) == "Sway Flap Sway / Whistle Moo Flap Whistle Moo"
  expect commentary(tab) == "It can be done in 3."
}

test "tabs leave each other's draft alone, and the one that was changed later is kept" {
  first = make(Duet { upper: [:bow], lower: [] })
  second = make(Duet { upper: [:moo], lower: [] })
  expect draft_rows(first) == "Bow / " and draft_rows(second) == "Bow Moo / "
  first.click("Put in Flap")
  second.reload()
  expect draft_rows(second) == "Bow / Flap"
}

test "a draft that the browser can't keep lasts as long as the page, which says so" {
  tab = make(hopeless_rows)
  expect commentary(tab) == not_found
  tab.set_storage_full(true)
  tab.click("Put in Sway")
  tab.back()
  tab.forward()
  expect draft_rows(tab).ends_with("Bow Sway")
  expect tab.is_visible(warning)
}

test "a solution is back whenever its rows are, after a slip, a reload or Clear" {
  set_time_limit(120s)
  tab = open_long_draft()
  teach_draft(tab, way_in_eleven)
  tab.click("End of the upper row")
  tab.click("Put in Bow")
  wait(1s)
  expect commentary(tab) == not_found and shown_code(tab) is none
  tab.reload()
  tab.click("Remove Bow")
  expect is_done_in_eleven(tab)

  tab.click("Clear")
  tab.reload()
  copy_in(tab)
  expect is_done_in_eleven(tab)
}

test "the same rows the other way up have a solution of their own" {
  set_time_limit(120s)
  tab = open_long_draft()
  teach_draft(tab, way_in_eleven)
  tab.click("Clear")
  put_in(tab, Duet { upper: long_rows.lower, lower: long_rows.upper })
  expect commentary(tab) == not_found and shown_code(tab) is none
  teach_draft(tab, way_in_ten)
  expect commentary(tab) == "It can be done in 10."
  copy_in(tab)
  expect is_done_in_eleven(tab)
}

test "Copy in leaves the solution alone in an older tab that has those rows already" {
  set_time_limit(120s)
  (first, second) = (open_long_draft(), open_long_draft())
  teach_draft(second, way_in_eleven)
  copy_in(first)
  second.reload()
  expect is_done_in_eleven(second) and is_done_in_eleven(first)
}

test "the later match is the solution in every tab, once that tab has left its own match" {
  set_time_limit(120s)
  (first, second) = (open_long_draft(), open_long_draft())
  first.click("Teach it myself")
  teach_all(first, way_in_ten)
  expect commentary(second) == "It can be done in 10."
  teach_draft(second, way_in_eleven)
  expect first.is_visible("Those lessons are now your draft's solution, so it can be done in 10.")
  first.click("Back to the draft")
  expect is_done_in_eleven(first)
}

// A plain model's rows, which are a Bow or nothing, over some Moos. A Bow and N Moos take N + 1
// lessons, so from eight Moos on they have to be taught. The search is quick to give up on them.
data Sketch { has_bow: Bool = false, moos: Int = 0 }

const copied = Sketch { has_bow: true, moos: 8 }

fn Sketch.text(self) -> Text {
  "{if @has_bow { "Bow" } else { "" }} / {List.filled(@moos, "Moo").join(" ")}"
}

fn Sketch.code(self) -> Text {
  "1-{"5".repeat(@moos)}-{"1".repeat(@moos + 1)}-{"5".repeat(@moos)}1"
}

fn Sketch.needs_teaching(self) -> Bool { @has_bow and @moos >= 8 }

fn Sketch.has_link(self, taught: [Sketch]) -> Bool {
  @has_bow and @moos > 0 and (not @needs_teaching() or taught.has(self))
}

fn open_copied() -> BrowserTab {
  tab = open_tab("/?draft={copied.code()}")
  tab.set_frame_rate(1)
  tab
}

fn teach(tab: BrowserTab, rows: Sketch) {
  tab.click("Teach it myself")
  tab.press("b")
  for _ in 0..rows.moos { tab.press("shift+m") }
  tab.press("shift+d")
  tab.click("Back to the draft")
}

test "a solution that the browser can't keep outlasts a slip, and is kept once there's room" {
  tab = open_copied()
  copy_in(tab)
  wait(1s)
  tab.set_storage_full(true)
  teach(tab, copied)
  tab.click("Clear")
  copy_in(tab)
  expect shown_code(tab) == copied.code() and tab.is_visible(warning)

  tab.set_storage_full(false)
  tab.click("Clear")
  expect not tab.is_visible(warning)
  tab.reload()
  copy_in(tab)
  expect shown_code(tab) == copied.code()
}

test "Back leaves a game that's being taught, unless the draft has changed since" {
  left = open_copied()
  copy_in(left)
  wait(1s)
  left.click("Teach it myself")
  for key in ["b", "shift+m"] { left.press(key) }
  show_from_cache(left)
  expect playing.log(left) == ["Add Moo before every Bow"]
  open_copied().click("Clear")
  show_from_cache(left)
  expect draft_rows(left) == " / " and left.is_visible("Clear")
}

test "a draft that couldn't be kept gives way to one that has been kept since" {
  left = open_copied()
  left.set_storage_full(true)
  left.press("s")
  show_from_cache(left)
  expect draft_rows(left) == "Sway / " and left.is_visible(warning)

  is_in_maker = each(true, false)
  if not is_in_maker { playing.go_by_map(left, "Kai & Nalu") }
  left.set_storage_full(false)
  copy_in(open_copied())
  show_from_cache(left)
  if not is_in_maker { left.back() }
  expect draft_rows(left) == copied.text() and not left.is_visible(warning)
}

test "the warning goes once another tab has kept a draft, even one with the same rows" {
  (left, other) = (open_copied(), open_copied())
  left.set_storage_full(true)
  left.press("s")
  expect left.is_visible(warning)
  left.set_storage_full(false)
  is_in_cache = each(false, true)
  if is_in_cache {
    text = `{"upper":["sway"],"lower":[],"lessons":[]}`
    left.store(:unsent, "albatross-duet.draft", text, is_heard: false)
    show_from_cache(left)
  } else {
    other.press("s")
  }

  expect draft_rows(left) == "Sway / " and not left.is_visible(warning)
}

test "a solution that's damaged, or is for other rows, isn't offered" {
  tab = open_copied()
  damaged = each("squawk", "1-55555555-1-1", Sketch { ..copied, moos: 9 }.code())
  tab.store(:unsent, "albatross-duet.draft.1-55555555", damaged)
  copy_in(tab)
  wait(1s)
  expect commentary(tab) == not_found and shown_code(tab) is none
}

type Step = more | fewer | clear | copy_in | teach | reload | crash | switch_tabs | go_back
type Steps = List<Step> where it.size <= 8

// A crash empties `:local`, as if nothing had reached the disk. It spares `:unsent`, as
// test/crash.mjs shows in a real browser.
test "whatever happens, the draft and its solution are what a plain model says" (steps: Steps) {
  set_time_limit(120s)
  var tab = open_copied(), rows = Sketch {}, other = (open_copied(), Sketch {})
  var kept = Sketch {}, taught = List<Sketch>()
  for step in [Step.copy_in] + steps + [Step.reload] {
    before = copy rows
    match step {
      :more | :fewer => {
        tab.click(css(".places-lower li:last-child button"))
        tab.press(if step == :more { "m" } else { "backspace" })
        rows.moos = (rows.moos + if step == :more { 1 } else { -1 }).clamp(0, 12)
      }
      :clear => if rows != (Sketch {}) {
        tab.click("Clear")
        rows = Sketch {}
      }
      :copy_in => {
        copy_in(tab)
        rows = copied
      }
      :teach => if rows.needs_teaching() {
        teach(tab, rows)
        taught.push(rows)
        kept = rows
      }
      :reload | :crash => {
        if step == :crash {
          for key in tab.stored_keys(:local) { tab.store(:local, key, none, is_heard: false) }
        }

        tab.reload()
        rows = kept
      }
      :switch_tabs | :go_back => {
        tab.hide()
        (tab, rows) = replace(edit other, (tab, rows))
        if step == :go_back {
          show_from_cache(tab)
          rows = kept
        } else {
          tab.show()
        }
      }
    }

    if step != :switch_tabs and rows != before { kept = rows }
    wait(50ms)
    expect draft_rows(tab) == rows.text()
    expect shown_code(tab) == if rows.has_link(taught) { rows.code() } else { none }
    expect (commentary(tab) == "It can be done in {rows.moos + 1}.") == rows.has_link(taught)
  }
}
