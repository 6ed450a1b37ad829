import test_tabs { BrowserTab, css, open_blank_tab, open_tab, wait }
import ./playing { Ear, commentary, draft_rows, shown_code }
import ./speaker { Speaker }

with test_tabs, Speaker = Ear {}

// A plain model's rows, which are a Bow or nothing, over some Moos. A Bow and N Moos take N + 1
// lessons, so from eight Moos on they have to be taught. The search is quick to give up on them.
data Sketch { has_bow: Bool = false, moos: Int = 0 }

const copied = Sketch { has_bow: true, moos: 8 }

fn Sketch.text(self) -> Text {
  "{if @has_bow { "Bow" } else { "" }} / {List.filled(@moos, "Moo").join(" ")}"
}

fn Sketch.code(self) -> Text {
  "1-{"5".repeat(@moos)}-{"1".repeat(@moos + 1)}-{"5".repeat(@moos)}1"
}

fn Sketch.needs_teaching(self) -> Bool { @has_bow and @moos >= 8 }

fn Sketch.has_link(self, taught: [Sketch]) -> Bool {
  @has_bow and @moos > 0 and (not @needs_teaching() or taught.has(self))
}

fn open_copied() -> BrowserTab {
  tab = open_tab("/?draft={copied.code()}")
  tab.set_frame_rate(1)
  tab
}

fn copy_in(tab: BrowserTab) { tab.click(css("button", showing: "Copy in")) }

fn teach(tab: BrowserTab, rows: Sketch) {
  tab.click("Teach it myself")
  tab.press("b")
  for _ in 0..rows.moos { tab.press("shift+m") }
  tab.press("shift+d")
  tab.click("Back to the draft")
}

// The `copied` rows and their solution, as an earlier release saved them.
fn open_earlier_draft() -> BrowserTab {
  moos = List.filled(8, `"moo"`).join(",")
  lessons =
    `{"target":"bow","change":{"add":"moo"}},`.repeat(8) + `{"target":"bow","change":"drop"}`
  tab = open_blank_tab()
  text = `{"upper":["bow"],"lower":[` + moos + `],"lessons":[` + lessons + "]}"
  tab.store(:local, "albatross-duet.draft", text)
  tab.visit("/?draft=1")
  tab
}

test "an earlier release's draft opens with its solution, until it's changed" {
  tab = open_earlier_draft()
  expect draft_rows(tab) == copied.text() and shown_code(tab) == copied.code()
  expect tab.stored_keys(:unsent).is_empty()
  tab.click("Clear")
  tab.reload()
  expect draft_rows(tab) == " / "
}

type Step = more | fewer | clear | copy_in | teach | reload | crash
type Steps = List<Step> where it.size <= 10

// A crash empties `:local`, as if nothing had reached the disk. It spares `:unsent`, as
// test/crash.mjs shows in a real browser.
test "whatever happens, the draft and its solution are what a plain model says" (steps: Steps) {
  set_time_limit(120s)
  tab = open_copied()
  var rows = Sketch {}, taught = List<Sketch>()
  for step in [Step.copy_in] + steps {
    before = copy rows
    match step {
      :more | :fewer => {
        tab.click(css(".places-lower li:last-child button"))
        tab.press(if step == :more { "m" } else { "backspace" })
        rows.moos = (rows.moos + if step == :more { 1 } else { -1 }).clamp(0, 12)
      }
      :clear => if rows != (Sketch {}) {
        tab.click("Clear")
        rows = Sketch {}
      }
      :copy_in => {
        copy_in(tab)
        rows = copied
      }
      :teach => if rows.needs_teaching() {
        teach(tab, rows)
        taught.push(rows)
      }
      :reload => tab.reload()
      :crash => {
        for key in tab.stored_keys(:local) { tab.store(:local, key, none, is_heard: false) }
        tab.reload()
      }
    }

    if rows != before { taught.clear() }
    wait(50ms)
    expect draft_rows(tab) == rows.text()
    expect shown_code(tab) == if rows.has_link(taught) { rows.code() } else { none }
    expect (commentary(tab) == "It can be done in {rows.moos + 1}.") == rows.has_link(taught)
  }
}
