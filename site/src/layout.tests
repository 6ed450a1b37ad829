// These need a real browser's layout.
import test_tabs { BrowserTab, BoundingBox, css, open_blank_tab, open_tab, wait }
import ./colony
import ./duet { Duet }
import ./gesture { Gesture }
import ./playing { Ear, add, drop, put_in, strike_button, tally, teach_all }
import ./samples
import ./speaker { Speaker }

with test_tabs, Speaker = Ear {}

fn is_in_view(tab: BrowserTab, target: Str, width: F64) -> Bool {
  box = tab.bounding_box(css(target))
  0.0 <= box.x and box.x + box.width <= width
}

test "the pair with the most gestures fits a phone, and a laptop without scrolling" {
  set_time_limit(120s)
  tab = open_tab("/?pair=16")
  tab.resize(360, 740)
  expect not tab.overflows_horizontally(css("html"))
  tab.resize(1366, 680)
  toolbar = tab.bounding_box(css(".toolbar"))
  expect toolbar.y + toolbar.height <= 680.0
}

test "on a phone, the beat that's being danced is in view, however long the dance" {
  set_time_limit(120s)
  tab = open_tab("/")
  tab.set_reduced_motion(true)
  tab.set_frame_rate(10)
  tab.resize(360, 740)
  tab.press("c")
  for _ in 0..10 { tab.press("shift+m") }
  drop(tab, "Sway")
  wait(12s)
  expect tab.count(css(".whole")) == 0 and is_in_view(tab, ".lane-upper .sounding", 360.0)
  wait(2s)
  tab.click("Listen")
  wait(12s)
  expect tab.count(css(".whole")) == 1 and is_in_view(tab, ".lane-upper .sounding", 360.0)
}

fn expect_whole_rows(tab: BrowserTab, width: Int, sizes: (Int, Int)) {
  expect not tab.overflows_horizontally(css("html, .frame"))
  upper = tab.bounding_boxes(css(".lane-upper .beat:not(.together) > button"))
  lower = tab.bounding_boxes(css(".lane-lower .beat:not(.together) > button"))
  aside = tab.count(css(".lane-upper .together"))
  expect (aside + upper.size, aside + lower.size) == sizes
  expect_lined_up(upper, lower, width)
}

// Every gesture is in the window and clear of the others, at the size that it had while the rows
// scrolled or more, and each beat's lower gesture is straight under its upper one.
fn expect_lined_up(upper: [BoundingBox], lower: [BoundingBox], width: Int) {
  boxes = upper + lower
  for box in boxes {
    expect box.x >= 0.0 and box.x + box.width <= F64(width) and box.width >= 33.4
    expect boxes.count(other => other.overlaps(box)) == 1
  }

  for beat in 0..min(upper.size, lower.size) {
    expect (lower[beat].x - upper[beat].x).abs() < 0.5
    expect 0.0 < lower[beat].y - upper[beat].y <= 76.5
  }
}

fn open_still(address: Str) -> BrowserTab {
  tab = open_tab(address)
  tab.set_reduced_motion(true)
  tab.set_frame_rate(10)
  tab
}

test "on a phone, Tove's last Whinny can be seen two lessons into the last pair" {
  set_time_limit(120s)
  tab = open_still("/?pair=20")
  add(tab, "Moo", "Clack")
  add(tab, "Whistle", "Clack")
  wait(2s)
  for width in [320, 390] {
    tab.resize(width, 740)
    expect_whole_rows(tab, width, (11, 11))
  }
}

test "a dance of 40 is shown whole at any width, and a gesture on any line can be chosen" {
  set_time_limit(120s)
  tab = open_still("/?pair=1")
  tab.press("s")
  for _ in 0..16 { tab.press("shift+b") }
  wait(10s)
  for width in [1280, 640, 639, 390, 320] {
    tab.resize(width, 740)
    expect_whole_rows(tab, width, (40, 23))
  }

  tab.click(css(".lane-upper button", text: "Flap"))
  expect tab.texts(css("li.chosen")) == ["Flap", "Flap"]
}

test "a draft with two rows of 12 is shown whole, and it fits with its link and on the map" {
  set_time_limit(120s)
  tab = open_still("/?draft=1")
  tab.resize(320, 740)
  calls = List.filled(11, Gesture.moo)
  put_in(tab, Duet { upper: calls + [:bow], lower: [:bow] + calls })
  for width in [320, 390, 640, 1280] {
    tab.resize(width, 740)
    upper = tab.bounding_boxes(css(".places-upper .token"))
    lower = tab.bounding_boxes(css(".places-lower .token"))
    expect upper.size == 12 and lower.size == 12
    expect_lined_up(upper, lower, width)
    expect not tab.overflows_horizontally(css("html, .draft, .share, .address"))
  }

  tab.resize(320, 740)
  tab.click("Play it")
  tab.click("All pairs")
  expect tab.count(css(".small-row .token")) == 24
  expect not tab.overflows_horizontally(css("dialog, .stops, .small-row"))
}

test "the help's examples fit a narrow phone" {
  set_time_limit(120s)
  tab = open_tab("/")
  tab.resize(320, 568)
  tab.click("How to play")
  expect not tab.overflows_horizontally(css(".examples"))
}

test "nothing spills sideways on any screen, however narrow the window" {
  set_time_limit(120s)
  tab = open_tab("/?pair=16")
  tab.set_reduced_motion(true)
  tab.set_frame_rate(10)
  teach_all(tab, colony.numbered(16).pair.solution)
  for button in ["Undo", "How to play", "Keys", "Close", "All pairs", "Close", "Redo"] {
    tab.click(button)
    for width in [320, 360, 640, 900] {
      tab.resize(width, 600)
      expect not tab.overflows_horizontally(
        css("html, dialog, .examples, .stops, .picker, .ovation, .frame")
      )
    }
  }
}

fn open_phone(address: Str) -> BrowserTab {
  tab = open_blank_tab()
  tab.add_touch_screen()
  tab.set_reduced_motion(true)
  tab.set_frame_rate(10)
  tab.resize(320, 568)
  tab.visit(address)
  tab
}

test "a match can be bettered by touch on a narrow phone" {
  set_time_limit(120s)
  tab = open_phone("/?pair=2")
  for button in [
    "Choose Clack",
    "Drop every Clack",
    "Choose Bow",
    "Add Moo before every Bow",
    "Drop every Bow",
    "Strike out lesson 1, Drop every Clack",
  ] {
    tab.tap(button)
    wait(1s)
  }

  expect tab.count(css(".ovation .earned")) == 3
  tab.tap("Undo")
  expect tally(tab) == "3 lessons · can be done in 2 · your best is 2"
  tab.tap("Redo")
  expect tally(tab) == "2 lessons · can be done in 2 · your best is 2"
}

test "eleven lessons fit any width, each on one line with a button that a finger can hit" {
  set_time_limit(120s)
  tab = open_phone("/?draft=1")
  put_in(tab, samples.long_rows)
  tab.click("Teach it myself")
  teach_all(tab, samples.way_in_eleven)
  for width in [1280, 640, 390, 320] {
    tab.resize(width, 568)
    expect not tab.overflows_horizontally(css("html, .log, .log li"))
    buttons = tab.bounding_boxes(css(".log button"))
    expect buttons.size == 11 and tab.bounding_boxes(css(".log li")).all(it => it.height < 41.0)
    for box in buttons {
      expect box.x >= 0.0 and box.x + box.width <= F64(width) and min(box.width, box.height) >= 40.0
      expect buttons.count(other => other.overlaps(box)) == 1
    }
  }

  tab.tap(strike_button(11))
  expect tally(tab) == "10 lessons"
}
