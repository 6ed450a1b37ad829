// These need a real browser's layout.
import test_tabs { BrowserTab, css, open_tab, wait }
import ./colony
import ./playing { Ear, drop, teach_all }
import ./speaker { Speaker }

with test_tabs, Speaker = Ear {}

fn is_in_view(tab: BrowserTab, target: Str, width: F64) -> Bool {
  box = tab.bounding_box(css(target))
  0.0 <= box.x and box.x + box.width <= width
}

test "the pair with the most gestures fits a phone, and a laptop without scrolling" {
  set_time_limit(120s)
  tab = open_tab("/?pair=16")
  tab.resize(360, 740)
  expect not tab.overflows_horizontally(css("html"))
  tab.resize(1366, 680)
  toolbar = tab.bounding_box(css(".toolbar"))
  expect toolbar.y + toolbar.height <= 680.0
}

test "on a phone, a long dance scrolls to the beat that's being danced" {
  set_time_limit(120s)
  tab = open_tab("/")
  tab.set_reduced_motion(true)
  tab.set_frame_rate(10)
  tab.resize(360, 740)
  tab.press("c")
  for _ in 0..10 { tab.press("shift+m") }
  drop(tab, "Sway")
  wait(12s)
  expect tab.count(css(".whole")) == 0 and is_in_view(tab, ".lane-upper .sounding", 360.0)
  wait(2s)
  tab.click("Listen")
  wait(12s)
  expect tab.count(css(".whole")) == 1 and is_in_view(tab, ".lane-upper .sounding", 360.0)
}

test "the help's examples fit a narrow phone" {
  set_time_limit(120s)
  tab = open_tab("/")
  tab.resize(320, 568)
  tab.click("How to play")
  expect not tab.overflows_horizontally(css(".examples"))
}

// Only the rows are meant to scroll.
test "nothing else spills sideways on any screen, however narrow the window" {
  set_time_limit(120s)
  tab = open_tab("/?pair=16")
  tab.set_reduced_motion(true)
  tab.set_frame_rate(10)
  teach_all(tab, colony.numbered(16).pair.solution)
  for button in ["Undo", "How to play", "Keys", "Close", "All pairs", "Close", "Redo"] {
    tab.click(button)
    for width in [320, 360, 640, 900] {
      tab.resize(width, 600)
      expect not tab.overflows_horizontally(
        css("html, dialog, .examples, .stops, .picker, .ovation")
      )
    }
  }
}
