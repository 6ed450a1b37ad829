import test_tabs { BrowserTab, css, open_tab, wait }
import ./duet { Duet }
import ./music { Voice }
import ./playing { Ear, commentary, draft_rows, drop, hold, make, open_maker, row, tally }
import ./speaker { Speaker }

with test_tabs, Speaker = Ear {}

fn voices_played() -> List<Voice> {
  Speaker.play.calls.flat_map(call => call.args.notes.map(note => note.voice))
}

test "a pair can be matched with the keyboard alone" {
  tab = open_tab("/?pair=2")
  for key in ["b", "shift+m", "shift+d"] { tab.press(key) }
  expect tab.is_visible("Perfect unison") and tab.is_focused(css(".ovation"))
  tab.press("ctrl+z")
  expect row(tab, "lower") == "Moo Clack Moo Sway Moo Bow"
  tab.press("ctrl+shift+z")
  expect row(tab, "lower") == "Moo Clack Moo Sway Moo"
}

test "keys that make no lesson do nothing" {
  tab = open_tab("/?pair=2")
  for key in ["shift+d", "f", "shift+d", "b", "shift+b", "shift+w"] { tab.press(key) }
  expect tally(tab) == "0 lessons · can be done in 2"
}

test "the keys are listed in the help, and do nothing while it's open" {
  tab = open_tab("/")
  tab.click("How to play")
  tab.click("Keys")
  expect tab.is_visible("Add Whinny") and tab.is_visible("Hear Whinny")
  for key in ["s", "shift+d", "escape"] { tab.press(key) }
  expect not tab.is_visible("Add Whinny") and tally(tab) == "0 lessons · can be done in 1"
}

test "each gesture has its own letter" {
  tab = open_tab("/?pair=16")
  for key in ["b", "shift+c", "c", "shift+s", "s", "shift+f", "f", "shift+b"] { tab.press(key) }
  for key in ["shift+m", "shift+n", "shift+w"] { tab.press(key) }
  expect tab.texts(css(".log li")) == [
    "Add Clack before every Bow",
    "Add Sway before every Clack",
    "Add Flap before every Sway",
    "Add Bow before every Flap",
    "Add Moo before every Flap",
    "Add Whinny before every Flap",
    "Add Whistle before every Flap",
  ]
}

test "L listens and stops, and H asks for a hint" {
  tab = open_tab("/")
  tab.press("l")
  expect tab.is_visible("Stop")
  tab.press("l")
  tab.press("h")
  wait(1s)
  expect tab.is_visible("Listen") and commentary(tab) == "Hint: Drop every Sway. That will do it."
}

test "a signature call can be heard by itself from the keyboard" {
  tab = open_tab("/")
  tab.press("m")
  expect voices_played() == [:bird(:moo)]
  expect commentary(tab)
    == "Moo is a signature call. It can be added, but never changed or dropped."
}

// The rows' buttons aren't tab stops. The sixteenth pair dances every gesture.
test "a gesture's letter does all that a click on it in a row does" {
  gesture = each(Gesture.all)
  by_mouse = open_tab("/?pair=16")
  beat = by_mouse.texts(css(".lane-lower .beat")).find(gesture.label) else panic("it's danced")
  by_mouse.click(css(".lane-lower .beat:nth-child({beat + 1}) > button"))
  by_keys = open_tab("/?pair=16")
  by_keys.press(playing.letter(gesture))
  expect voices_played() == [:bird(gesture), :bird(gesture)]
  expect by_keys.screen() == by_mouse.screen()
}

test "a key that's held teaches one lesson, and another once it's pressed again" {
  tab = open_tab("/?pair=2")
  tab.click("Choose Bow")
  hold(tab, "shift+m", 9)
  expect tally(tab) == "1 lesson · can be done in 2"
  expect row(tab, "upper") == "Moo Bow Clack Moo Bow Sway Moo"
  expect row(tab, "lower") == "Moo Clack Moo Sway Moo Bow"
  tab.press("shift+m")
  expect tally(tab) == "2 lessons · can be done in 2"
}

test "Enter that's held on a lesson's button teaches it once" {
  tab = open_tab("/?pair=2")
  tab.click("Choose Bow")
  tab.focus("Add Moo before every Bow")
  hold(tab, "enter", 9)
  expect tally(tab) == "1 lesson · can be done in 2"
}

// What's shown and heard after `steps`, in a game that has lessons both to undo and to redo.
fn outcome_of(browser: Str, steps: fn(BrowserTab)) -> (Text, List<Voice>) {
  tab = open_tab("/?pair=16", browser: browser)
  for key in ["b", "shift+c", "shift+s", "shift+f", "shift+m", "shift+n"] { tab.press(key) }
  for _ in 0..3 { tab.press("ctrl+z") }
  earlier = voices_played().size
  steps(tab)
  wait(200ms)
  (tab.screen(), voices_played()[earlier..])
}

test "any shortcut that's held does what one press does, but Undo and Redo repeat" {
  shortcut = each(all_commands())
  chord = shortcut.keys.replace("mod", "ctrl")
  repeats = each(1, 2)
  presses = if shortcut.label is "Undo" | "Redo" { 1 + repeats } else { 1 }
  held = outcome_of("held", tab => hold(tab, chord, repeats))
  expect held == outcome_of("pressed", tab => for _ in 0..presses { tab.press(chord) })
}

test "a draft can be made with the keyboard alone, and the focus follows the mark" {
  tab = open_tab("/?draft=1")
  for key in ["b", "m", "left", "left", "c", "down", "n", "b", "w", "backspace"] { tab.press(key) }
  expect draft_rows(tab) == "Clack Bow Moo / Whinny Bow"
  expect tab.is_focused("End of the lower row")
  for key in ["up", "delete", "down", "left", "left", "delete"] { tab.press(key) }
  wait(1s)
  expect draft_rows(tab) == "Clack Bow / Bow" and commentary(tab) == "It can be done in 1."
  expect tab.is_focused("Bow, beat 1 of the lower row")
}

test "a key that's held changes the draft once" {
  tab = make(Duet { upper: [], lower: [:moo, :moo, :moo] })
  hold(tab, "backspace", 3)
  hold(tab, "b", 3)
  expect draft_rows(tab) == " / Moo Moo Bow"
}

test "the game's keys do nothing to the pair that was left for the maker" {
  tab = open_tab("/?pair=2")
  drop(tab, "Clack")
  tab.press("b")
  kept = tab.stored(:local, "albatross-duet.game.2")
  open_maker(tab)
  for key in ["shift+m", "shift+d", "ctrl+z", "h"] { tab.press(key) }
  expect tab.stored_keys(:local).size == 1 and tab.stored(:local, "albatross-duet.game.2") == kept
  expect tab.stored_keys(:unsent).is_empty()
}
