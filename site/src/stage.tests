import test_tabs { BrowserTab, css, open_tab, wait }
import ./playing { Ear, add, drop }

with test_tabs, Speaker = Ear {}

// The gestures that one bird was last told to sound, which come from its own side.
fn heard_from(bird: Bird) -> List<Gesture> {
  notes = (Speaker.play.calls.last() else panic("nothing was played")).args.notes
  notes.filter_map(note => match note.voice {
    :bird(gesture) if (note.pan < 0.0) == (bird == :upper) => gesture
    else => none
  })
}

fn dancing(tab: BrowserTab) -> List<Text> { tab.texts(css(".caption")) }

test "the page is silent until it's asked, and then plays each bird's whole row" {
  tab = open_tab("/")
  wait(1s)
  expect Speaker.play.calls.is_empty()
  tab.click("Listen")
  expect heard_from(:upper) == [:bow, :sway, :clack, :clack, :moo, :sway, :flap, :moo]
  expect heard_from(:lower) == [:bow, :clack, :sway, :clack, :moo, :flap, :moo]
}

test "the birds and the rows keep time with the music" {
  tab = open_tab("/")
  tab.click("Listen")
  wait(800ms)
  expect dancing(tab) == ["Sway", "Clack"]
  expect tab.texts(css("li.sounding")) == ["Sway", "Clack"]
  wait(3s)
  expect dancing(tab) == ["Moo"]
  wait(500ms)
  expect dancing(tab).is_empty() and tab.is_visible("Listen")
}

test "Stop ends both the dance and its sound" {
  tab = open_tab("/")
  tab.click("Listen")
  wait(800ms)
  hushes = Speaker.hush.calls.size
  tab.click("Stop")
  expect Speaker.hush.calls.size == hushes + 1
  expect dancing(tab).is_empty() and tab.count(css("li.sounding")) == 0
}

test "what a lesson brings into unison is danced, and then set aside" {
  tab = open_tab("/")
  add(tab, "Clack", "Sway")
  expect heard_from(:upper) == [:clack, :sway] and heard_from(:lower) == [:clack, :clack]
  expect tab.texts(css(".lane-upper .together")) == ["Bow"]
  wait(700ms)
  expect dancing(tab) == ["Clack", "Clack"]
  wait(500ms)
  expect tab.texts(css(".lane-upper .together")) == ["Bow", "Clack"]
  expect tab.texts(css("li.clash")) == ["Sway", "Clack"]
}

test "a lesson in the middle of a performance takes over from it" {
  tab = open_tab("/")
  tab.click("Listen")
  wait(2s)
  drop(tab, "Sway")
  expect heard_from(:lower) == [:bow, :clack, :clack, :moo, :flap, :moo]
  wait(700ms)
  expect dancing(tab) == ["Bow", "Bow"]
  wait(3s)
  expect tab.count(css("li.together")) == 12 and tab.count(css(".dancer.close")) == 2
  expect tab.count(css(".flock")) == 1
}

test "with the sound off the birds still dance, and the choice is remembered" {
  tab = open_tab("/")
  tab.click("Sound")
  tab.reload()
  tab.click("Listen")
  wait(300ms)
  expect dancing(tab) == ["Bow", "Bow"] and Speaker.play.calls.is_empty()
  tab.click("Sound")
  tab.click("Choose Flap")
  expect heard_from(:upper) == [:flap]
}

test "the birds strike the pose of the gesture that they're dancing" {
  tab = open_tab("/")
  head = css(".dancer-lower .head")
  expect tab.attribute(head, "transform") == "translate(46 -164) rotate(10)"
  tab.click("Listen")
  wait(310ms)
  expect tab.attribute(head, "transform") == "translate(84 -98) rotate(48)"
}

test "a match ends with a chord, just after its last beat" {
  tab = open_tab("/")
  drop(tab, "Sway")
  notes = (Speaker.play.calls.last() else panic("nothing was played")).args.notes
  finale = notes.filter(note => note.at > 3.4)
  expect finale.size == 8 and finale.all(note => note.voice == :chime)
}

test "what was set aside stays there when a lesson lengthens it, and isn't danced again" {
  tab = open_tab("/")
  add(tab, "Moo", "Bow")
  expect tab.texts(css(".lane-upper .together")) == ["Moo", "Bow"]
  expect heard_from(:upper) == [:sway] and heard_from(:lower) == [:clack]
}

test "a bird whose row has ended stands still while the other dances on" {
  tab = open_tab("/")
  tab.click("Listen")
  wait(3810ms)
  expect tab.attribute(css(".dancer-upper .head"), "transform") == "translate(46 -186) rotate(-66)"
  expect tab.attribute(css(".dancer-lower .head"), "transform") == "translate(46 -164) rotate(10)"
}

test "a gesture that's chosen is sung in the pair's own key" {
  tab = open_tab("/?pair=3")
  tab.click("Choose Bow")
  chosen = (Speaker.play.calls.last() else panic("nothing was played")).args.notes
  expect chosen.map(note => note.pitch) == [4.0]
}

test "the Sound button shows whether the sound is on" {
  tab = open_tab("/")
  expect tab.attribute("Sound", "aria-pressed") == "true"
  tab.click("Sound")
  expect tab.attribute("Sound", "aria-pressed") == "false"
}

test "switching the sound on partway through a dance lets the rest be heard" {
  tab = open_tab("/")
  tab.click("Sound")
  tab.click("Listen")
  wait(2300ms)
  tab.click("Sound")
  expect heard_from(:upper) == [:moo, :sway, :flap, :moo]
  wait(800ms)
  expect dancing(tab) == ["Sway", "Flap"]
}

test "a hidden tab doesn't take up its dance when the sound is switched on in another" {
  tab = open_tab("/")
  tab.click("Sound")
  tab.click("Listen")
  tab.hide()
  wait(1m)
  tab.store(:local, "albatross-duet.sound", "true")
  expect tab.attribute("Sound", "aria-pressed") == "true" and Speaker.play.calls.is_empty()
}

test "switching the sound off in another tab quiets this one" {
  tab = open_tab("/")
  tab.click("Listen")
  hushes = Speaker.hush.calls.size
  tab.store(:local, "albatross-duet.sound", "false")
  expect tab.attribute("Sound", "aria-pressed") == "false"
  expect Speaker.hush.calls.size == hushes + 1
}

// Some notes have been played, and haven't been hushed since.
fn is_sounding() -> Bool {
  played = Speaker.play.calls.last() else return false
  Speaker.hush.calls.all(hush => hush.start_index < played.start_index)
}

type Move = listen | teach | switch_here | switch_elsewhere | pause
type Moves = List<Move> where it.size <= 10

test "a dance is heard exactly while the Sound button says so" (moves: Moves) {
  tab = open_tab("/")
  tab.set_frame_rate(10)
  tab.press("c")
  var is_on = true
  for move in moves {
    if move is :switch_here | :switch_elsewhere { is_on = not is_on }
    match move {
      :listen => tab.press("l")
      :teach => tab.press("shift+m")
      :switch_here => tab.click("Sound")
      :switch_elsewhere => tab.store(:local, "albatross-duet.sound", "{is_on}")
      :pause => wait(700ms)
    }

    expect tab.attribute("Sound", "aria-pressed") == "{is_on}"
    if tab.is_visible("Stop") or not is_on { expect is_sounding() == is_on }
  }
}
