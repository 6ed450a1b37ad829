// Plays the page beside a plain model of the rules, which shares no code with it, and then asks it
// for hints.
import test_tabs { BrowserTab, css, open_tab, wait }
import ./playing { Ear, add, commentary, drop, go_by_map, letter, log, row, tally }
import ./speaker { Speaker }

with test_tabs, Speaker = Ear {}

// A lesson puts `phrase` in the place of every `chosen`. It has the rows from before it too.
data Taught { chosen: Text, phrase: List<Text>, upper: List<Text>, lower: List<Text> }

// `earlier` has the lessons that led here.
data Position { upper: List<Text>, lower: List<Text>, earlier: List<Taught> = [] }

fn Position.lessons(self) -> Int { @earlier.size }

fn Position.log(self) -> List<Text> {
  @earlier.map(it => {
    if it.phrase.first() is some(added) {
      "Add {added} before every {it.chosen}"
    } else {
      "Drop every {it.chosen}"
    }
  })
}

// There's none if the birds already match, or a dance would be too long.
fn Position.after(self, chosen: Text, phrase: List<Text>) -> Position? {
  upper = @upper.flat_map(it => if it == chosen { copy phrase } else { [it] })
  lower = @lower.flat_map(it => if it == chosen { copy phrase } else { [it] })
  if @upper == @lower or upper.size > 40 or lower.size > 40 { return none }
  taught = Taught { chosen, phrase, upper: @upper, lower: @lower }
  Position { upper, lower, earlier: @earlier + [taught] }
}

// `positions` are those that Undo and Redo move through, and `at` is the one on screen.
data Model { positions: List<Position>, at: Int = 0, chosen: Text? = none }

fn names_in(dance: Str) -> List<Text> { dance.words().list().map(name => copy name) }

fn Model.of(upper: Str, lower: Str) -> Model {
  Model { positions: [Position { upper: names_in(upper), lower: names_in(lower) }] }
}

// The game as it is when its pair is next opened.
fn Model.reopened(self) -> Model {
  if @is_matched() { return Model { positions: [@positions[0]] } }
  var positions = List<Position>()
  for count, it in @now().earlier {
    positions.push(Position { upper: it.upper, lower: it.lower, earlier: @now().earlier[..count] })
  }

  Model { positions: positions + [@now()], at: positions.size }
}

fn Model.now(self) -> Position { @positions[@at] }

fn Model.is_matched(self) -> Bool { @now().upper == @now().lower }

fn Model.can_use(self, name: Text) -> Bool {
  not @is_matched() and (@now().upper + @now().lower).has(name)
}

fn Model.choose(edit self, name: Text) {
  if @can_use(name) and name is "Bow" | "Clack" | "Sway" | "Flap" { @chosen = name }
}

fn Model.teach(edit self, chosen: Text, phrase: List<Text>) {
  @advance(@now().after(chosen, phrase) else return)
}

// The rows become what they'd be if lesson `number` had never been taught.
fn Model.strike(edit self, number: Int) {
  var next = copy @positions[0]
  for index, it in @now().earlier {
    if index + 1 != number { next = next.after(it.chosen, it.phrase) else return }
  }

  @advance(next)
}

fn Model.advance(edit self, take next: Position) {
  @positions.truncate(@at + 1)
  @positions.push(next)
  @go_to(@at + 1)
}

fn Model.go_to(edit self, at: Int) {
  if 0 <= at < @positions.size { @at = at }
  if @chosen is some(name) and not @can_use(name) { @chosen = none }
}

type Step =
  | choose(Gesture)
  | add(Gesture)
  | drop
  | strike(which: u8)
  | undo
  | redo
  | start_over
  | visit_other
  | reload
  // Random lessons seldom match the birds, so this one teaches the pair's solution.
  | solve

// `other` is the game of the pair that isn't on screen.
fn play(tab: BrowserTab, edit model: Model, edit other: Model, step: Step) {
  match step {
    :choose(gesture) => {
      tab.press(letter(gesture))
      model.choose(gesture.label)
    }
    :add(gesture) => {
      tab.press("shift+{letter(gesture)}")
      chosen = copy model.chosen else return
      added: Text = gesture.label
      if added != chosen and model.can_use(added) { model.teach(chosen, [added, chosen]) }
    }
    :drop => {
      tab.press("shift+d")
      model.teach(copy model.chosen else return, [])
    }
    :strike(which) => if model.now().lessons() > 0 {
      number = Int(which) % model.now().lessons() + 1
      playing.strike(tab, number)
      model.strike(number)
    }
    :undo => {
      tab.press("ctrl+z")
      model.go_to(model.at - 1)
    }
    :redo => {
      tab.press("ctrl+shift+z")
      model.go_to(model.at + 1)
    }
    :start_over => if model.now().lessons() > 0 {
      tab.click("Start over")
      model.advance(model.positions[0])
      model.chosen = none
    }
    :visit_other => {
      go_by_map(tab, if is_at_first(tab) { "Lani & Koa" } else { "Kai & Nalu" })
      other = replace(edit model, other.reopened())
    }
    :reload => {
      tab.reload()
      model = model.reopened()
    }
    :solve => {
      parts: List<Step> = if is_at_first(tab) {
        [:choose(:sway), :drop]
      } else {
        [:choose(:bow), :add(:moo), :drop]
      }

      for part in parts { play(tab, edit model, edit other, part) }
    }
  }
}

fn is_at_first(tab: BrowserTab) -> Bool { tab.address() == "/?pair=1" }

type Steps = List<Step> where it.size <= 20

test "whatever is pressed, the page shows and keeps what the rules say" (steps: Steps) {
  set_time_limit(120s)
  tab = open_tab("/?pair=1")
  var model =
    Model.of("Bow Sway Clack Clack Moo Sway Flap Moo", "Bow Clack Sway Clack Moo Flap Moo")
  var other = Model.of("Bow Clack Bow Sway Moo", "Moo Clack Moo Sway Bow")
  var feathers = [0, 0]
  for step in steps {
    play(tab, edit model, edit other, step)
    now = model.now()
    expect row(tab, "upper") == now.upper.join(" ") and row(tab, "lower") == now.lower.join(" ")
    expect tally(tab).starts_with("{now.lessons()} lesson") and log(tab) == now.log()
    expect tab.texts(css("li.chosen")) == (now.upper + now.lower).filter(it => model.chosen == it)
    expect tab.is_enabled("Undo") == (model.at > 0)
    expect tab.is_enabled("Redo") == (model.at + 1 < model.positions.size)
    expect tab.is_visible(css(".ovation")) == model.is_matched()

    // The first pair's par is one, and the second's is two.
    if model.is_matched() {
      par = if is_at_first(tab) { 1 } else { 2 }
      earned = if now.lessons() == par { 3 } else if now.lessons() <= par + 2 { 2 } else { 1 }
      expect tab.count(css(".ovation .earned")) == earned
      feathers[par - 1] = max(feathers[par - 1], earned)
    }
  }

  tab.reload()
  tab.click("All pairs")
  expect tab.count(css(".midway .stop:nth-child(1) .earned")) == feathers[0]
  expect tab.count(css(".midway .stop:nth-child(2) .earned")) == feathers[1]
  expect tab.count(css(".stop .earned")) == feathers.sum()
  games = if is_at_first(tab) { [model, other] } else { [other, model] }
  expect tab.texts(css(".stop:has(.unfinished) b"))
    == [1, 2].filter(it => games[it - 1].reopened().at > 0).map(it => "{it}")
}

type Lessons = List<(Gesture, Gesture)> where it.size <= 6

// The steps above seldom make a long log. Here, a gesture that's added before itself is a drop.
test "any lesson of any log is struck as the model says, and Undo brings it back" (
  lessons: Lessons,
) {
  set_time_limit(120s)
  tab = open_tab("/?pair=2")
  var model = Model.of("Bow Clack Bow Sway Moo", "Moo Clack Moo Sway Bow"), other = copy model
  for (target, added) in lessons {
    play(tab, edit model, edit other, :choose(target))
    play(tab, edit model, edit other, if added == target { :drop } else { :add(added) })
  }

  play(tab, edit model, edit other, :solve)
  before = (row(tab, "upper"), row(tab, "lower"), log(tab))
  for number in 1..=model.now().lessons() {
    var struck = copy model
    struck.strike(number)
    playing.strike(tab, number)
    now = struck.now()
    expect row(tab, "upper") == now.upper.join(" ") and row(tab, "lower") == now.lower.join(" ")
    expect log(tab) == now.log() and tab.is_visible(css(".log p")) == (struck == model)
    if struck != model { tab.press("ctrl+z") }
    expect (row(tab, "upper"), row(tab, "lower"), log(tab)) == before
  }
}

test "a hint names a lesson and lights its button, but leaves the teaching to the player" {
  tab = open_tab("/?pair=2")
  tab.click("Hint")
  wait(1s)
  expect commentary(tab) == "Hint: Add Moo before every Bow. That leaves 1 more."
  expect tally(tab) == "0 lessons · can be done in 2"
  tab.click(css(".suggested"))
  expect tab.count(css(".suggested")) == 0
  tab.click("Hint")
  wait(1s)
  expect commentary(tab) == "Hint: Drop every Bow. That will do it."
  tab.click(css(".suggested"))
  expect tab.is_visible("Perfect unison") and tab.is_disabled("Hint")
}

test "a hint counts all the lessons that are left" {
  tab = open_tab("/?pair=20")
  tab.click("Hint")
  wait(1s)
  expect commentary(tab) == "Hint: Add Moo before every Clack. That leaves 7 more."
}

test "at a dead end, a hint says how far to go back" {
  tab = open_tab("/?pair=2")
  for gesture in ["Clack", "Bow", "Sway"] { drop(tab, gesture) }
  tab.click("Hint")
  wait(1s)
  expect commentary(tab) == "Hint: no way on turned up from here. Undo 2 lessons."
}

test "a hint that's overtaken by a lesson never shows" {
  tab = open_tab("/?pair=2")
  tab.click("Hint")
  drop(tab, "Clack")
  wait(1s)
  expect commentary(tab) == "From the start, Lani bows while Koa moos."
}

test "a hint that comes late doesn't change the gesture that has been chosen since" {
  tab = open_tab("/?pair=2")
  tab.press("h")
  tab.press("c")
  wait(1s)
  tab.press("shift+d")
  expect tab.texts(css(".log li")) == ["Drop every Clack"]
}

test "a hint that any move overtakes leaves the page as if it had never been asked for" {
  move = each("b", "c", "s", "shift+m", "shift+d", "ctrl+z", "ctrl+shift+z")
  var screens = List<Text>()
  for asks in [false, true] {
    tab = open_tab("/?pair=2", browser: if asks { "asker" } else { "other" })
    for key in ["s", "shift+m", "shift+m", "ctrl+z"] { tab.press(key) }
    if asks { tab.press("h") }
    tab.press(move)
    wait(10s)
    screens.push(tab.screen())
    tab.close()
  }

  expect screens[1] == screens[0]
}

fn hint_text(tab: BrowserTab) -> Text {
  tab.click("Hint")
  wait(1s)
  commentary(tab)
}

test "a hint to go back doesn't say to undo where that would bring a struck lesson back" {
  tab = open_tab("/?pair=2")
  for gesture in ["Clack", "Bow", "Sway"] { drop(tab, gesture) }
  playing.strike(tab, 3)
  expect hint_text(tab) == "Hint: no way on turned up from here. Strike out the last lesson."
  drop(tab, "Sway")
  expect hint_text(tab) == "Hint: no way on turned up from here. Strike out the last 2 lessons."
  playing.strike(tab, 3)
  playing.strike(tab, 2)
  expect hint_text(tab) == "Hint: Add Moo before every Bow. That leaves 1 more."
}

test "a hint still says to undo the lessons since a strike, or those of a game that has come back" {
  tab = open_tab("/?pair=2")
  drop(tab, "Clack")
  drop(tab, "Sway")
  playing.strike(tab, 2)
  drop(tab, "Bow")
  expect hint_text(tab) == "Hint: no way on turned up from here. Undo 1 lesson."
  playing.strike(tab, 1)
  tab.reload()
  expect hint_text(tab) == "Hint: no way on turned up from here. Undo 1 lesson."
  tab.click("Undo")
  expect hint_text(tab) == "Hint: Add Moo before every Bow. That leaves 1 more."
}
