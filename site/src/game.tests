// Plays the page beside a plain model of the rules, which shares no code with it.
import test_tabs { BrowserTab, css, open_tab }
import ./playing { Ear, letter, row, tally }
import ./speaker { Speaker }

with test_tabs, Speaker = Ear {}

data Position { upper: List<Text>, lower: List<Text>, lessons: Int = 0 }

// `positions` are those that Undo and Redo move through, and `at` is the one on screen.
data Model { positions: List<Position>, at: Int = 0, chosen: Text? = none }

fn Model.of(tab: BrowserTab) -> Model {
  upper = tab.texts(css(".lane-upper .beat > button"))
  lower = tab.texts(css(".lane-lower .beat > button"))
  Model { positions: [Position { upper, lower }] }
}

fn Model.now(self) -> Position { @positions[@at] }

fn Model.is_matched(self) -> Bool { @now().upper == @now().lower }

fn Model.can_use(self, name: Text) -> Bool {
  not @is_matched() and (@now().upper + @now().lower).has(name)
}

fn Model.choose(edit self, name: Text) {
  if @can_use(name) and name is "Bow" | "Clack" | "Sway" | "Flap" { @chosen = name }
}

// Puts `phrase` in the place of every `chosen`.
fn Model.teach(edit self, chosen: Text, phrase: List<Text>) {
  upper = @now().upper.flat_map(it => if it == chosen { copy phrase } else { [it] })
  lower = @now().lower.flat_map(it => if it == chosen { copy phrase } else { [it] })
  if upper.size > 40 or lower.size > 40 { return }
  @advance(Position { upper, lower, lessons: @now().lessons + 1 })
}

fn Model.advance(edit self, take next: Position) {
  @positions.truncate(@at + 1)
  @positions.push(next)
  @go_to(@at + 1)
}

fn Model.go_to(edit self, at: Int) {
  if 0 <= at < @positions.size { @at = at }
  if @chosen is some(name) and not @can_use(name) { @chosen = none }
}

type Step =
  | choose(Gesture)
  | add(Gesture)
  | drop
  | undo
  | redo
  | start_over
  | visit_other
  // Random lessons seldom match the birds, so this one teaches the pair's solution.
  | solve

fn play(tab: BrowserTab, edit model: Model, step: Step) {
  match step {
    :choose(gesture) => {
      tab.press(letter(gesture))
      model.choose(gesture.label)
    }
    :add(gesture) => {
      tab.press("shift+{letter(gesture)}")
      chosen = copy model.chosen else return
      added: Text = gesture.label
      if added != chosen and model.can_use(added) { model.teach(chosen, [added, chosen]) }
    }
    :drop => {
      tab.press("shift+d")
      model.teach(copy model.chosen else return, [])
    }
    :undo => {
      tab.press("ctrl+z")
      model.go_to(model.at - 1)
    }
    :redo => {
      tab.press("ctrl+shift+z")
      model.go_to(model.at + 1)
    }
    :start_over => if model.now().lessons > 0 {
      tab.click("Start over")
      model.advance(model.positions[0])
      model.chosen = none
    }
    :visit_other => {
      other = if is_at_first(tab) { "Lani & Koa" } else { "Kai & Nalu" }
      tab.click("All pairs")
      tab.click(css(".stop", showing: other))
      model = Model.of(tab)
    }
    :solve => {
      parts: List<Step> = if is_at_first(tab) {
        [:choose(:sway), :drop]
      } else {
        [:choose(:bow), :add(:moo), :drop]
      }

      for part in parts { play(tab, edit model, part) }
    }
  }
}

fn is_at_first(tab: BrowserTab) -> Bool { tab.address() == "/?pair=1" }

type Steps = List<Step> where it.size <= 20

test "whatever is pressed, the page shows and keeps what the rules say" (steps: Steps) {
  set_time_limit(120s)
  tab = open_tab("/?pair=1")
  var model = Model.of(tab), feathers = [0, 0]
  for step in steps {
    play(tab, edit model, step)
    now = model.now()
    expect row(tab, "upper") == now.upper.join(" ") and row(tab, "lower") == now.lower.join(" ")
    expect tally(tab).starts_with("{now.lessons} lesson")
    expect tab.texts(css("li.chosen")) == (now.upper + now.lower).filter(it => model.chosen == it)
    expect tab.is_enabled("Undo") == (model.at > 0)
    expect tab.is_enabled("Redo") == (model.at + 1 < model.positions.size)
    expect tab.is_visible(css(".ovation")) == model.is_matched()

    // The first pair's par is one, and the second's is two.
    if model.is_matched() {
      par = if is_at_first(tab) { 1 } else { 2 }
      earned = if now.lessons == par { 3 } else if now.lessons <= par + 2 { 2 } else { 1 }
      expect tab.count(css(".ovation .earned")) == earned
      feathers[par - 1] = max(feathers[par - 1], earned)
    }
  }

  tab.reload()
  tab.click("All pairs")
  expect tab.count(css(".midway .stop:nth-child(1) .earned")) == feathers[0]
  expect tab.count(css(".midway .stop:nth-child(2) .earned")) == feathers[1]
  expect tab.count(css(".stop .earned")) == feathers.sum()
}
