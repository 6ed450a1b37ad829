// Plays the page beside a plain model of the rules, which shares no code with it. The examples that
// follow are of games that are kept.
import test_tabs { BrowserTab, css, open_tab, wait }
import ./playing {
  Ear, Kind, add, drop, go_by_map, letter, log, marked_on_map, on_map, row, saved_best,
  show_from_cache, solve, tally, unkept_move,
}
import ./speaker { Speaker }

with test_tabs, Speaker = Ear {}

// A lesson puts `phrase` in the place of every `chosen`. It has the rows from before it too.
data Taught { chosen: Text, phrase: List<Text>, upper: List<Text>, lower: List<Text> }

// `earlier` has the lessons that led here.
data Position { upper: List<Text>, lower: List<Text>, earlier: List<Taught> = [] }

fn Position.lessons(self) -> Int { @earlier.size }

fn Position.log(self) -> List<Text> {
  @earlier.map(it => {
    if it.phrase.first() is some(added) {
      "Add {added} before every {it.chosen}"
    } else {
      "Drop every {it.chosen}"
    }
  })
}

// There's none if the birds already match, or a dance would be too long.
fn Position.after(self, chosen: Text, phrase: List<Text>) -> Position? {
  upper = @upper.flat_map(it => if it == chosen { copy phrase } else { [it] })
  lower = @lower.flat_map(it => if it == chosen { copy phrase } else { [it] })
  if @upper == @lower or upper.size > 40 or lower.size > 40 { return none }
  taught = Taught { chosen, phrase, upper: @upper, lower: @lower }
  Position { upper, lower, earlier: @earlier + [taught] }
}

// `positions` are those that Undo and Redo move through, and `at` is the one on screen.
data Model { positions: List<Position>, at: Int = 0, chosen: Text? = none }

fn names_in(dance: Str) -> List<Text> { dance.words().list().map(name => copy name) }

fn Model.of(upper: Str, lower: Str) -> Model {
  Model { positions: [Position { upper: names_in(upper), lower: names_in(lower) }] }
}

// The game as it is when its pair is next opened.
fn Model.reopened(self) -> Model {
  if @is_matched() { return Model { positions: [@positions[0]] } }
  var positions = List<Position>()
  for count, it in @now().earlier {
    positions.push(Position { upper: it.upper, lower: it.lower, earlier: @now().earlier[..count] })
  }

  Model { positions: positions + [@now()], at: positions.size }
}

fn Model.now(self) -> Position { @positions[@at] }

fn Model.is_matched(self) -> Bool { @now().upper == @now().lower }

fn Model.can_use(self, name: Text) -> Bool {
  not @is_matched() and (@now().upper + @now().lower).has(name)
}

fn Model.choose(edit self, name: Text) {
  if @can_use(name) and name is "Bow" | "Clack" | "Sway" | "Flap" { @chosen = name }
}

fn Model.teach(edit self, chosen: Text, phrase: List<Text>) {
  @advance(@now().after(chosen, phrase) else return)
}

// The rows become what they'd be if lesson `number` had never been taught.
fn Model.strike(edit self, number: Int) {
  var next = copy @positions[0]
  for index, it in @now().earlier {
    if index + 1 != number { next = next.after(it.chosen, it.phrase) else return }
  }

  @advance(next)
}

fn Model.advance(edit self, take next: Position) {
  @positions.truncate(@at + 1)
  @positions.push(next)
  @go_to(@at + 1)
}

fn Model.go_to(edit self, at: Int) {
  if 0 <= at < @positions.size { @at = at }
  if @chosen is some(name) and not @can_use(name) { @chosen = none }
}

type Step =
  | choose(Gesture)
  | add(Gesture)
  | drop
  | strike(which: u8)
  | undo
  | redo
  | start_over
  | visit_other
  | reload
  // Random lessons seldom match the birds, so this one teaches the pair's solution.
  | solve

// `other` is the game of the pair that isn't on screen.
fn play(tab: BrowserTab, edit model: Model, edit other: Model, step: Step) {
  match step {
    :choose(gesture) => {
      tab.press(letter(gesture))
      model.choose(gesture.label)
    }
    :add(gesture) => {
      tab.press("shift+{letter(gesture)}")
      chosen = copy model.chosen else return
      added: Text = gesture.label
      if added != chosen and model.can_use(added) { model.teach(chosen, [added, chosen]) }
    }
    :drop => {
      tab.press("shift+d")
      model.teach(copy model.chosen else return, [])
    }
    :strike(which) => if model.now().lessons() > 0 {
      number = Int(which) % model.now().lessons() + 1
      playing.strike(tab, number)
      model.strike(number)
    }
    :undo => {
      tab.press("ctrl+z")
      model.go_to(model.at - 1)
    }
    :redo => {
      tab.press("ctrl+shift+z")
      model.go_to(model.at + 1)
    }
    :start_over => if model.now().lessons() > 0 {
      tab.click("Start over")
      model.advance(model.positions[0])
      model.chosen = none
    }
    :visit_other => {
      go_by_map(tab, if is_at_first(tab) { "Lani & Koa" } else { "Kai & Nalu" })
      other = replace(edit model, other.reopened())
    }
    :reload => {
      tab.reload()
      model = model.reopened()
    }
    :solve => {
      parts: List<Step> = if is_at_first(tab) {
        [:choose(:sway), :drop]
      } else {
        [:choose(:bow), :add(:moo), :drop]
      }

      for part in parts { play(tab, edit model, edit other, part) }
    }
  }
}

fn is_at_first(tab: BrowserTab) -> Bool { tab.address() == "/?pair=1" }

type Steps = List<Step> where it.size <= 20

test "whatever is pressed, the page shows and keeps what the rules say" (steps: Steps) {
  set_time_limit(120s)
  tab = open_tab("/?pair=1")
  var model =
    Model.of("Bow Sway Clack Clack Moo Sway Flap Moo", "Bow Clack Sway Clack Moo Flap Moo")
  var other = Model.of("Bow Clack Bow Sway Moo", "Moo Clack Moo Sway Bow")
  var feathers = [0, 0]
  for step in steps {
    play(tab, edit model, edit other, step)
    now = model.now()
    expect row(tab, "upper") == now.upper.join(" ") and row(tab, "lower") == now.lower.join(" ")
    expect tally(tab).starts_with("{now.lessons()} lesson") and log(tab) == now.log()
    expect tab.texts(css("li.chosen")) == (now.upper + now.lower).filter(it => model.chosen == it)
    expect tab.is_enabled("Undo") == (model.at > 0)
    expect tab.is_enabled("Redo") == (model.at + 1 < model.positions.size)
    expect tab.is_visible(css(".ovation")) == model.is_matched()

    // The first pair's par is one, and the second's is two.
    if model.is_matched() {
      par = if is_at_first(tab) { 1 } else { 2 }
      earned = if now.lessons() == par { 3 } else if now.lessons() <= par + 2 { 2 } else { 1 }
      expect tab.count(css(".ovation .earned")) == earned
      feathers[par - 1] = max(feathers[par - 1], earned)
    }
  }

  tab.reload()
  tab.click("All pairs")
  expect tab.count(css(".midway .stop:nth-child(1) .earned")) == feathers[0]
  expect tab.count(css(".midway .stop:nth-child(2) .earned")) == feathers[1]
  expect tab.count(css(".stop .earned")) == feathers.sum()
  games = if is_at_first(tab) { [model, other] } else { [other, model] }
  expect tab.texts(css(".stop:has(.unfinished) b"))
    == [1, 2].filter(it => games[it - 1].reopened().at > 0).map(it => "{it}")
}

type Lessons = List<(Gesture, Gesture)> where it.size <= 6

// The steps above seldom make a long log. Here, a gesture that's added before itself is a drop.
test "any lesson of any log is struck as the model says, and Undo brings it back" (
  lessons: Lessons,
) {
  set_time_limit(120s)
  tab = open_tab("/?pair=2")
  var model = Model.of("Bow Clack Bow Sway Moo", "Moo Clack Moo Sway Bow"), other = copy model
  for (target, added) in lessons {
    play(tab, edit model, edit other, :choose(target))
    play(tab, edit model, edit other, if added == target { :drop } else { :add(added) })
  }

  play(tab, edit model, edit other, :solve)
  before = (row(tab, "upper"), row(tab, "lower"), log(tab))
  for number in 1..=model.now().lessons() {
    var struck = copy model
    struck.strike(number)
    playing.strike(tab, number)
    now = struck.now()
    expect row(tab, "upper") == now.upper.join(" ") and row(tab, "lower") == now.lower.join(" ")
    expect log(tab) == now.log() and tab.is_visible(css(".log p")) == (struck == model)
    if struck != model { tab.press("ctrl+z") }
    expect (row(tab, "upper"), row(tab, "lower"), log(tab)) == before
  }
}

test "a game comes back from a reload in silence, and Undo takes it back a lesson at a time" {
  tab = open_tab("/?pair=20")
  add(tab, "Moo", "Clack")
  add(tab, "Whistle", "Clack")
  plays = Speaker.play.calls.size
  tab.reload()
  wait(2s)
  expect Speaker.play.calls.size == plays and tab.is_visible("Listen")
  expect tally(tab) == "2 lessons · can be done in 8"
  expect log(tab) == ["Add Moo before every Clack", "Add Whistle before every Clack"]
  expect row(tab, "upper") == "Moo Whistle Clack Flap Moo Whistle Clack Whistle Bow Whistle Whinny"
  expect row(tab, "lower") == "Moo Whistle Whistle Moo Flap Moo Whistle Clack Whistle Bow Flap"
  expect marked_on_map(tab) == ["20"]

  tab.click("Undo")
  expect log(tab) == ["Add Moo before every Clack"]
  tab.click("Undo")
  expect row(tab, "upper") == "Clack Flap Clack Whistle Bow Whistle Whinny"
  expect row(tab, "lower") == "Moo Whistle Whistle Moo Flap Clack Whistle Bow Flap"
  expect tab.is_disabled("Undo") and tab.stored_keys(:local).is_empty()
  expect marked_on_map(tab).is_empty()
}

test "a game at sea comes back by Back, and once it's matched its pair opens fresh" {
  tab = open_tab("/?pair=gentle-2")
  add(tab, "Moo", "Clack")
  go_by_map(tab, "Makani & Hoku")
  expect log(tab).is_empty()
  tab.back()
  expect tally(tab) == "1 lesson · can be done in 3"
  add(tab, "Whinny", "Clack")
  drop(tab, "Clack")
  expect tab.count(css(".ovation .earned")) == 3
  tab.reload()
  expect tally(tab) == "0 lessons · can be done in 3 · your best is 3"
}

test "a game comes back by Next pair, and on a later visit" {
  tab = open_tab("/?pair=2")
  drop(tab, "Clack")
  go_by_map(tab, "Kai & Nalu")
  drop(tab, "Sway")
  tab.click("Next pair")
  expect log(tab) == ["Drop every Clack"]
  tab.close()
  expect log(open_tab("/")) == ["Drop every Clack"]
}

test "starting over leaves no game, and undoing a match leaves both the game and the result" {
  tab = open_tab("/?pair=2")
  add(tab, "Moo", "Bow")
  tab.click("Start over")
  tab.reload()
  expect tally(tab) == "0 lessons · can be done in 2"

  add(tab, "Moo", "Bow")
  drop(tab, "Bow")
  tab.click("Undo")
  tab.reload()
  expect tally(tab) == "1 lesson · can be done in 2 · your best is 2"
  expect on_map(tab, ".total") == ["3 of 60 feathers"]
}

test "tabs leave each other's rows alone, and each pair keeps the game with the later move" {
  (first, second, third) = (open_tab("/?pair=2"), open_tab("/?pair=2"), open_tab("/?pair=3"))
  drop(first, "Clack")
  wait(1s)
  drop(second, "Sway")
  wait(1s)
  add(third, "Moo", "Bow")
  expect row(first, "upper") == "Bow Bow Sway Moo" and row(first, "lower") == "Moo Moo Sway Bow"
  expect log(open_tab("/?pair=2")) == ["Drop every Sway"]
  expect log(open_tab("/?pair=3")) == ["Add Moo before every Bow"]

  add(first, "Moo", "Bow")
  expect log(open_tab("/?pair=2")) == ["Drop every Clack", "Add Moo before every Bow"]
}

test "what isn't a move leaves another tab's game as it's kept" {
  (idle, busy) = (open_tab("/?pair=2"), open_tab("/?pair=2"))
  drop(busy, "Sway")
  for key in ["ctrl+z", "ctrl+shift+z", "b", "shift+b", "l", "h"] { idle.press(key) }
  wait(1s)
  go_by_map(idle, "Kai & Nalu")
  idle.close()
  expect log(open_tab("/?pair=2")) == ["Drop every Sway"]
}

test "a damaged game opens fresh, earns nothing, and costs no result and no other game" {
  key = "albatross-duet.game.2"
  damaged = each(
    `{"lessons":[{"target":"flap","change":"drop"}]}`,
    `{"lessons":[{"target":"bow","change":{"add":"moo"}},{"target":"bow","change":"drop"}]}`,
    "squawk",
  )

  tab = open_tab("/?pair=1")
  drop(tab, "Sway")
  tab.visit("/?pair=3")
  add(tab, "Moo", "Bow")
  tab.store(:local, key, damaged)
  tab.visit("/?pair=2")
  expect row(tab, "upper") == "Bow Clack Bow Sway Moo"
  expect row(tab, "lower") == "Moo Clack Moo Sway Bow"
  expect tally(tab) == "0 lessons · can be done in 2" and tab.is_disabled("Undo")
  expect tab.stored(:local, key) == damaged and on_map(tab, ".total") == ["3 of 60 feathers"]
  expect marked_on_map(tab) == ["3"]

  drop(tab, "Clack")
  tab.visit("/?pair=3")
  expect log(tab) == ["Add Moo before every Bow"] and log(open_tab("/?pair=2")).size == 1
}

test "an open map's marks follow the moves in another tab, and leave out games at sea" {
  (watcher, player) = (open_tab("/?pair=1"), open_tab("/?pair=gentle-2"))
  marks = css(".stop:has(.unfinished) b")
  watcher.click("All pairs")
  add(player, "Moo", "Clack")
  expect watcher.texts(marks).is_empty()
  player.visit("/?pair=2")
  add(player, "Moo", "Bow")
  expect watcher.texts(marks) == ["2"] and watcher.is_visible("unfinished")
  drop(player, "Bow")
  expect watcher.texts(marks).is_empty()
}

test "the game goes on when the browser can't keep it, and the page says so" {
  tab = open_tab("/?pair=2")
  tab.set_storage_full(true)
  drop(tab, "Clack")
  expect tab.is_visible(unkept_move) and log(tab).size == 1
  tab.set_storage_full(false)
  drop(tab, "Sway")
  expect not tab.is_visible(unkept_move) and log(open_tab("/?pair=2")).size == 2
}

type Move = add_moo | drop | undo | redo | switch_tabs | go_back
type Moves = List<Move> where it.size <= 8

test "Back brings the game with the latest move, and switching tabs changes no rows" (
  kind: Kind,
  moves: Moves,
) {
  set_time_limit(120s)
  var tab = open_tab(kind.address), other = open_tab(kind.address), kept = List<Text>()
  wait(50ms)
  for move in moves {
    if move is :switch_tabs | :go_back {
      tab.hide()
      other = replace(edit tab, other)
    }

    before = log(tab)
    match move {
      :add_moo => for key in [kind.key, "shift+m"] { tab.press(key) }
      :drop => for key in [kind.key, "shift+d"] { tab.press(key) }
      :undo => tab.press("ctrl+z")
      :redo => tab.press("ctrl+shift+z")
      :switch_tabs => tab.show()
      :go_back => show_from_cache(tab)
    }

    // A match isn't kept, but it may stay on screen.
    unfinished = if tab.is_visible(css(".ovation")) { [] } else { log(tab) }
    match move {
      :switch_tabs => { expect log(tab) == before }
      :go_back => { expect unfinished == kept }
      else => if log(tab) != before { kept = unfinished }
    }
  }

  tab.reload()
  wait(50ms)
  expect log(tab) == kept
}

test "Back leaves a game as it was if nothing else has been kept, even one that couldn't be" {
  tab = open_tab("/?pair=2")
  tab.set_storage_full(each(false, true))
  for gesture in ["Clack", "Sway"] { drop(tab, gesture) }
  tab.click("Undo")
  tab.hide()
  show_from_cache(tab)
  expect log(tab) == ["Drop every Clack"] and tab.is_enabled("Redo")
}

test "a game that Back has brought comes in silence, with its own steps for Undo" {
  (left, later) = (open_tab("/?pair=2"), open_tab("/?pair=2"))
  drop(left, "Clack")
  left.hide()
  for gesture in ["Sway", "Clack"] { drop(later, gesture) }
  plays = Speaker.play.calls.size
  show_from_cache(left)
  expect Speaker.play.calls.size == plays
  left.click("Undo")
  expect log(left) == ["Drop every Sway"]
}

// Each of these can end in a match. The last two take a step away from one, and come back.
type Way = solve | solve_with_detour | strike_first | undo_and_redo | start_over_and_undo
type Attempt { way: Way, is_full: Bool }
type Attempts = List<Attempt> where it.size <= 4

test "a match on screen has its result saved, or else there's no room and the page says so" (
  kind: Kind,
  attempts: Attempts,
) {
  set_time_limit(120s)
  tab = open_tab(kind.address)
  tab.set_frame_rate(1)
  wait(50ms)
  for attempt in attempts {
    tab.set_storage_full(attempt.is_full)
    way = if log(tab).is_empty() and attempt.way != :solve {
      Way.solve_with_detour
    } else {
      attempt.way
    }

    match way {
      :solve | :solve_with_detour => {
        if tab.is_enabled("Start over") { tab.click("Start over") }
        if way == :solve_with_detour {
          for key in [kind.idle, "shift+d"] { tab.press(key) }
        }

        solve(tab, kind)
      }
      :strike_first => playing.strike(tab, 1)
      :undo_and_redo => for key in ["ctrl+z", "ctrl+shift+z"] { tab.press(key) }
      :start_over_and_undo => for name in ["Start over", "Undo"] { tab.click(name) }
    }

    if not tab.is_visible(css(".ovation")) { continue }
    is_saved = saved_best(kind) is some(best) and best <= log(tab).size
    expect is_saved or attempt.is_full
    expect is_saved != tab.is_visible(unkept_move)
  }
}
