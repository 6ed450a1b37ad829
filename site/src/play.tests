// The maker's own game with a draft, and then the rule for striking a lesson from any game.
import test_tabs { BrowserTab, css, wait }
import ./lesson
import ./playing {
  Ear, add, commentary, draft_rows, drop, log, make, not_found, open_maker, pairs_on_map, row,
  shown_code, tally, teach_all,
}
import ./samples { hopeless_rows, long_rows, short_rows, way_in_eleven, way_in_ten }
import ./speaker { Speaker }

with test_tabs, Speaker = Ear {}

fn keeps_only(tab: BrowserTab, keys: [Text]) -> Bool {
  tab.stored_keys(:unsent) == keys and tab.stored_keys(:local).is_empty()
}

test "a draft that the search solves isn't offered for teaching" {
  expect not make(short_rows).is_visible("Teach it myself")
}

test "teaching a hopeless draft has no par, hint or link, and isn't kept" {
  tab = make(hopeless_rows)
  expect commentary(tab) == not_found and shown_code(tab) is none
  tab.click("Teach it myself")
  drop(tab, "Bow")
  tab.press("h")
  wait(1s)
  expect commentary(tab).starts_with("A dead end") and tally(tab) == "1 lesson"
  expect not tab.is_visible("Hint") and shown_code(tab) is none
  expect pairs_on_map(tab).is_empty() and keeps_only(tab, ["albatross-duet.draft"])

  tab.reload()
  wait(1s)
  expect draft_rows(tab) == "Bow Moo Moo Whinny Whinny / Moo Whinny Moo Whinny Bow"
  tab.click("Teach it myself")
  expect log(tab).is_empty()
}

test "teaching a draft has Undo and Start over, and the map leads back to the draft" {
  tab = make(hopeless_rows)
  tab.click("Teach it myself")
  add(tab, "Moo", "Bow")
  drop(tab, "Bow")
  tab.click("Undo")
  expect row(tab, "upper") == "Moo Bow Moo Moo Whinny Whinny"
  tab.click("Start over")
  expect row(tab, "upper") == "Bow Moo Moo Whinny Whinny" and tally(tab) == "0 lessons"
  open_maker(tab)
  expect commentary(tab) == not_found
}

test "the maker's match is the draft's solution, through a reload, while it has those rows" {
  set_time_limit(120s)
  tab = make(long_rows)
  expect commentary(tab) == not_found
  tab.click("Teach it myself")
  teach_all(tab, way_in_eleven)
  expect tab.is_visible("Those lessons are now your draft's solution, so it can be done in 11.")
  expect shown_code(tab) == samples.link_of_eleven and tab.count(css("main .feathers")) == 0
  tab.click("Back to the draft")
  expect commentary(tab) == "It can be done in 11."
  expect keeps_only(tab, ["albatross-duet.draft", "albatross-duet.draft.142-567547676"])
  expect tab.stored(:unsent, "albatross-duet.draft.142-567547676") == samples.link_of_eleven
  tab.reload()
  expect commentary(tab) == "It can be done in 11." and shown_code(tab) == samples.link_of_eleven

  tab.click("End of the lower row")
  tab.click("Put in Moo")
  wait(1s)
  expect commentary(tab) == not_found and shown_code(tab) is none
  tab.click("Remove Moo")
  wait(1s)
  expect commentary(tab) == "It can be done in 11." and shown_code(tab) == samples.link_of_eleven
}

test "the solution is the match that was last on screen, however it was reached" {
  set_time_limit(120s)
  tab = make(long_rows)
  tab.click("Teach it myself")
  teach_all(tab, way_in_eleven)
  tab.click("Start over")
  teach_all(tab, way_in_ten)
  expect shown_code(tab) == samples.link_to(long_rows, way_in_ten).code()
  for _ in 0..11 { tab.click("Undo") }
  expect log(tab).size == 11 and shown_code(tab) == samples.link_of_eleven
  tab.click("Play it")
  wait(1s)
  expect tally(tab) == "0 lessons · can be done in 11"
}

fn second_pair_after(lessons: [Lesson]) -> Play {
  var play = Play.encounter(Encounter(:colony(2)))
  for taught in lessons {
    play.teach(taught) catch _ { panic("a lesson was refused") }
  }

  play
}

test "a strike leaves the game as if that one lesson had never been taught" {
  (moo, clack) = (lesson.add(:moo, :bow), lesson.add(:clack, :bow))
  (at, others) = each((0, [clack, moo]), (1, [moo, moo]), (2, [moo, clack]))
  var play = second_pair_after([moo, clack, moo])
  play.strike(at)
  expect play == second_pair_after(others)
}

// Each row has one Sway, so but for the drop, these lessons would make both this long.
fn padded_to(beats: Size) -> List<Lesson> {
  [lesson.drop(:clack)] + List.filled(beats - 5, lesson.add(:moo, :sway))
}

test "a strike may lengthen a dance to 40, but no further, even on the way" {
  var fitting = second_pair_after(padded_to(40))
  fitting.strike(0)
  expect fitting.rehearsal().duet.beats() == 40

  lessons = padded_to(41) + [lesson.drop(:sway)]
  var play = second_pair_after(lessons)
  expect play.strike(0) fails Obstacle { later: 36, refusal: :too_long }
  expect play == second_pair_after(lessons)
}

test "a strike is refused if the birds would match before a lesson that stays" {
  lessons = [lesson.add(:moo, :bow), lesson.add(:moo, :bow), lesson.drop(:bow), lesson.drop(:sway)]
  var play = second_pair_after(lessons)
  expect play.strike(0) fails Obstacle { later: 3, refusal: :already_matched }
  expect play == second_pair_after(lessons)
  play.strike(3)
  play.strike(0)
  expect play.rehearsal().duet.is_matched()
}
