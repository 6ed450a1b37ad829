import test_tabs
import ./lesson
import ./playing { Ear, commentary, copy_in, draft_rows, open_earlier_draft, shown_code, teach_all }
import ./samples { link_of_eleven, link_of_ten, link_to, long_rows, way_in_eleven, way_in_ten }
import ./speaker { Speaker }

with test_tabs, Speaker = Ear {}

// Players' drafts were saved like this, so every later release has to read it.
test "the rows are read back with their solution, or without one that doesn't work" {
  text = `{"upper":["clack","bow"],"lower":["bow"],"lessons":[{"target":"clack","change":"drop"}]}`
  kept = Duet { upper: [:clack, :bow], lower: [:bow] }
  expect draft.rows_in(text) == kept and solution_in(text) == link_to(kept, [lesson.drop(:clack)])
  damaged = text.replace(`"target":"clack"`, `"target":"bow"`)
  expect draft.rows_in(damaged) == kept and solution_in(damaged) is none
  too_long = text.replace(`["bow"]`, "[" + `"clack",`.repeat(12) + `"bow"]`)
  expect draft.rows_in(too_long) is none and solution_in(too_long) is none
  expect solution_in("squawk") is none
}

test "an earlier release's draft opens with its solution, which stays with its rows" {
  eight = Duet { upper: [:bow], lower: List.filled(8, :moo) }
  lessons = List.filled(8, lesson.add(:moo, :bow)) + [lesson.drop(:bow)]
  code = "1-55555555-111111111-555555551"
  tab = open_earlier_draft("/?draft={code}", eight, lessons)
  expect draft_rows(tab) == "Bow / Moo Moo Moo Moo Moo Moo Moo Moo" and shown_code(tab) == code
  expect tab.stored_keys(:unsent).is_empty()
  tab.click("Clear")
  tab.reload()
  expect draft_rows(tab) == " / "
  copy_in(tab)
  expect shown_code(tab) == code
}

test "a solution that's taught takes the place of an earlier release's" {
  set_time_limit(120s)
  tab = open_earlier_draft("/?draft={link_of_ten}", long_rows, way_in_eleven)
  tab.set_frame_rate(1)
  expect commentary(tab) == "It can be done in 11." and shown_code(tab) == link_of_eleven
  tab.click("Teach it myself")
  teach_all(tab, way_in_ten)
  tab.reload()
  expect commentary(tab) == "It can be done in 10." and shown_code(tab) == link_of_ten
  tab.click("Clear")
  copy_in(tab)
  expect commentary(tab) == "It can be done in 10." and shown_code(tab) == link_of_ten
}
