import test_tabs { css, open_tab, wait }
import ./playing { Ear, Kind, drop, log, saved_best, solve, unkept_move }
import ./speaker { Speaker }

with test_tabs, Speaker = Ear {}

test "the game goes on when the browser can't keep it, and the page says so" {
  tab = open_tab("/?pair=2")
  tab.set_storage_full(true)
  drop(tab, "Clack")
  expect tab.is_visible(unkept_move) and log(tab).size == 1
  tab.set_storage_full(false)
  drop(tab, "Sway")
  expect not tab.is_visible(unkept_move) and log(open_tab("/?pair=2")).size == 2
}

// Each of these can end in a match. The last two take a step away from one, and come back.
type Way = solve | solve_with_detour | strike_first | undo_and_redo | start_over_and_undo
type Attempt { way: Way, is_full: Bool }
type Attempts = List<Attempt> where it.size <= 4

test "a match on screen has its result saved, or else there's no room and the page says so" (
  kind: Kind,
  attempts: Attempts,
) {
  set_time_limit(120s)
  tab = open_tab(kind.address)
  tab.set_frame_rate(1)
  wait(50ms)
  for attempt in attempts {
    tab.set_storage_full(attempt.is_full)
    way = if log(tab).is_empty() and attempt.way != :solve {
      Way.solve_with_detour
    } else {
      attempt.way
    }

    match way {
      :solve | :solve_with_detour => {
        if tab.is_enabled("Start over") { tab.click("Start over") }
        if way == :solve_with_detour {
          for key in [kind.idle, "shift+d"] { tab.press(key) }
        }

        solve(tab, kind)
      }
      :strike_first => playing.strike(tab, 1)
      :undo_and_redo => for key in ["ctrl+z", "ctrl+shift+z"] { tab.press(key) }
      :start_over_and_undo => for name in ["Start over", "Undo"] { tab.click(name) }
    }

    if not tab.is_visible(css(".ovation")) { continue }
    is_saved = saved_best(kind) is some(best) and best <= log(tab).size
    expect is_saved or attempt.is_full
    expect is_saved != tab.is_visible(unkept_move)
  }
}
