import test_tabs { open_tab, wait }
import ./playing { drop }

test "a real browser takes a clash, an interruption and a finale without complaint" with test_tabs {
  set_time_limit(120s)
  tab = open_tab("/")
  tab.click("Listen")
  wait(600ms)
  drop(tab, "Sway")
  wait(600ms)
  tab.click("Stop")
  expect tab.browser_messages().is_empty()
}
