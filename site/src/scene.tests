import test_tabs { css, open_tab }
import ./playing { Ear, drop }
import ./speaker { Speaker }

with test_tabs, Speaker = Ear {}

test "the rows are named, the sun glows with the unison, and the flock waits for the match" {
  tab = open_tab("/")
  expect tab.texts(css(".names span")) == ["Kai", "Nalu"]
  expect (tab.attribute(css(".scene"), "style") else "").contains("0.125")
  expect tab.count(css(".flock")) == 0
  drop(tab, "Sway")
  expect tab.count(css(".flock")) == 1
}
