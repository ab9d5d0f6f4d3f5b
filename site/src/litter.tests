import test_tabs { css, open_tab }
import ./helpers { flick, start_duel }

with test_tabs

test "sharpening leaves shavings, a knock flashes, and a new duel has a clean desk" {
  tab = open_tab("/")
  flick(tab, "Red HB", 60)
  expect tab.count(css(".shaving")) == 3 and tab.count(css(".flash")) == 1
  start_duel(tab, "A friend")
  flick(tab, "Red HB", 30)
  expect tab.count(css(".shaving, .flash")) == 0
}
