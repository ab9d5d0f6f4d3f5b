import test_tabs { css, open_tab }
import ./helpers { placement_of }

with test_tabs

test "the page opens on a desk with six pencils and its clutter" {
  tab = open_tab("/")
  expect tab.count(css("[data-piece]")) == 11
  expect placement_of(tab, "Red HB") == "translate(-180.0 0.0) rotate(-90.0)"
  expect placement_of(tab, "Blue 2B") == "translate(205.0 120.0) rotate(148.0)"
}

test "the sound stays off after a reload" {
  tab = open_tab("/")
  expect tab.attribute("Sound", "aria-pressed") == "true"
  tab.click("Sound")
  tab.reload()
  expect tab.attribute("Sound", "aria-pressed") == "false"
}
