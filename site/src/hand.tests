import test_tabs { css }
import ./helpers { held_placement, lengths, news, unplaced }

with test_tabs

test "the desk begins with its clutter, the opener's zone, and its 2B in hand at the usual place" {
  tab = unplaced("prefect", "red")
  expect news(tab)[0] == "Red to place 2B" and tab.count(css("[data-piece]")) == 5
  expect held_placement(tab) == "translate(-205.0 -138.0) rotate(-18.0)"
  zone = ["x", "y", "width", "height"].filter_map(name => tab.attribute(css(".zone"), name))
  expect zone == ["-320", "-210", "220", "420"]
  expect lengths(tab) == "waiting, waiting, waiting, waiting, waiting, waiting"
  expect tab.texts(css(".total")) == ["450 mm", "450 mm"]
  expect tab.count(css(".out, .halo, .hint")) == 0 and tab.is_disabled("Red 2B")
}
