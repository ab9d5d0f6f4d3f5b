import test_tabs { css }
import ./helpers { flick, two_friends }

test "on a phone, the price shows for a pencil that overhangs the desk's side" with test_tabs {
  set_time_limit(120s)
  tab = two_friends()
  tab.resize(390, 700)
  tab.set_frame_rate(10)
  flick(tab, "Red 2B", 26, swerve: -90)
  flick(tab, "Blue HB", 1)
  tab.click("Red 2B")
  tab.type("Strike", "100")
  tab.type("Aim", "80")
  expect tab.bounding_box(css(".tag")).x >= 0.0
}
