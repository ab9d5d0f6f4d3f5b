// What's left in view by each thing that a player does, in a window that can't show everything.
import test_tabs { BrowserTab, css, open_blank_tab, wait }
import ./helpers { is_in_view, start_duel, wait_for_rest }

with test_tabs

fn friends_on_phone(width: Int, height: Int, opening: Str = "Usual places") -> BrowserTab {
  tab = open_blank_tab()
  tab.add_touch_screen()
  tab.resize(width, height)
  tab.visit("/")
  start_duel(tab, "A friend", opening: opening)
  tab
}

test "in the smallest window, picking a pencil shows Flick, and flicking the headline and the desk" {
  set_time_limit(120s)
  tab = friends_on_phone(320, 240)
  tab.tap("Red HB")
  expect is_in_view(tab, "[aria-label=Flick]", 240) and not is_in_view(tab, ".desk-top", 240)
  wait(1s)
  tab.tap("Flick")
  expect is_in_view(tab, ".news strong, .desk-top", 240)
}

test "in the smallest window, a slider leaves Put down in view" {
  set_time_limit(120s)
  tab = friends_on_phone(320, 240, opening: "Place your own")
  tab.type("Forward", "100")
  expect tab.is_visible("Put down") and is_in_view(tab, ".controls button", 240)
}

test "on an upright phone, picking a pencil shows the desk and Flick, and flicking scrolls nothing" {
  set_time_limit(120s)
  tab = friends_on_phone(375, 667)
  tab.tap("Red HB")
  expect is_in_view(tab, ".desk-top, [aria-label=Flick]", 667)
  picked = tab.bounding_box(css(".desk-top"))
  wait(1s)
  tab.tap("Flick")
  wait_for_rest(tab)
  expect tab.bounding_box(css(".desk-top")) == picked
}
