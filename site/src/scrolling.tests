// What's left in view by each thing that a player does, in a window that can't show everything.
import test_tabs { BrowserTab, css, open_blank_tab, wait }
import ./helpers {
  drag_along, flick, hold_at, is_in_view, start_duel, two_friends, two_friends_placing,
  wait_for_rest,
}

with test_tabs

fn friends_on_phone(width: Int, height: Int, opening: Str = "Usual places") -> BrowserTab {
  tab = open_blank_tab()
  tab.add_touch_screen()
  tab.resize(width, height)
  tab.visit("/")
  start_duel(tab, "A friend", opening: opening)
  tab
}

test "in the smallest window, picking a pencil shows Flick, and flicking the headline and the desk" {
  set_time_limit(120s)
  tab = friends_on_phone(320, 240)
  tab.tap("Red HB")
  expect is_in_view(tab, "[aria-label=Flick]", 240) and not is_in_view(tab, ".desk-top", 240)
  wait(1s)
  tab.tap("Flick")
  expect is_in_view(tab, ".news strong, .desk-top", 240)
}

test "in the smallest window, a slider leaves Put down in view" {
  set_time_limit(120s)
  tab = friends_on_phone(320, 240, opening: "Place your own")
  tab.type("Forward", "100")
  expect tab.is_visible("Put down") and is_in_view(tab, ".controls button", 240)
}

test "on an upright phone, picking a pencil shows the desk and Flick, and flicking scrolls nothing" {
  set_time_limit(120s)
  tab = friends_on_phone(375, 667)
  tab.tap("Red HB")
  expect is_in_view(tab, ".desk-top, [aria-label=Flick]", 667)
  picked = tab.bounding_box(css(".desk-top"))
  wait(1s)
  tab.tap("Flick")
  wait_for_rest(tab)
  expect tab.bounding_box(css(".desk-top")) == picked
}

test "on any screen, the desk and the sliders are in view together, and then the result is" {
  set_time_limit(240s)
  (width, height) = each((320, 500), (390, 700), (960, 1000), (667, 320))
  tab = two_friends()
  tab.resize(width, height)
  tab.set_frame_rate(10)
  for name in ["Red 2B", "Blue 2H", "Red HB", "Blue HB", "Red 2H"] {
    tab.press_in(name, "enter")
    expect is_in_view(tab, ".desk-top, .controls form", height)
    tab.press("home")
    tab.press("tab")
    tab.press("end")
    tab.press("enter")
    wait_for_rest(tab)
    expect is_in_view(tab, ".desk-top", height)
  }

  wait(2s)
  expect is_in_view(tab, ".photo > *", height)
  tab.press("enter")
  expect is_in_view(tab, ".desk-top", height) and tab.is_visible("Blue to flick")
}

test "with no room for the sliders too, a drag on the desk leaves the desk in view" {
  set_time_limit(120s)
  is_placing = each(false, true)
  tab = if is_placing { two_friends_placing() } else { two_friends() }
  tab.resize(320, 240)
  if not is_placing { tab.click("Red HB") }
  drag_along(tab, :finger, [(0.0, 0.0), (0.0, 100.0)])
  expect is_in_view(tab, ".desk-top", 240) and not is_in_view(tab, ".controls button", 240)
}

test "on any screen, a slider leaves the desk, what's in the way and Put down in view" {
  set_time_limit(120s)
  (width, height) = each((320, 500), (375, 667), (960, 1000), (667, 320))
  tab = two_friends()
  tab.resize(width, height)
  start_duel(tab, "A friend", desk: "Wet lunch", opening: "Place your own")
  hold_at(tab, 220, 0, 0)
  expect tab.is_visible("Blocked by the pencil case")
  expect is_in_view(tab, ".stage, #place > *", height)
  expect not tab.overflows_horizontally(css("html"))
    and not tab.overflows_horizontally(css(".notebook"))
}

test "in a tall window, Blue can see the pencil that it's aiming from the keyboard" {
  set_time_limit(120s)
  tab = two_friends()
  tab.resize(640, 800)
  flick(tab, "Red HB", 1)
  tab.press_in("Blue 2H", "enter")
  expect tab.bounding_box(css("[data-piece='Blue 2H']")).y >= 0.0
}
