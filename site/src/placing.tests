import test_tabs { BrowserTab, css, open_tab, wait }
import ./helpers {
  flick, held_placement, hold_at, is_in_view, lengths, news, placement_of, put_at, put_usually,
  readings, scene, start_duel, throw_duel, two_friends, two_friends_placing,
}

with test_tabs

fn expect_blocked(tab: BrowserTab, obstacle: Str) {
  expect tab.texts(css("#obstacle")) == ["Blocked by {obstacle}"]
    and tab.count(css(".blocked")) == 1
  before = (scene(tab), readings(tab), tab.stored(:local, "duel"))
  tab.press_in("Put down", "enter")
  expect (scene(tab), readings(tab), tab.stored(:local, "duel")) == before
}

test "six presses of Put down take turns, and give the usual duel" {
  laid_out = scene(two_friends())
  tab = two_friends_placing()
  for grade in ["2B", "HB", "2H"] {
    for side in ["Red", "Blue"] {
      expect news(tab)[0] == "{side} to place {grade}" and not lengths(tab).contains("fell")
      wait(2s)
      expect tab.count(css(".member:enabled, .photo")) == 0
      tab.click("Put down")
    }
  }

  expect scene(tab) == laid_out and tab.count(css(".zone, .in-hand")) == 0
  expect news(tab)[0] == "Red to flick" and tab.is_visible("24 flicks until the bell")
  flick(tab, "Red 2B", 100, swerve: 10)
  expect news(tab)[1] == "Red 2B paid 40 mm. Blue HB fell off!"
}

test "the ink pot blocks a pencil, until it only touches" {
  tab = two_friends_placing()
  expect readings(tab) == ["115 mm", "138 mm left", "18° left"]
  for forward in [220, 219] {
    hold_at(tab, forward, 0, 0)
    expect_blocked(tab, "the ink pot")
  }

  hold_at(tab, 218, 0, 0)
  expect readings(tab) == ["218 mm", "on the center line", "straight ahead"]
  expect tab.texts(css("#obstacle")).join("") == "" and tab.count(css(".blocked")) == 0
  tab.click("Put down")
  expect placement_of(tab, "Red 2B") == "translate(-102.0 0.0) rotate(0.0)"
  expect lengths(tab) == "150 mm, waiting, waiting, waiting, waiting, waiting"
}

test "on Art, a bottle cap blocks the same place for each side" {
  tab = two_friends()
  start_duel(tab, "A friend", desk: "Art", opening: "Place your own")
  for side in ["Red", "Blue"] {
    expect news(tab)[0] == "{side} to place 2B"
    hold_at(tab, 220, -35, 0)
    expect_blocked(tab, "a bottle cap")
    put_at(tab, 115, -138, -18)
  }
}

test "a pencil can't cross another or lie on it, but can lie along it" {
  tab = two_friends_placing()
  put_at(tab, 100, 0, 0)
  tab.click("Put down")
  expect_blocked(tab, "Red 2B")
  for across in [0, 10] {
    hold_at(tab, 100, across, 0)
    expect_blocked(tab, "Red 2B")
  }

  put_at(tab, 100, 11, 0)
  expect placement_of(tab, "Red HB") == "translate(-220.0 11.0) rotate(0.0)"
  expect placement_of(tab, "Red 2B") == "translate(-220.0 0.0) rotate(0.0)"
}

test "a pencil with its dot on a corner stays on the desk until it's flicked off" {
  tab = two_friends_placing()
  put_at(tab, 0, 210, 0)
  put_at(tab, 0, -210, 90)
  put_usually(tab, 4)
  expect placement_of(tab, "Red 2B") == "translate(-320.0 210.0) rotate(0.0)"
  expect placement_of(tab, "Blue 2B") == "translate(320.0 210.0) rotate(270.0)"
  flick(tab, "Red HB", 1)
  expect lengths(tab) == "150 mm, 150 mm, 150 mm, 150 mm, 150 mm, 150 mm"
  flick(tab, "Blue 2B", 5, swerve: -180)
  expect news(tab)[1] == "That flick was free. Blue 2B fell off!"
}

test "a rematch places afresh, with the other side placing and flicking first" {
  tab = two_friends_placing()
  put_usually(tab, 6)
  throw_duel(tab)
  wait(2s)
  tab.click("See the desk")
  tab.click("Show the result")
  expect tab.is_visible("Blue wins!")
  tab.click("Rematch, with Blue first")
  expect news(tab)[0] == "Blue to place 2B" and tab.count(css("[data-piece]")) == 5
  expect tab.count(css(".shaving")) == 0
  put_usually(tab, 6)
  expect news(tab)[0] == "Blue to flick"
}

test "New duel starts on the present duel's choice, and the pencil in hand at its usual place" {
  tab = open_tab("/")
  tab.click("New duel")
  expect tab.is_checked("Usual places")
  tab.click("Place your own")
  tab.click("Start")
  hold_at(tab, 10, 20, 30)
  tab.click("New duel")
  expect tab.is_checked("Place your own")
  tab.click("Cancel")
  expect readings(tab) == ["10 mm", "20 mm right", "30° right"]
  tab.click("New duel")
  tab.click("Start")
  expect readings(tab) == ["115 mm", "138 mm left", "18° left"]
}

test "pencils can be placed from the keyboard, where only the button puts one down" {
  tab = two_friends_placing()
  tab.press_in("Forward", "home")
  for key in ["tab", "right", "tab", "end", "enter"] { tab.press(key) }
  expect readings(tab) == ["0 mm", "137 mm left", "180° right"]
  expect held_placement(tab) == "translate(-320.0 -137.0) rotate(180.0)"
  expect news(tab)[0] == "Red to place 2B"
  tab.press("tab")
  tab.press("enter")
  expect news(tab)[0] == "Blue to place 2B" and tab.is_focused("Put down")
}

test "a double click puts down one pencil" {
  tab = two_friends_placing()
  tab.double_click("Put down")
  expect news(tab)[0] == "Blue to place 2B"
}

test "on any screen, a slider leaves the desk, what's in the way and Put down in view" {
  set_time_limit(120s)
  (width, height) = each((320, 500), (375, 667), (960, 1000), (667, 320))
  tab = two_friends()
  tab.resize(width, height)
  start_duel(tab, "A friend", desk: "Wet lunch", opening: "Place your own")
  hold_at(tab, 220, 0, 0)
  expect tab.is_visible("Blocked by the pencil case")
  expect is_in_view(tab, ".stage, #place > *", height)
  expect not tab.overflows_horizontally(css("html"))
    and not tab.overflows_horizontally(css(".notebook"))
}

test "on a 375 by 667 phone, all of New duel is in view" {
  tab = open_tab("/")
  tab.resize(375, 667)
  tab.click("New duel")
  dialog = tab.bounding_box(css("dialog"))
  expect is_in_view(tab, "dialog button", (dialog.y + dialog.height).to_int_clamped(0, 667))
}
