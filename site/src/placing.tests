import random
import test_tabs { BrowserTab, css, wait }
import ./helpers {
  desk, drag_along, flick, held_placement, hold_at, is_in_view, lengths, news, placement_of, put,
  put_at, put_usually, readings, scene, start_duel, throw_duel, two_friends, two_friends_placing,
}
import ./rules/pencil { Side }

with test_tabs

fn expect_blocked(tab: BrowserTab, obstacle: Str) {
  expect tab.texts(css("#obstacle")) == ["Blocked by {obstacle}"]
    and tab.count(css(".blocked")) == 1
  before = (scene(tab), readings(tab), tab.stored(:local, "duel"))
  tab.press_in("Put down", "enter")
  expect (scene(tab), readings(tab), tab.stored(:local, "duel")) == before
}

test "six presses of Put down take turns, and give the usual duel" {
  laid_out = scene(two_friends())
  tab = two_friends_placing()
  for grade in ["2B", "HB", "2H"] {
    for side in ["Red", "Blue"] {
      expect news(tab)[0] == "{side} to place {grade}" and not lengths(tab).contains("fell")
      wait(2s)
      expect tab.count(css(".member:enabled, .photo")) == 0
      tab.click("Put down")
    }
  }

  expect scene(tab) == laid_out and tab.count(css(".zone, .in-hand")) == 0
  expect news(tab)[0] == "Red to flick" and tab.is_visible("24 flicks until the bell")
  flick(tab, "Red 2B", 100, swerve: 10)
  expect news(tab)[1] == "Red 2B paid 50 mm. Red 2B fell off!"
}

test "a pencil that's been put down pays by its grade" {
  tab = two_friends_placing()
  put_usually(tab, 6)
  flick(tab, "Red 2H", 60)
  expect news(tab)[1] == "Red 2H paid 9 mm."
  expect lengths(tab) == "150 mm, 150 mm, 141 mm, 150 mm, 150 mm, 150 mm"
  flick(tab, "Blue 2B", 30)
  expect news(tab)[1] == "That flick was free."
}

test "the ink pot blocks a pencil, until it only touches" {
  tab = two_friends_placing()
  expect readings(tab) == ["115 mm", "138 mm left", "18° left"]
  for forward in [220, 219] {
    hold_at(tab, forward, 0, 0)
    expect_blocked(tab, "the ink pot")
  }

  hold_at(tab, 218, 0, 0)
  expect readings(tab) == ["218 mm", "on the center line", "straight ahead"]
  expect tab.texts(css("#obstacle")).join("") == "" and tab.count(css(".blocked")) == 0
  tab.click("Put down")
  expect placement_of(tab, "Red 2B") == "translate(-102.0 0.0) rotate(0.0)"
  expect lengths(tab) == "150 mm, waiting, waiting, waiting, waiting, waiting"
}

test "on Art, a bottle cap blocks the same place for each side" {
  tab = two_friends()
  start_duel(tab, "A friend", desk: "Art", opening: "Place your own")
  for side in ["Red", "Blue"] {
    expect news(tab)[0] == "{side} to place 2B"
    hold_at(tab, 220, -35, 0)
    expect_blocked(tab, "a bottle cap")
    put_at(tab, 115, -138, -18)
  }
}

test "an eraser, a glue stick or an apple that's in the way is named" {
  tab = two_friends()
  start_duel(tab, "A friend", desk: "Art", opening: "Place your own")
  for (across, obstacle) in [(135, "an eraser"), (-130, "a glue stick")] {
    hold_at(tab, 220, across, 0)
    expect_blocked(tab, obstacle)
  }

  hold_at(tab, 220, 0, 0)
  expect tab.texts(css("#obstacle")).join("") == "" and tab.count(css(".blocked")) == 0
  start_duel(tab, "A friend", desk: "Wet lunch", opening: "Place your own")
  hold_at(tab, 220, 168, 0)
  expect_blocked(tab, "an apple")
}

test "a pencil can't cross another or lie on it, but can lie along it" {
  tab = two_friends_placing()
  put_at(tab, 100, 0, 0)
  put(tab)
  expect_blocked(tab, "Red 2B")
  for across in [0, 10] {
    hold_at(tab, 100, across, 0)
    expect_blocked(tab, "Red 2B")
  }

  put_at(tab, 100, 11, 0)
  expect placement_of(tab, "Red HB") == "translate(-220.0 11.0) rotate(0.0)"
  expect placement_of(tab, "Red 2B") == "translate(-220.0 0.0) rotate(0.0)"
}

test "a pencil with its dot on a corner stays on the desk until it's flicked off" {
  tab = two_friends_placing()
  put_at(tab, 0, 210, 0)
  put_at(tab, 0, -210, 90)
  put_usually(tab, 4)
  expect placement_of(tab, "Red 2B") == "translate(-320.0 210.0) rotate(0.0)"
  expect placement_of(tab, "Blue 2B") == "translate(320.0 210.0) rotate(270.0)"
  flick(tab, "Red HB", 1)
  expect lengths(tab) == "150 mm, 150 mm, 150 mm, 150 mm, 150 mm, 150 mm"
  flick(tab, "Blue 2B", 5, swerve: -180)
  expect news(tab)[1] == "That flick was free. Blue 2B fell off!"
}

test "a rematch places afresh, with the other side placing and flicking first" {
  tab = two_friends_placing()
  put_usually(tab, 6)
  throw_duel(tab)
  wait(2s)
  expect tab.is_visible("Blue wins!") and tab.is_visible("The duel is over")
  tab.click("See the desk")
  expect not tab.is_visible("Blue wins!")
  tab.click("Show the result")
  expect tab.is_visible("Blue wins!")
  tab.click("Rematch, with Blue first")
  expect news(tab)[0] == "Blue to place 2B" and tab.count(css("[data-piece]")) == 5
  expect tab.count(css(".shaving")) == 0
  put_usually(tab, 6)
  expect news(tab)[0] == "Blue to flick"
}

test "pencils can be placed from the keyboard, where only the button puts one down" {
  tab = two_friends_placing()
  tab.press_in("Forward", "home")
  for key in ["tab", "right", "tab", "end", "enter"] { tab.press(key) }
  expect readings(tab) == ["0 mm", "137 mm left", "180° right"]
  expect held_placement(tab) == "translate(-320.0 -137.0) rotate(180.0)"
  expect news(tab)[0] == "Red to place 2B"
  tab.press("tab")
  tab.press("enter")
  expect news(tab)[0] == "Blue to place 2B" and tab.is_focused("Put down")
}

test "a double click puts down one pencil" {
  tab = two_friends_placing()
  tab.double_click("Put down")
  expect news(tab)[0] == "Blue to place 2B"
}

type ButtonPress = by_finger | by_mouse | by_enter | by_space

fn press_put_down(tab: BrowserTab, way: ButtonPress) {
  match way {
    :by_finger => tab.tap("Put down")
    :by_mouse => tab.click("Put down")
    :by_enter => tab.press_in("Put down", "enter")
    :by_space => tab.press_in("Put down", "space")
  }
}

test "three quick presses put down one pencil, and one that comes after half a second the next" {
  set_time_limit(120s)
  way = each(ButtonPress.all)
  tab = two_friends_placing()
  for pause in [150ms, 250ms, 200ms] {
    press_put_down(tab, way)
    expect news(tab)[0] == "Blue to place 2B"
    wait(pause)
    expect lengths(tab) == "150 mm, waiting, waiting, waiting, waiting, waiting"
  }

  press_put_down(tab, way)
  expect news(tab)[0] == "Red to place HB"
}

// A finger needs Chromium, where each run takes seconds, so the presses come from a few seeds.
test "a press places a pencil exactly when it's half a second since one was placed" {
  set_time_limit(120s)
  var chance = random.new(each(1..=6))
  tab = two_friends_placing()
  var down_count = 0, since_placed = 1h
  while down_count < 6 {
    // No press comes at exactly half a second.
    pause = 70ms * chance.below(6)
    wait(pause)
    since_placed += pause
    expect tab.count(css(".waiting")) == 6 - down_count
    press_put_down(tab, ButtonPress.all[chance.below(ButtonPress.all.size)])
    if since_placed > 500ms { (down_count, since_placed) = (down_count + 1, 0s) }
  }

  expect news(tab)[0] == "Red to flick"
}

fn place_of(tab: BrowserTab) -> Text {
  ["Forward", "Across", "Turn"].map(label => tab.value(label)).join(" ")
}

fn phone() -> BrowserTab {
  tab = two_friends_placing()
  tab.resize(375, 667)
  tab
}

test "on a phone, a tap sends the dot, a drag stops at the zone's limit, and the handle only turns" {
  set_time_limit(120s)
  tab = phone()
  drag_along(tab, :finger, [(60.0, 150.0)])
  expect place_of(tab) == "170 60 -18" and is_in_view(tab, ".stage, #place button", 667)
  drag_along(tab, :finger, [(60.0, 150.0), (60.0, 0.0)])
  expect place_of(tab) == "220 60 -18"

  // The handle is 95 mm from the dot, and 18° left of straight up the screen.
  drag_along(tab, :finger, [(30.6, 9.6), (200.0, 100.0)])
  expect place_of(tab) == "220 60 90" and news(tab)[0] == "Red to place 2B"
  expect is_in_view(tab, ".stage, #place button", 667)
}

test "a tap isn't heard by a slider that scrolls under the finger" {
  set_time_limit(120s)
  below: Int = each(290, 300, 310, 320)
  tab = phone()
  drag_along(tab, :finger, [(100.0, F64(below))])
  wait(1s)
  expect place_of(tab) == "{320 - below} 100 -18"
}

test "Blue's pencil follows the mouse from where it's held, as Blue sees it" {
  tab = two_friends_placing()
  tab.click("Put down")
  drag_along(tab, :mouse, [(250.0, 30.0)])
  expect place_of(tab) == "70 -30 -18"
  tab.type("Turn", "0")
  drag_along(tab, :mouse, [(290.0, 32.0), (-100.0, 0.0), (288.0, 29.0)])
  expect place_of(tab) == "72 -27 0"
  drag_along(tab, :mouse, [(153.0, 27.0), (248.0, 127.0), (348.0, 127.0)])
  expect place_of(tab) == "72 -27 -135"
  drag_along(tab, :mouse, [(248.0, 27.0), (370.0, -260.0)])
  expect place_of(tab) == "0 210 -135" and news(tab)[0] == "Blue to place 2B"
}

test "a tap just beside the pencil sends it there, even if the finger slips, but not one on it" {
  set_time_limit(120s)
  tab = two_friends_placing()
  hold_at(tab, 100, 0, 0)
  drag_along(tab, :finger, [(-180.0, 0.0)])
  expect place_of(tab) == "100 0 0"
  drag_along(tab, :finger, [(-220.0, 20.0), (-216.0, 24.0)])
  expect place_of(tab) == "100 20 0"
  drag_along(tab, :finger, [(200.0, -100.0)])
  expect place_of(tab) == "220 -100 0"
}

test "a pencil that's down can't be tapped, moved or pulled while others are waiting" {
  tab = two_friends_placing()
  put_usually(tab, 2)
  before = (scene(tab), place_of(tab))
  drag_along(tab, :mouse, [(-205.0, -138.0)])
  drag_along(tab, :mouse, [(-205.0, -138.0), (-290.0, -138.0)])
  drag_along(tab, :mouse, [(0.0, 100.0), (-90.0, 100.0)])
  expect (scene(tab), place_of(tab)) == before and tab.count(css(".guide")) == 0
}

test "a person can't move the computer's pencil, or put it down" {
  set_time_limit(120s)
  tab = two_friends()
  start_duel(tab, "Prefect", opening: "Place your own")
  tab.click("Put down")
  drag_along(tab, :mouse, [(205.0, 138.0), (250.0, 0.0)])
  drag_along(tab, :mouse, [(300.0, 0.0)])
  expect held_placement(tab) == "translate(205.0 138.0) rotate(162.0)"
  expect tab.count(css(".handle, #place input, #place button")) == 0
  wait(3s)
  expect place_of(tab) == "140 0 -90" and tab.count(css(".handle")) == 1
}

test "a second finger doesn't disturb a drag, and one that's cut short moves nothing more" {
  set_time_limit(120s)
  tab = two_friends_placing()
  tab.finger_down(desk(), -205.0, -138.0)
  tab.finger_down(desk(), -300.0, 100.0, finger: 2)
  tab.finger_move(desk(), -300.0, 150.0, finger: 2)
  tab.finger_up(finger: 2)
  tab.finger_move(desk(), -215.0, -130.0)
  expect place_of(tab) == "105 -130 -18"
  tab.press_in("Put down", "enter")
  tab.finger_move(desk(), 200.0, 0.0)
  tab.finger_up()
  expect place_of(tab) == "115 -138 -18"
  tab.finger_down(desk(), 300.0, 0.0)
  tab.cancel_touch()
  expect place_of(tab) == "115 -138 -18"
  drag_along(tab, :finger, [(300.0, 0.0)])
  expect place_of(tab) == "20 0 -18"
}

test "the whole handle is in the picture, in line with the tip and clear of the dot" {
  (camera, side) = (each(Camera.wide, Camera.upright), each(Side.red, Side.blue))
  for (forward, across) in [(0, -210), (0, 0), (0, 210), (100, 0), (220, 210)] {
    for turn in -180..=180 {
      pencil = Place { forward, across, turn }.pencil(side, :soft)
      point = handle_of(pencil, camera)
      (x, y) = if camera == :wide { (point.x, point.y) } else { (point.y, point.x) }
      expect x.abs() + 14.0 < camera.width / 2.0 and y.abs() + 14.0 < camera.height / 2.0
      expect (point - pencil.motion.center).dot(Vector.at_angle(pencil.motion.angle)) > 29.0
    }
  }
}

test "a handle that has come in along its pencil still turns it" {
  set_time_limit(120s)
  tab = phone()
  hold_at(tab, 100, 210, 90)
  drag_along(tab, :finger, [(240.0, 220.0), (210.0, 100.0)])
  expect place_of(tab) == "100 210 0"
}
