import test_tabs { BrowserTab, css, open_tab }
import ./helpers {
  Pointer, begin_drag, desk, drag_along, flick, is_in_view, is_unplayed, lengths, news,
  placement_of, readings, two_friends, wait_for_rest,
}

with test_tabs

// Red's HB lies across the desk with its middle at (-180, 0). This pulls it 52 mm to the left.
fn mid_pull() -> BrowserTab {
  tab = two_friends()
  begin_drag(tab, :mouse, [(-180.0, 0.0), (-232.0, 0.0)])
  tab
}

test "pulling back and letting go flicks the other way, at the price on the tag" {
  tab = mid_pull()
  expect tab.texts(css(".tag")) == ["−4 mm"]
  expect tab.attribute(css(".arrow"), "transform") == "rotate(0)"
  tab.pointer_up()
  wait_for_rest(tab)
  expect lengths(tab).starts_with("150 mm, 146 mm") and not is_unplayed(tab)

  // A 9 g finger at 880 mm/s sends 5.84 g off at 534 mm/s, which would slide 158.2 mm. It meets the
  // ink pot after 147.5, at x = -32.5, and bounces back by 0.725 squared of the rest, or 5.6 mm.
  // The contact may be noticed a tick late, which is worth 0.6 mm of that.
  (x, _) = placement_of(tab, "Red HB").replace("translate(", "").cut(' ')
  expect -38.2 <= (x.to_float() else panic("x isn't a number")) <= -37.5
}

test "a slanting pull aims the opposite way, however the desk is turned" {
  // Each is 40 mm back toward Red's end of the desk, and 30 mm to Red's left.
  (width, height, from, to) =
    each((1280, 800, (-180.0, 0.0), (-220.0, -30.0)), (390, 800, (0.0, 180.0), (-30.0, 220.0)))
  tab = two_friends()
  tab.resize(width, height)
  begin_drag(tab, :mouse, [from, to])
  expect readings(tab) == ["the middle", "37° right of HB", "38 of 100"]
}

test "the press chooses where the pencil is struck, and a click only picks it" {
  tab = two_friends()
  drag_along(tab, :mouse, [(-176.0, -74.0)])
  expect readings(tab)[0] == "100% to tip" and is_unplayed(tab)
  expect tab.attribute(css(".guide"), "transform") == "translate(-180.0 -69.5)"
}

test "a pull that's taken back flicks nothing" {
  tab = mid_pull()
  tab.point_at(desk(), -184.0, 2.0)
  expect tab.count(css(".arrow")) == 0
  tab.pointer_up()
  expect is_unplayed(tab)
}

test "Escape calls off a pull" {
  tab = mid_pull()
  tab.press("escape")
  tab.point_at(desk(), -250.0, 0.0)
  tab.pointer_up()
  expect is_unplayed(tab)
}

test "a pull is called off if the window changes size under it" {
  tab = mid_pull()
  tab.resize(900, 600)
  tab.pointer_up()
  expect is_unplayed(tab)
}

test "a rival's pencil can't be pulled" {
  tab = two_friends()
  drag_along(tab, :mouse, [(180.0, 0.0), (100.0, 0.0)])
  expect is_unplayed(tab)
}

test "a second finger doesn't disturb a pull, and an interrupted touch flicks nothing" {
  tab = two_friends()
  begin_drag(tab, :finger, [(-180.0, 0.0), (-232.0, 0.0)])
  tab.finger_down(desk(), -205.0, 120.0, finger: 2)
  tab.finger_move(desk(), -300.0, 120.0, finger: 2)
  tab.finger_up(finger: 2)
  expect tab.texts(css(".tag")) == ["−4 mm"]
  tab.cancel_touch()
  expect is_unplayed(tab) and tab.count(css(".tag")) == 0
}

test "on a phone the desk is upright, and Red pulls down to flick at Blue" {
  tab = two_friends()
  tab.resize(390, 800)
  expect not tab.overflows_horizontally(css("html"))
  begin_drag(tab, :finger, [(0.0, 180.0), (0.0, 360.0)])
  expect readings(tab) == ["the middle", "at Blue HB", "100 of 100"]
  tab.finger_up()
  expect lengths(tab).starts_with("150 mm, 110 mm")
}

test "a picked pencil can be aimed from anywhere, but no harder than it can pay for" {
  set_time_limit(120s)
  tab = two_friends()
  for strength in [100, 100, 60] {
    flick(tab, "Red HB", strength, spot: 100)
    flick(tab, "Blue HB", 1)
  }

  // It has paid 40, 40 and 12 mm, and so has 28 to spare.
  tab.click("Red HB")
  expect tab.attribute("Strength", "max") == "85"
  begin_drag(tab, :mouse, [(350.0, 250.0), (100.0, 250.0)])
  expect readings(tab)[2] == "85 of 85" and tab.texts(css("#bill")) == ["58 → 30 mm"]
  tab.pointer_up()
  tab.click("Flick")
  expect lengths(tab).starts_with("150 mm, 30 mm")
}

test "the computer's pencils can't be pulled while it's thinking" {
  tab = open_tab("/")
  flick(tab, "Red HB", 5)
  begin_drag(tab, :mouse, [(180.0, 0.0), (100.0, 0.0)])
  expect readings(tab).is_empty()
  tab.pointer_up()
  expect tab.is_visible("23 flicks until the bell")
}

test "on a phone that's on its side, a tap that slips six pixels only picks the pencil" {
  set_time_limit(120s)
  tab = two_friends()
  tab.resize(667, 320)
  drag_along(tab, :finger, [(-180.0, 0.0), (-180.0, 15.0)])
  expect is_unplayed(tab) and tab.is_visible("Flick")
}

test "on any screen, a finger that lifts near where it landed flicks nothing, and a pull does" {
  set_time_limit(240s)
  (width, height) = each((568, 280), (844, 390), (320, 500), (390, 700), (1280, 800))
  tab = two_friends()
  tab.resize(width, height)
  top = tab.bounding_box(css(".desk-top"))
  pixel = 640.0 / max(top.width, top.height)
  (x, y) = if height > width { (0.0, 180.0) } else { (-180.0, 0.0) }
  for (furthest, last) in [(9.0, 9.0), (60.0, -9.0), (20.0, 20.0)] {
    drag_along(tab, :finger, [(x, y), (x + furthest * pixel, y), (x, y + last * pixel)])
    expect is_unplayed(tab) == (last.abs() < 10.0)
  }
}

test "on a phone, a swipe up the bare desk only lines up the picked pencil's flick" {
  set_time_limit(120s)
  tab = two_friends()
  tab.resize(375, 667)
  drag_along(tab, :finger, [(0.0, 180.0)])
  drag_along(tab, :finger, [(100.0, 60.0), (100.0, -90.0)])
  expect is_unplayed(tab) and lengths(tab) == "150 mm, 150 mm, 150 mm, 150 mm, 150 mm, 150 mm"
  expect readings(tab) == ["the middle", "180° left of HB", "100 of 100"]
  expect is_in_view(tab, ".desk-top, [aria-label=Flick]", 667)
  tab.click("Flick")
  wait_for_rest(tab)
  expect news(tab)[1] == "Red HB paid 40 mm. Red HB fell off!"
}

test "no drag from out of a pencil's reach costs a turn, and each is left ready to flick" {
  set_time_limit(240s)
  (width, height, pointer) = each(
    (1280, 800, Pointer.mouse),
    (640, 800, Pointer.mouse),
    (375, 667, Pointer.finger),
    (320, 500, Pointer.finger),
    (667, 320, Pointer.finger),
  )
  tab = two_friends()
  tab.resize(width, height)
  tab.click("Red HB")

  // They begin just out of reach on each side of the pencil, on the ink pot, on a rival and on the
  // floor. The first ends on the pencil, and the second crosses it.
  gap = if pointer == :finger { 34.0 } else { 18.0 }
  for (x, y, along, across, aim) in [
    (-180.0 + gap, 0.0, -gap, 0.0, "at Blue HB"),
    (-180.0 - gap, 0.0, 90.0, 0.0, "180° left of HB"),
    (0.0, 0.0, 0.0, 150.0, "90° left of HB"),
    (180.0, 0.0, 0.0, -40.0, "90° right of HB"),
    (-345.0, 230.0, 70.0, -70.0, "135° right of HB"),
  ] {
    path = [(x, y), (x + along, y + across)]
    upright = path.map(((right, down)) => (down, -right))
    drag_along(tab, pointer, if height > width { upright } else { path })
    expect is_unplayed(tab)
    expect readings(tab)[..2] == ["the middle", aim] and tab.count(css(".arrow")) == 1
    expect is_in_view(tab, ".desk-top, [aria-label=Flick]", height)
  }
}
