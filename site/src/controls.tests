import test_tabs { css }
import ./helpers {
  drag_along, flick, lengths, news, placement_of, readings, scene, two_friends, wait_for_rest,
}

with test_tabs

test "the price that's quoted is the price that's paid" {
  tab = two_friends()
  tab.click("Red HB")
  expect readings(tab) == ["the middle", "at Blue HB", "30 of 100"]
  expect tab.texts(css("#bill, #price")) == ["150 → 150 mm", "free"]
  tab.type("Strength", "40")
  expect tab.texts(css("#bill, #price")) == ["150 → 146 mm", "−4 mm"]
  tab.click("Flick")
  wait_for_rest(tab)
  expect lengths(tab) == "150 mm, 146 mm, 150 mm, 150 mm, 150 mm, 150 mm"
  expect tab.texts(css(".total")) == ["446 mm", "450 mm"]
  expect news(tab) == ["Blue to flick", "Red HB paid 4 mm."]
  expect tab.is_visible("23 flicks until the bell") and tab.count(css(".bell .spent")) == 1

  // The tip is drawn half of 146 mm from the balance point.
  expect tab.count(css("[data-piece='Red HB'] .pencil-art > [transform='translate(73)']")) == 1
}

test "the tag, the Flick button and the bill give each pencil's own price" {
  tab = two_friends()
  side = each("Red", "Blue")
  if side == "Blue" { flick(tab, "Red HB", 1) }
  for (grade, prices, bill) in [
    ("2B", ["free", "−5 mm", "−15 mm", "−50 mm"], "150 → 100 mm"),
    ("HB", ["free", "−4 mm", "−12 mm", "−40 mm"], "150 → 110 mm"),
    ("2H", ["free", "−3 mm", "−9 mm", "−30 mm"], "150 → 120 mm"),
  ] {
    tab.click("{side} {grade}")
    for i, strength in [30, 40, 60, 100] {
      tab.type("Strength", "{strength}")
      expect tab.texts(css(".tag, #price")) == [prices[i], prices[i]]
    }

    expect tab.texts(css("#bill")) == [bill]
  }
}

test "a price that had to be rounded is paid just as it's quoted" {
  (name, strength, paid) = each(("Red 2B", 31, 2), ("Red 2H", 31, 1), ("Red 2H", 37, 2))
  tab = two_friends()
  tab.click(name)
  tab.type("Strength", "{strength}")
  expect tab.texts(css(".tag, #bill, #price"))
    == ["−{paid} mm", "150 → {150 - paid} mm", "−{paid} mm"]
  tab.click("Flick")
  expect news(tab)[1] == "{name} paid {paid} mm."
}

test "each pencil pays by its grade, and a reload shows the same scene" {
  tab = two_friends()
  for (name, strength, paid) in [
    ("Red 2B", 40, 5), ("Blue 2H", 50, 6), ("Red 2B", 50, 10), ("Blue HB", 40, 4),
  ] {
    flick(tab, name, strength)
    expect news(tab)[1] == "{name} paid {paid} mm."
  }

  expect lengths(tab) == "135 mm, 150 mm, 150 mm, 150 mm, 146 mm, 144 mm"
  expect tab.texts(css(".total")) == ["435 mm", "440 mm"]
  played = scene(tab)
  tab.reload()
  expect scene(tab) == played
}

test "at full strength a 2B is too light to knock Blue's HB off, but at 90 it isn't" {
  (strength, report) =
    each((100, "Red 2B paid 50 mm. Red 2B fell off!"), (90, "Red 2B paid 40 mm. Blue HB fell off!"))
  tab = two_friends()
  flick(tab, "Red 2B", strength, swerve: 10)
  expect news(tab)[1] == report
}

test "a worn 2B can flick only as hard as it can pay for at its own price" {
  tab = two_friends()
  for (strength, spot) in [(100, 100), (90, -100)] {
    flick(tab, "Red 2B", strength, spot: spot)
    flick(tab, "Blue HB", 1)
  }

  // It has 30 mm to spare, which would buy an HB strength 87.
  tab.click("Red 2B")
  expect tab.attribute("Strength", "max") == "79"
  tab.type("Strength", "79")
  expect readings(tab)[2] == "79 of 79" and tab.texts(css("#bill")) == ["60 → 30 mm"]
  tab.click("Flick")
  expect lengths(tab).starts_with("30 mm")
}

test "only the side to play can pick a pencil, and nobody can while one is sliding" {
  tab = two_friends()
  expect tab.is_enabled("Red 2B") and tab.is_disabled("Blue 2B")
  tab.click("Red 2B")
  tab.click("Flick")
  expect tab.is_disabled("Red 2B") and tab.is_disabled("Blue 2B") and not tab.is_visible("Flick")
  wait_for_rest(tab)
  expect tab.is_disabled("Red 2B") and tab.is_enabled("Blue 2B")
}

test "a pencil that goes over the edge is out, and its length no longer counts" {
  tab = two_friends()
  flick(tab, "Red HB", 60, swerve: -180)
  expect news(tab) == ["Blue to flick", "Red HB paid 12 mm. Red HB fell off!"]
  expect tab.attribute(css(".fallen"), "data-piece") == "Red HB"
  flick(tab, "Blue HB", 5)
  expect news(tab) == ["Red to flick", "That flick was free."]
  expect lengths(tab) == "150 mm, fell, 150 mm, 150 mm, 150 mm, 150 mm"
  expect tab.texts(css(".total")) == ["300 mm", "450 mm"] and tab.is_disabled("Red HB")
}

test "turns can be played from the keyboard" {
  tab = two_friends()
  tab.press_in("Red 2B", "enter")
  expect tab.is_focused("Aim")
  tab.press("left")
  tab.press_in("Strike", "right")
  expect readings(tab) == ["1% to tip", "1° left of HB", "30 of 100"]
  tab.press("enter")
  wait_for_rest(tab)
  tab.press("tab")
  expect tab.is_focused("Blue 2B")
}

test "a flick ends in the same place at any frame rate" {
  (smooth, jerky) = (two_friends(), two_friends())
  jerky.set_frame_rate(13)
  flick(smooth, "Red 2B", 55, swerve: -15)
  flick(jerky, "Red 2B", 55, swerve: -15)
  expect placement_of(smooth, "Red 2B") == placement_of(jerky, "Red 2B")
}

test "the outline on the desk shows where a gentle flick will stop, and warns of a fall" {
  tab = two_friends()
  tab.click("Red 2B")
  tab.type("Aim", "-110")
  tab.type("Strength", "50")
  expect tab.count(css(".ending.falls")) == 1
  tab.click("Red HB")
  tab.type("Strike", "20")
  promised = tab.attribute(css(".ending.rests"), "transform")
  tab.click("Flick")
  wait_for_rest(tab)
  expect promised == placement_of(tab, "Red HB")
}

test "the arrow points where the flick will go, and the band is as long as it's strong" {
  tab = two_friends()
  tab.click("Red HB")
  tab.type("Aim", "25")
  tab.type("Strength", "70")
  expect readings(tab)[1] == "25° right of HB"
  expect tab.attribute(css(".arrow"), "transform") == "rotate(25)"
  expect tab.attribute(css(".arrow .finger"), "cx") == "-82"
}

test "a double click on a pencil in the notebook only picks it, whatever scrolls under the pointer" {
  set_time_limit(120s)
  (width, height) = each((390, 700), (667, 320))
  tab = two_friends()
  tab.resize(width, height)
  for name in ["Red 2B", "Red HB", "Red 2H"] {
    tab.double_click(name)
    expect tab.is_visible("24 flicks until the bell")
    expect tab.bounding_box("Flick").y < F64(height)
  }
}

test "pressing the picked pencil again keeps its aim and strength, and another starts afresh" {
  tab = two_friends()
  tab.click("Red HB")
  tab.type("Strike", "20")
  tab.type("Aim", "25")
  tab.type("Strength", "70")
  tab.click("Red HB")
  expect readings(tab) == ["20% to tip", "25° right of HB", "70 of 100"]
  drag_along(tab, :mouse, [(-180.0, -34.75)])
  expect readings(tab) == ["50% to tip", "25° right of HB", "70 of 100"]
  tab.click("Red 2B")
  expect readings(tab) == ["the middle", "at Blue HB", "30 of 100"]
}
