// These measure the picture on the screen, so they also cover the camera and the style sheets.
import test_tabs { BrowserTab, css }
import ./helpers { flick, is_in_view, news, start_duel, two_friends, wait_for_rest }
import ./rules/vector { Vector }

with test_tabs

fn dot_of(tab: BrowserTab, name: Str) -> Vector {
  box = tab.bounding_box(css("[data-piece='{name}'] .balance-point"))
  Vector { x: box.x + box.width / 2.0, y: box.y + box.height / 2.0 }
}

// The two HBs start 360 mm apart.
fn pixels_a_millimeter(tab: BrowserTab) -> F64 {
  (dot_of(tab, "Blue HB") - dot_of(tab, "Red HB")).length() / 360.0
}

fn pixels_inside_edge(tab: BrowserTab, name: Str) -> F64 {
  (top, dot) = (tab.bounding_box(css(".desk-top")), dot_of(tab, name))
  across = min(dot.x - top.x, top.x + top.width - dot.x)
  min(across, min(dot.y - top.y, top.y + top.height - dot.y))
}

fn flick_toward(tab: BrowserTab, name: Str, heading: Int, strength: Int) {
  tab.click(name)
  arrow = tab.attribute(css(".arrow"), "transform") else panic("there's no arrow")
  bearing = arrow.replace("rotate(", "").replace(")", "").to_int() else panic("it has no heading")
  tab.type("Aim", "{(heading - bearing + 180).floor_mod(360) - 180}")
  tab.type("Strength", "{strength}")
  tab.click("Flick")
  wait_for_rest(tab)
}

test "a pencil falls within a millimeter of where its dot crosses any edge that's drawn" {
  set_time_limit(240s)
  (width, height) = each((1280, 800), (390, 800))

  // A free flick slides a new pencil 0.0968 mm times the square of its strength. So these take the
  // HBs 139.2 of the 140 mm to the desk's ends, and the 2Bs 71.4 of the 72 mm to its sides.
  (grade, heading, strengths): (Str, Int, List<Int>) =
    each(("HB", 180, [30, 23, 3]), ("2B", 270, [27, 3]))
  tab = two_friends()
  tab.resize(width, height)
  tab.set_frame_rate(10)
  millimeter = pixels_a_millimeter(tab)
  pencils = [("Red {grade}", heading), ("Blue {grade}", heading - 180)]
  for strength in strengths {
    for (name, outward) in pencils { flick_toward(tab, name, outward, strength) }
  }

  for (name, outward) in pencils {
    fallen = css(".fallen[data-piece='{name}']")
    expect 0.0 < pixels_inside_edge(tab, name) / millimeter < 1.0 and tab.count(fallen) == 0
    flick_toward(tab, name, outward, 3)
    expect tab.count(fallen) == 1
  }
}

test "pencils and clutter are drawn at their real sizes, with a pencil's dot in its middle" {
  tab = two_friends()
  start_duel(tab, "A friend", desk: "Wet lunch")
  millimeter = pixels_a_millimeter(tab)
  pencil = tab.bounding_box(css("[data-piece='Red HB'] .pencil-art"))
  expect (pencil.height / millimeter).is_near(150.0, 0.5)
  expect (pencil.width / millimeter).is_near(11.0, 0.5)
  middle = Vector { x: pencil.x + pencil.width / 2.0, y: pencil.y + pencil.height / 2.0 }
  expect (dot_of(tab, "Red HB") - middle).length() / millimeter < 0.5
  [apple, _] = tab.bounding_boxes(css("[data-piece=apple] > g")) else panic("there are two apples")
  expect (apple.width / millimeter).is_near(68.0, 0.5)
}

fn expect_clear_news(tab: BrowserTab, lines: [Text], width: Int, height: Int) {
  expect news(tab) == lines and is_in_view(tab, ".news > *", height)
  for line in tab.bounding_boxes(css(".news > *")) {
    expect 0.0 <= line.x and line.x + line.width <= F64(width)
    expect tab.bounding_boxes(css(".masthead > *, .desk-top, .notebook"))
      .all(other => not line.overlaps(other))
  }

  expect not tab.overflows_horizontally(css("html"))
}

test "in a small, wide window, the whole desk shows, the news is clear, and the controls work" {
  set_time_limit(120s)
  (width, height) = each((412, 380), (393, 360), (360, 330), (426, 240), (568, 320), (320, 240))
  tab = two_friends()
  tab.resize(width, height)
  tab.set_frame_rate(10)
  expect tab.bounding_box(css(".desk-top")).width >= 200.0 and is_in_view(tab, ".desk-top", height)
  expect_clear_news(
    tab,
    ["Red to flick", "Knock the other side’s pencils off the desk."],
    width,
    height,
  )
  flick(tab, "Red HB", 40)
  expect is_in_view(tab, ".desk-top", height)
  expect_clear_news(tab, ["Blue to flick", "Red HB paid 4 mm."], width, height)
  start_duel(tab, "A friend", opening: "Place your own")
  expect_clear_news(
    tab,
    ["Red to place 2B", "Move it in your zone, and press Put down."],
    width,
    height,
  )
  tab.click("Put down")
  expect news(tab)[0] == "Blue to place 2B"
}
