import test_tabs { BrowserTab, becomes_true, css, open_blank_tab, open_tab, wait }
import ./helpers {
  drag_along, flick, is_in_view, is_unplayed, lengths, news, scene, start_duel, throw_duel,
  two_friends, written_save,
}

with test_tabs

fn result_of(tab: BrowserTab) -> List<Text> {
  wait(2s)
  tab.texts(css(".photo h2, .photo p"))
}

fn dawdle(tab: BrowserTab, rounds: Int) {
  for _ in 0..rounds {
    flick(tab, "Red HB", 1)
    flick(tab, "Blue HB", 1)
  }
}

test "at the bell the survivors line up by height, and length settles a tie" {
  tab = two_friends()
  flick(tab, "Red HB", 40)
  flick(tab, "Blue HB", 31)
  flick(tab, "Red 2B", 60, swerve: -180)
  flick(tab, "Blue 2H", 80, swerve: -180)
  dawdle(tab, 10)
  expect result_of(tab) == [
    "Blue wins!",
    "The bell rang at 2 each, so it went to length: 299 mm against 296 mm.",
    "Absent: Red 2B, Blue 2H.",
  ]
  expect tab.texts(css(".photo .name")) == ["Red 2H", "Blue 2B", "Blue HB", "Red HB"]
  expect tab.texts(css(".photo .height")) == ["150 mm", "150 mm", "149 mm", "146 mm"]
  last = css(".photo [transform='translate(57)'] .survivor:not(.cheering) .standing")
  expect tab.attribute(last, "transform") == "translate(0 -73) rotate(-90)"
}

test "the same flick costs a 2H less than a 2B, which can settle the duel" {
  tab = two_friends()
  flick(tab, "Red 2H", 40)
  flick(tab, "Blue 2B", 40)
  dawdle(tab, 11)
  expect result_of(tab)[..2]
    == ["Red wins!", "The bell rang at 3 each, so it went to length: 447 mm against 445 mm."]
  expect tab.texts(css(".photo .name"))[4..] == ["Red 2H", "Blue 2B"]
  expect tab.texts(css(".photo .height"))[4..] == ["147 mm", "145 mm"]
  expect tab.name_of(css(".photo > svg"))
    == "Survivors: Red 2B, 150 mm; Red HB, 150 mm; "
      + "Blue HB, 150 mm; Blue 2H, 150 mm; Red 2H, 147 mm; Blue 2B, 145 mm"
}

test "at the bell the side with more pencils wins" {
  tab = two_friends()
  dawdle(tab, 11)
  flick(tab, "Red HB", 40)
  flick(tab, "Blue 2H", 60, swerve: -180)
  expect result_of(tab)
    == ["Red wins!", "The bell rang with 3 pencils standing against 2.", "Absent: Blue 2H."]
}

test "a duel in which nothing happens is a draw" {
  tab = two_friends()
  dawdle(tab, 12)
  expect result_of(tab) == [
    "It’s a draw",
    "The bell rang at 3 each, so it went to length: 450 mm against 450 mm.",
    "All present.",
  ]
}

test "a side with no pencils has lost, and a rematch has new ones and the other side first" {
  tab = two_friends()
  start_duel(tab, "A friend", desk: "Wet lunch")
  for grade in ["2B", "HB", "2H"] {
    flick(tab, "Red HB", 1)
    flick(tab, "Blue {grade}", 60, swerve: -180)
  }

  expect result_of(tab)[..2] == ["Red wins!", "Blue has no pencils left."]
  expect tab.is_disabled("Red HB")
  tab.click("Rematch, with Blue first")
  expect news(tab)[0] == "Blue to flick" and tab.count(css(".photo, .fallen")) == 0
  expect tab.count(css("[data-piece=apple]")) == 2
  expect lengths(tab) == "150 mm, 150 mm, 150 mm, 150 mm, 150 mm, 150 mm"
}

// A rematch that Blue has opened with one flick.
fn opened_by_blue() -> BrowserTab {
  tab = two_friends()
  throw_duel(tab)
  wait(2s)
  tab.click("Rematch, with Blue first")
  expect news(tab)[0] == "Blue to flick"
  flick(tab, "Blue HB", 1)
  tab
}

test "after a duel that Blue opened, the rematch has Red first" {
  tab = opened_by_blue()
  throw_duel(tab)
  wait(2s)
  tab.click("Rematch, with Red first")
  expect news(tab)[0] == "Red to flick" and is_unplayed(tab)
}

test "in the middle of a duel that Blue opened, New duel has Red first" {
  tab = opened_by_blue()
  flick(tab, "Red HB", 1)
  tab.click("New duel")
  tab.click("Start")
  expect news(tab)[0] == "Red to flick" and is_unplayed(tab)
}

test "the computer plays a duel to its end, and opens the rematch" {
  set_time_limit(120s)
  tab = open_tab("/")
  tab.set_frame_rate(10)
  while news(tab)[0] != "Pencils down!" {
    name = ["Red 2B", "Red HB", "Red 2H"].first_where(label => tab.is_enabled(label))
    flick(tab, name else panic("Red has nothing to flick"), 70, swerve: -180)
    expect becomes_true(10s, () => not news(tab)[0].starts_with("Blue"))
  }

  expect result_of(tab)[0] == "Blue wins!"
  tab.click("Rematch, with Blue first")
  expect becomes_true(10s, () => news(tab)[0] == "Red to flick")
  expect tab.is_visible("23 flicks until the bell")
}

test "on a phone, the result is on the screen after a duel that's played with the sliders" {
  set_time_limit(120s)
  tab = two_friends()
  tab.resize(390, 700)
  tab.set_frame_rate(10)
  for grade in ["2B", "HB", "2H"] {
    flick(tab, "Red HB", 1)
    flick(tab, "Blue {grade}", 60, swerve: -180)
  }

  expect result_of(tab)[0] == "Red wins!" and tab.bounding_box(css(".photo")).y >= 0.0
}

test "after the end, the notebook says so in place of its instructions and its countdown" {
  tab = two_friends()
  notebook = css(".notebook")
  expect tab.has_text(notebook, "How to flick") and tab.has_text(notebook, "until the bell")
  expect not tab.is_visible("The duel is over")
  is_at_bell = each(false, true)
  if is_at_bell { dawdle(tab, 12) } else { throw_duel(tab) }
  expect tab.is_visible("The duel is over") and tab.is_visible("Time’s up") == is_at_bell
  expect not tab.has_text(notebook, "How to flick") and not tab.has_text(notebook, "until the bell")
}

test "the result can be put aside to see the whole desk, where nothing can be flicked" {
  set_time_limit(120s)
  (width, height) = each((1280, 800), (375, 667), (667, 320))
  tab = two_friends()
  tab.resize(width, height)
  tab.set_frame_rate(10)
  throw_duel(tab)
  expect result_of(tab)[0] == "Blue wins!" and not tab.is_visible("Show the result")
  ended = scene(tab)
  tab.click("See the desk")
  expect result_of(tab).is_empty() and is_in_view(tab, ".desk-top, .controls button", height)

  // This pulls from where Blue's 2B lies, which is elsewhere in the upright picture.
  (x, y) = if width < height { (138.0, -205.0) } else { (205.0, 138.0) }
  drag_along(tab, :mouse, [(x, y), (0.0, 0.0)])
  expect tab.is_disabled("Blue 2B") and scene(tab) == ended
  tab.click("Show the result")
  expect tab.is_visible("Blue wins!") and is_in_view(tab, ".photo > *", height)
}

test "the keyboard can put the result aside and bring it back, and the next duel's shows anyway" {
  tab = two_friends()
  throw_duel(tab)
  wait(2s)
  tab.press_in("See the desk", "enter")
  expect tab.is_focused("Show the result")
  tab.press("enter")
  expect tab.is_focused("Rematch, with Blue first")
  tab.press_in("See the desk", "enter")
  start_duel(tab, "A friend")
  throw_duel(tab)
  expect result_of(tab)[0] == "Blue wins!"
}

// Red 2H and Blue 2B at strength 40, and then the HBs in turn at strength 1.
fn all_but_the_last_flick() -> Text {
  nudges = List.filled_by(21, turn => if turn % 2 == 0 { (1, 0, 0, 1) } else { (4, 0, 180, 1) })
  written_save(:latest, [(2, 0, 340, 40), (3, 0, 200, 40)] + nudges)
}

fn scroll_until_in_view(tab: BrowserTab, selector: Str, height: Int) {
  for _ in 0..20 {
    if is_in_view(tab, selector, height) { return }
    tab.scroll_by(css(".photo"), 0.0, 30.0)
  }

  expect is_in_view(tab, selector, height)
}

test "on a small phone, the verdict shows, and the lineup and both buttons can be scrolled to" {
  set_time_limit(120s)
  (width, height) =
    each((844, 390), (667, 375), (667, 320), (568, 320), (412, 380), (320, 460), (320, 240))
  tab = open_blank_tab()
  tab.add_touch_screen()
  tab.resize(width, height)
  tab.store(:local, "duel", all_but_the_last_flick())
  tab.visit("/")
  tab.set_frame_rate(10)
  flick(tab, "Blue HB", 1)
  expect result_of(tab)[0] == "Red wins!" and is_in_view(tab, "#verdict", height)
  expect tab.bounding_box(css(".photo .wall")).height >= 160.0
  expect tab.texts(css(".photo .name"))[4..] == ["Red 2H", "Blue 2B"]
  expect tab.texts(css(".photo .height"))[4..] == ["147 mm", "145 mm"]
  for part in [".photo .wall", ".photo button"] { scroll_until_in_view(tab, part, height) }
  tab.tap("Rematch, with Blue first")
  expect news(tab)[0] == "Blue to flick" and is_in_view(tab, ".news strong, .desk-top", height)
}
