import test_tabs { becomes_true, css, wait }
import ./helpers { held_placement, lengths, news, placement_of, start_duel, unplaced }

with test_tabs

test "the desk begins with its clutter, the opener's zone, and its 2B in hand at the usual place" {
  tab = unplaced("prefect", "red")
  expect news(tab)[0] == "Red to place 2B" and tab.count(css("[data-piece]")) == 5
  expect held_placement(tab) == "translate(-205.0 -138.0) rotate(-18.0)"
  zone = ["x", "y", "width", "height"].filter_map(name => tab.attribute(css(".zone"), name))
  expect zone == ["-320", "-210", "220", "420"]
  expect lengths(tab) == "waiting, waiting, waiting, waiting, waiting, waiting"
  expect tab.texts(css(".total")) == ["450 mm", "450 mm"]
  expect tab.count(css(".out, .halo, .hint")) == 0 and tab.is_disabled("Red 2B")
}

test "the computer tries its level's number of places, and puts one pencil down within 3 s" {
  (level, promised) = each(("daydreamer", 4), ("classmate", 20), ("prefect", 200))
  tab = unplaced(level, "blue")
  tab.set_frame_rate(2)
  expect news(tab) == ["Blue is thinking", "It’s finding a place for its 2B."]
  expect tab.count(css(".tried")) == promised and tab.attribute(css(".zone"), "x") == "100"
  wait(1s)
  intended = held_placement(tab)
  expect becomes_true(2s, () => news(tab)[0] == "Red to place 2B")
  wait(10s)
  expect lengths(tab) == "waiting, waiting, waiting, 150 mm, waiting, waiting"
  expect placement_of(tab, "Blue 2B") == intended and tab.count(css(".tried")) == 0
}

test "the computer's places vary from duel to duel" {
  var seen = Set<Text>()
  for _ in 0..3 {
    tab = unplaced("prefect", "blue")
    wait(3s)
    seen.add(placement_of(tab, "Blue 2B"))
  }

  expect seen.size == 3
}

test "a new duel drops the place that the computer was choosing" {
  tab = unplaced("prefect", "blue")
  wait(each(100ms, 1s))
  start_duel(tab, "Prefect")
  wait(5s)
  expect news(tab)[0] == "Red to flick" and tab.count(css(".tried, .zone, .in-hand")) == 0
}

test "against the computer, the opener places first and then flicks first" {
  set_time_limit(120s)
  first = each("red", "blue")
  tab = unplaced("classmate", first)
  for grade in ["2B", "HB", "2H"] {
    expect becomes_true(3s, () => news(tab)[0] == "Red to place {grade}")
    expect tab.count(css(".blue .waiting")) + Int(first == "blue")
      == tab.count(css(".red .waiting"))
    tab.press_in("Put down", "enter")
  }

  expect becomes_true(10s, () => news(tab)[0] == "Red to flick")
  expect tab.is_visible("{if first == "red" { 24 } else { 23 }} flicks until the bell")
}

test "after the computer has placed, Tab leads back to the controls" {
  tab = unplaced("classmate", "red")
  tab.press_in("Put down", "enter")
  wait(3s)
  tab.press("tab")
  expect tab.is_focused("Forward")
}

test "the notebook says how to move the pencil only on a person's turn" {
  tab = unplaced("prefect", "red")
  (notebook, hint) = (css(".notebook"), "Drag the pencil or tap the desk")
  expect tab.has_text(notebook, hint)
  tab.click("Put down")
  expect tab.is_visible("The computer is placing its pencil.") and not tab.has_text(notebook, hint)
  wait(3s)
  expect news(tab)[0] == "Red to place HB" and tab.has_text(notebook, hint)
}
