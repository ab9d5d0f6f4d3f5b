// The computer's turn, as it flicks and as it places.
import test_tabs { becomes_true, css, open_tab, wait }
import ./helpers {
  flick, held_placement, lengths, news, opponents, placement_of, start_duel, two_friends, unplaced,
  wait_for_rest,
}

with test_tabs

test "the computer shows its trials and its price, pays that, and hands the turn back" {
  tab = open_tab("/")
  start_duel(tab, "Classmate")
  expect opponents(tab) == ["Red: you", "Blue: Classmate"]
  flick(tab, "Red 2B", 30)
  expect news(tab)[0] == "Blue is thinking"
  expect tab.is_disabled("Blue HB") and tab.is_disabled("Red HB")
  expect becomes_true(3s, () => tab.count(css(".trial")) == 20)
  expect becomes_true(3s, () => tab.count(css(".tag")) == 1)
  price = tab.texts(css(".tag"))[0].replace("free", "0").replace("−", "").replace(" mm", "")
  expect becomes_true(3s, () => news(tab)[0] == "Blue flicks…")
  expect tab.texts(css(".blue .total")) == ["{450 - (price.to_int() else panic("no price"))} mm"]
  wait_for_rest(tab)
  expect news(tab)[0] == "Red to flick" and tab.count(css(".trial, .tag")) == 0
}

test "each level tries as many flicks as the dialog promises" {
  set_time_limit(120s)
  (level, promised) = each(("Daydreamer", 4), ("Classmate", 20), ("Prefect", 200))
  tab = two_friends()
  tab.click("New duel")
  expect tab.texts(css("[aria-label={level}] ~ span")) == ["The computer tries {promised} flicks"]
  tab.click(level)
  tab.click("Start")
  flick(tab, "Red 2B", 30)
  expect becomes_true(5s, () => tab.count(css(".trial")) == promised)
  expect becomes_true(1s, () => tab.count(css(".trial")) != promised)
  expect tab.count(css(".trial")) == 0 and tab.count(css(".tag")) == 1
}

test "a new duel drops whatever the computer was in the middle of" {
  set_time_limit(120s)
  tab = open_tab("/")
  flick(tab, "Red HB", 40)
  wait(each(700ms, 1500ms, 2100ms))
  start_duel(tab, "Prefect", desk: "Wet lunch")
  wait(5s)
  expect news(tab) == ["Red to flick", "Knock the computer’s pencils off the desk."]
  expect lengths(tab) == "150 mm, 150 mm, 150 mm, 150 mm, 150 mm, 150 mm"
  expect tab.count(css(".trial, .tag")) == 0 and tab.count(css("[data-piece=apple]")) == 2
}

test "the computer tries its level's number of places, and puts one pencil down within 3 s" {
  (level, promised) = each(("daydreamer", 4), ("classmate", 20), ("prefect", 200))
  tab = unplaced(level, "blue")
  tab.set_frame_rate(2)
  expect news(tab) == ["Blue is thinking", "It’s finding a place for its 2B."]
  expect tab.count(css(".tried")) == promised and tab.attribute(css(".zone"), "x") == "100"
  wait(1s)
  intended = held_placement(tab)
  expect becomes_true(2s, () => news(tab)[0] == "Red to place 2B")
  wait(10s)
  expect lengths(tab) == "waiting, waiting, waiting, 150 mm, waiting, waiting"
  expect placement_of(tab, "Blue 2B") == intended and tab.count(css(".tried")) == 0
}

test "the computer's places vary from duel to duel" {
  var seen = Set<Text>()
  for _ in 0..3 {
    tab = unplaced("prefect", "blue")
    wait(3s)
    seen.add(placement_of(tab, "Blue 2B"))
  }

  expect seen.size == 3
}

test "a new duel drops the place that the computer was choosing" {
  tab = unplaced("prefect", "blue")
  wait(each(100ms, 1s))
  start_duel(tab, "Prefect")
  wait(5s)
  expect news(tab)[0] == "Red to flick" and tab.count(css(".tried, .zone, .in-hand")) == 0
}

test "against the computer, the opener places first and then flicks first" {
  set_time_limit(120s)
  first = each("red", "blue")
  tab = unplaced("classmate", first)
  for grade in ["2B", "HB", "2H"] {
    expect becomes_true(3s, () => news(tab)[0] == "Red to place {grade}")
    expect tab.count(css(".blue .waiting")) + Int(first == "blue")
      == tab.count(css(".red .waiting"))
    tab.press_in("Put down", "enter")
  }

  expect becomes_true(10s, () => news(tab)[0] == "Red to flick")
  expect tab.is_visible("{if first == "red" { 24 } else { 23 }} flicks until the bell")
}

test "after the computer has placed, Tab leads back to the controls" {
  tab = unplaced("classmate", "red")
  tab.press_in("Put down", "enter")
  wait(3s)
  tab.press("tab")
  expect tab.is_focused("Forward")
}

test "the notebook says how to move the pencil only on a person's turn" {
  tab = unplaced("prefect", "red")
  (notebook, hint) = (css(".notebook"), "Drag the pencil or tap the desk")
  expect tab.has_text(notebook, hint)
  tab.click("Put down")
  expect tab.is_visible("The computer is placing its pencil.") and not tab.has_text(notebook, hint)
  wait(3s)
  expect news(tab)[0] == "Red to place HB" and tab.has_text(notebook, hint)
}
