import test_tabs { becomes_true, css, open_tab, wait }
import ./helpers { flick, lengths, news, opponents, start_duel, two_friends, wait_for_rest }

with test_tabs

test "the computer shows its trials and its price, pays that, and hands the turn back" {
  tab = open_tab("/")
  start_duel(tab, "Classmate")
  expect opponents(tab) == ["Red: you", "Blue: Classmate"]
  flick(tab, "Red 2B", 30)
  expect news(tab)[0] == "Blue is thinking"
  expect tab.is_disabled("Blue HB") and tab.is_disabled("Red HB")
  expect becomes_true(3s, () => tab.count(css(".trial")) == 20)
  expect becomes_true(3s, () => tab.count(css(".tag")) == 1)
  price = tab.texts(css(".tag"))[0].replace("free", "0").replace("−", "").replace(" mm", "")
  expect becomes_true(3s, () => news(tab)[0] == "Blue flicks…")
  expect tab.texts(css(".blue .total")) == ["{450 - (price.to_int() else panic("no price"))} mm"]
  wait_for_rest(tab)
  expect news(tab)[0] == "Red to flick" and tab.count(css(".trial, .tag")) == 0
}

test "each level tries as many flicks as the dialog promises" {
  set_time_limit(120s)
  (level, promised) = each(("Daydreamer", 4), ("Classmate", 20), ("Prefect", 200))
  tab = two_friends()
  tab.click("New duel")
  expect tab.texts(css("[aria-label={level}] ~ span")) == ["The computer tries {promised} flicks"]
  tab.click(level)
  tab.click("Start")
  flick(tab, "Red 2B", 30)
  expect becomes_true(5s, () => tab.count(css(".trial")) == promised)
  expect becomes_true(1s, () => tab.count(css(".trial")) != promised)
  expect tab.count(css(".trial")) == 0 and tab.count(css(".tag")) == 1
}

test "a new duel drops whatever the computer was in the middle of" {
  set_time_limit(120s)
  tab = open_tab("/")
  flick(tab, "Red HB", 40)
  wait(each(700ms, 1500ms, 2100ms))
  start_duel(tab, "Prefect", desk: "Wet lunch")
  wait(5s)
  expect news(tab) == ["Red to flick", "Knock the computer’s pencils off the desk."]
  expect lengths(tab) == "150 mm, 150 mm, 150 mm, 150 mm, 150 mm, 150 mm"
  expect tab.count(css(".trial, .tag")) == 0 and tab.count(css("[data-piece=apple]")) == 2
}

test "a flick that's half set up outlasts Cancel, but not a new duel" {
  tab = open_tab("/")
  tab.click("Red HB")
  tab.click("New duel")
  tab.click("A friend")
  tab.click("Cancel")
  expect tab.is_visible("Flick") and tab.is_visible("Blue: Daydreamer")
  start_duel(tab, "A friend")
  expect not tab.is_visible("Flick")
}

test "sharpening leaves shavings, a knock flashes, and a new duel has a clean desk" {
  tab = open_tab("/")
  flick(tab, "Red HB", 60)
  expect tab.count(css(".shaving")) == 3 and tab.count(css(".flash")) == 1
  start_duel(tab, "A friend")
  flick(tab, "Red HB", 30)
  expect tab.count(css(".shaving, .flash")) == 0
}
