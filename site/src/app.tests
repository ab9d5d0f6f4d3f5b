import test_tabs { css, open_tab, role, wait }
import ./helpers { flick, news, placement_of, start_duel, two_friends_placing, wait_for_rest }

with test_tabs

test "the page opens on a desk with six pencils and its clutter" {
  tab = open_tab("/")
  expect tab.count(css("[data-piece]")) == 11
  expect placement_of(tab, "Red HB") == "translate(-180.0 0.0) rotate(-90.0)"
  expect placement_of(tab, "Blue 2B") == "translate(205.0 138.0) rotate(162.0)"
}

test "the README's first flick goes as it says" {
  tab = open_tab("/")
  start_duel(tab, "A friend", desk: "Maths", opening: "Usual places")
  expect news(tab)[0] == "Red to flick"
  tab.click("Red HB")
  tab.type("Strength", "40")
  expect tab.texts(css("#price")) == ["−4 mm"]
  tab.click("Flick")
  wait_for_rest(tab)
  expect news(tab) == ["Blue to flick", "Red HB paid 4 mm."] and tab.count(css(".flash")) == 1
  expect tab.is_visible("23 flicks until the bell")
}

test "the sound stays off after a reload" {
  tab = open_tab("/")
  expect tab.attribute("Sound", "aria-pressed") == "true"
  tab.click("Sound")
  tab.reload()
  expect tab.attribute("Sound", "aria-pressed") == "false"
}

test "the pull is demonstrated until the first flick" {
  tab = open_tab("/")
  expect tab.count(css(".hint")) == 1
  flick(tab, "Red HB", 5)
  expect tab.count(css(".hint")) == 0
}

test "the demonstration outlasts a reload, makes way for a picked pencil, and ends with New duel" {
  tab = open_tab("/")
  hint = css(".hint text")
  expect tab.texts(hint) == ["Pull back,", "then let go"]
  tab.reload()
  expect tab.texts(hint) == ["Pull back,", "then let go"]
  tab.click("Red HB")
  expect tab.count(hint) == 0
  tab.press("escape")
  expect tab.texts(hint) == ["Pull back,", "then let go"]
  tab.click("New duel")
  tab.click("Start")
  expect tab.count(hint) == 0
  tab.reload()
  expect tab.count(hint) == 0
}

test "clicking and typing at random breaks nothing" {
  set_time_limit(120s)
  open_tab("/").run_random_steps(60)
}

test "clicking and typing at random breaks nothing while pencils are being placed" {
  set_time_limit(120s)
  two_friends_placing().run_random_steps(60)
}

test "the keyboard can find out what each icon is for" {
  (previous, name) = each(("New duel", "Rules"), ("Rules", "Sound"))
  tab = open_tab("/")
  tab.press_in(previous, "tab")
  wait(1s)
  expect tab.texts(role(:tooltip)) == [name]
}
