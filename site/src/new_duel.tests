import test_tabs { css, open_tab }
import ./helpers { hold_at, is_in_view, readings, start_duel }

with test_tabs

test "New duel starts on the present duel's choice, and the pencil in hand at its usual place" {
  tab = open_tab("/")
  tab.click("New duel")
  expect tab.is_checked("Usual places")
  tab.click("Place your own")
  tab.click("Start")
  hold_at(tab, 10, 20, 30)
  tab.click("New duel")
  expect tab.is_checked("Place your own")
  tab.click("Cancel")
  expect readings(tab) == ["10 mm", "20 mm right", "30° right"]
  tab.click("New duel")
  tab.click("Start")
  expect readings(tab) == ["115 mm", "138 mm left", "18° left"]
}

test "a flick that's half set up outlasts Cancel, but not a new duel" {
  tab = open_tab("/")
  tab.click("Red HB")
  tab.click("New duel")
  tab.click("A friend")
  tab.click("Cancel")
  expect tab.is_visible("Flick") and tab.is_visible("Blue: Daydreamer")
  start_duel(tab, "A friend")
  expect not tab.is_visible("Flick")
}

test "on a 375 by 667 phone, all of New duel is in view" {
  tab = open_tab("/")
  tab.resize(375, 667)
  tab.click("New duel")
  dialog = tab.bounding_box(css("dialog"))
  expect is_in_view(tab, "dialog button", (dialog.y + dialog.height).to_int_clamped(0, 667))
}
