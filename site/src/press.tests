// Where a press that aims and a press that places are meant to differ. test/mouse_buttons.py tries
// the mouse's other buttons.
import test_tabs { BrowserTab }
import ./helpers {
  begin_drag, desk, drag_along, hold_at, is_unplayed, news, readings, two_friends,
  two_friends_placing,
}

with test_tabs

type Upset = blur | resize | escape

fn upset(tab: BrowserTab, kind: Upset) {
  match kind {
    // The window loses the focus when that's moved back from the page's first control.
    :blur => tab.press_in("New duel", "shift+tab")
    :resize => tab.resize(1200, 800)
    :escape => tab.press("escape")
  }
}

test "a drag of 11 mm only picks a pencil, and one of 13 flicks it" {
  tab = two_friends()
  drag_along(tab, :mouse, [(-180.0, 0.0), (-191.0, 0.0)])
  expect readings(tab)[2] == "30 of 100" and is_unplayed(tab)
  drag_along(tab, :mouse, [(-180.0, 0.0), (-193.0, 0.0)])
  expect news(tab)[1] == "That flick was free." and tab.is_visible("23 flicks until the bell")
}

test "beside the pencil in hand, a drag of 4 mm is a tap, and one of 6 carries it" {
  tab = two_friends_placing()
  for (end, across) in [(19.0, "15 mm right"), (21.0, "6 mm right")] {
    hold_at(tab, 100, 0, 0)
    drag_along(tab, :mouse, [(-220.0, 15.0), (-220.0, end)])
    expect readings(tab)[1] == across
  }
}

test "a loss of focus, a resize or Escape calls off a pull, and leaves no pencil picked" {
  tab = two_friends()
  begin_drag(tab, :mouse, [(-180.0, 0.0), (-232.0, 0.0)])
  expect not tab.is_visible("How to flick")
  upset(tab, each(Upset.all))
  tab.pointer_up()
  expect tab.is_visible("How to flick") and is_unplayed(tab)
}

test "a flick that's set by the sliders outlasts a loss of focus or a resize, but not Escape" {
  tab = two_friends()
  tab.click("Red HB")
  tab.type("Strength", "60")
  upset(tab, each(Upset.blur, Upset.resize))
  expect readings(tab)[2] == "60 of 100"
  upset(tab, :escape)
  expect readings(tab).is_empty() and tab.is_visible("How to flick")
}

test "a loss of focus or a resize ends a drag of the pencil in hand, but Escape lets it go on" {
  kind = each(Upset.all)
  tab = two_friends_placing()
  begin_drag(tab, :mouse, [(-205.0, -138.0), (-220.0, -100.0)])
  upset(tab, kind)
  tab.point_at(desk(), -260.0, -50.0)
  tab.pointer_up()
  expect readings(tab) == match kind {
    :blur | :resize => ["100 mm", "100 mm left", "18° left"]
    :escape => ["60 mm", "50 mm left", "18° left"]
  }
}
