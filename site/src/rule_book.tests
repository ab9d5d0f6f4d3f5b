import test_tabs { css, open_tab, role }

with test_tabs

test "the rules give the prices" {
  tab = open_tab("/")
  tab.click("Rules")
  expect tab.has_text(role(:dialog), "Soft lead wears faster")
  expect tab.texts(css(".prices :is(th, td)")).chunks(4).map(row => row.join(", ")) == [
    "Strength, 2B, HB, 2H",
    "30, free, free, free",
    "40, −5 mm, −4 mm, −3 mm",
    "60, −15 mm, −12 mm, −9 mm",
    "80, −32 mm, −25 mm, −19 mm",
    "100, −50 mm, −40 mm, −30 mm",
  ]
  tab.click("Back to the desk")
  expect tab.count(css(".prices")) == 0
}

test "on a phone, all the prices show without scrolling sideways" {
  set_time_limit(120s)
  (width, height) = each((320, 500), (375, 667), (568, 280))
  tab = open_tab("/")
  tab.resize(width, height)
  tab.click("Rules")
  for part in ["html", "dialog", ".prices", ".prices > *"] {
    expect not tab.overflows_horizontally(css(part))
  }

  (list, table) = (tab.bounding_box(css(".prices")), tab.bounding_box(css(".prices table")))
  expect 0.0 < list.x <= table.x and table.x + table.width <= list.x + list.width < F64(width)
}

test "the rules say where the outlines stop, which drags flick, and how to place" {
  tab = open_tab("/")
  tab.click("Rules")
  sentence = each(
    "They stop at the first knock or after 240 mm.",
    "a pencil can still fall after a pale one",
    "The computer sees further",
    "A drag from the bare desk only aims.",
    "dot has to be within 220 mm of your end",
    "press Put down",
  )
  expect tab.has_text(role(:dialog), sentence)
}
