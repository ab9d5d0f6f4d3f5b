// Duels that earlier versions of the page saved, in the form that they wrote. A saved duel is
// played over from its flicks. So if one of these fails after a change to the physics, the prices
// or a desk, that change would alter the duels that people have saved.
import test_tabs { BrowserTab, open_tab }
import ./helpers {
  flick, lengths, load, news, opponents, placement_of, scene, start_duel, two_friends, written_save,
}

with test_tabs

test "a duel that was saved by an earlier visit is found exactly where it was left" {
  tab = open_tab("/")
  flicks = [
    (5, 22, 152, 79), (0, 0, 35, 83), (3, 12, 199, 68), (2, 51, 329, 45),
    (4, 29, 183, 63), (0, 16, 20, 90), (3, -65, 265, 95), (2, -42, 337, 61),
  ]
  load(tab, written_save(:before_placing, flicks, layout: "art", first: "blue"))
  expect lengths(tab) == "91 mm, 150 mm, 132 mm, 97 mm, 136 mm, 126 mm"
  expect news(tab) == ["Blue to flick", "Red 2H paid 13 mm."]
  for (name, place) in [
    ("Red 2B", "-18.4 37.9"), ("Red HB", "-171.9 49.7"), ("Red 2H", "-125.9 -7.5"),
    ("Blue 2B", "107.7 20.9"), ("Blue HB", "201.1 1.2"), ("Blue 2H", "150.5 -22.4"),
  ] {
    expect placement_of(tab, name).starts_with("translate({place})")
  }
}

test "a duel that was saved before there was placing comes back, with the usual places" {
  tab = open_tab("/")
  load(tab, written_save(:before_placing, [(1, 0, 180, 60)], layout: "art"))
  expect opponents(tab) == ["Red", "Blue"] and news(tab)[0] == "Blue to flick"
  expect lengths(tab) == "150 mm, fell, 150 mm, 150 mm, 150 mm, 150 mm"
  expect tab.is_visible("23 flicks until the bell")
  tab.click("New duel")
  expect tab.is_checked("Art") and tab.is_checked("Usual places")
}

// These flicks, and what the tests expect of them, are as the page gave them at the flat price.
fn saved_at_flat_price(flicks: [(Int, Int, Int, Int)]) -> BrowserTab {
  tab = two_friends()
  load(tab, written_save(:before_prices_by_grade, flicks))
  tab
}

test "a pencil that was knocked off at the flat price stays off, and new flicks pay by grade" {
  tab = saved_at_flat_price([(0, 0, 30, 100)])
  expect news(tab) == ["Blue to flick", "Red 2B paid 40 mm. Blue HB fell off!"]
  expect placement_of(tab, "Red 2B") == "translate(256.3 -58.2) rotate(82.1)"
  for (name, paid) in [("Blue 2H", 3), ("Red 2B", 5)] {
    flick(tab, name, 40)
    expect news(tab)[1] == "{name} paid {paid} mm."
    played = scene(tab)
    tab.reload()
    expect scene(tab) == played
  }

  expect lengths(tab) == "105 mm, 150 mm, 150 mm, 150 mm, fell, 147 mm"
}

test "at the flat price, a saved 2B can have paid for more, and a 2H gets no length back" {
  tab = saved_at_flat_price([
    (0, 100, 20, 100),
    (5, 0, 161, 40),
    (0, 100, 336, 100),
    (5, 0, 57, 40),
    (0, 100, 241, 100),
    (5, 0, 61, 40),
  ])
  expect lengths(tab) == "30 mm, 150 mm, 150 mm, 150 mm, 150 mm, 138 mm"
  expect placement_of(tab, "Blue 2H") == "translate(155.7 -11.1) rotate(103.6)"

  // The next duel has nothing of the flat price.
  start_duel(tab, "A friend")
  flick(tab, "Red 2B", 40)
  tab.reload()
  expect lengths(tab) == "145 mm, 150 mm, 150 mm, 150 mm, 150 mm, 150 mm"
}
