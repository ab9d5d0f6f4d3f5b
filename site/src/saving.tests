// Saving and reloading. See also old_saves.tests and going_back.tests.
import test_tabs { BrowserTab, becomes_true, css, open_tab, wait }
import ./helpers {
  first_visit, flick, hold_at, launch, lengths, load, news, opponents, placement_of, put, put_at,
  put_usually, scene, start_duel, throw_duel, two_friends, two_friends_placing, wait_for_rest,
}

with test_tabs

test "a flick that's sliding at a reload ends just as it would have" {
  (undisturbed, tab) = (two_friends(), two_friends())
  flick(undisturbed, "Red HB", 60, swerve: -180)
  launch(tab, "Red HB", 60, swerve: -180)
  wait(50ms)
  expect news(tab)[0] == "Red flicks…"
  for _ in 0..2 {
    tab.reload()
    expect opponents(tab) == ["Red", "Blue"] and tab.is_visible("23 flicks until the bell")
    expect news(tab) == ["Blue to flick", "Red HB paid 12 mm. Red HB fell off!"]
    expect tab.texts(css(".total")) == ["300 mm", "450 mm"]
    expect scene(tab) == scene(undisturbed)
  }
}

test "a duel that's reloaded after every flick goes just as one that never is" {
  set_time_limit(120s)
  desk = each("Maths", "Art", "Wet lunch")
  (undisturbed, tab) = (two_friends(), two_friends())
  for player in [undisturbed, tab] {
    player.set_frame_rate(10)
    start_duel(player, "A friend", desk: desk)
  }

  for (name, strength, spot) in [
    ("Red HB", 55, 20), ("Blue 2B", 48, -30), ("Red 2B", 62, 70), ("Blue HB", 45, 0),
  ] {
    for player in [undisturbed, tab] { flick(player, name, strength, spot: spot) }
    tab.reload()
    expect scene(tab) == scene(undisturbed)
  }
}

test "after a reload on its turn, the computer plays one flick" {
  set_time_limit(120s)
  tab = two_friends()
  start_duel(tab, "Classmate", desk: "Wet lunch")
  flick(tab, "Red 2B", 5)

  // It's trying flicks, or showing the one that it has chosen, or that one is already sliding.
  sign = each(css(".trial"), css(".tag"), css(".news strong", text: "Blue flicks…"))
  expect becomes_true(5s, () => tab.count(sign) > 0)
  tab.reload()
  expect opponents(tab)[1] == "Blue: Classmate" and tab.count(css("[data-piece=apple]")) == 2
  wait(10s)
  expect news(tab)[0] == "Red to flick" and tab.is_visible("22 flicks until the bell")
  played = scene(tab)
  tab.reload()
  wait(10s)
  expect scene(tab) == played
}

test "a finished duel shows its result again, until the rematch takes its place" {
  tab = two_friends()
  throw_duel(tab)
  tab.reload()
  expect becomes_true(2s, () => tab.is_visible("Blue wins!"))
  expect tab.texts(css(".photo .height")) == ["150 mm", "150 mm", "150 mm"]
  tab.click("Rematch, with Blue first")
  tab.reload()
  expect news(tab)[0] == "Blue to flick" and tab.is_visible("24 flicks until the bell")
  expect lengths(tab) == "150 mm, 150 mm, 150 mm, 150 mm, 150 mm, 150 mm"
  expect tab.count(css(".hint")) == 0
}

test "a new duel takes the saved one's place, and is there when the page is next opened" {
  tab = two_friends()
  flick(tab, "Red HB", 40)
  start_duel(tab, "Prefect", desk: "Art")
  started = scene(tab)
  tab.close()
  expect scene(open_tab("/")) == started
}

test "the page opens as on a first visit if what's saved can't be read, or breaks the rules" {
  tab = two_friends()
  flick(tab, "Red HB", 40)
  saved = tab.stored(:local, "duel") else panic("nothing is saved")
  load(
    tab,
    each(
      "\{oops",
      "\{}",
      saved[..saved.size - 1],
      saved.replace("maths", "gym"),
      saved.replace(`"strength":40`, `"strength":101`),
      saved.replace(`"pencil":1`, `"pencil":6`),
      saved.replace(`"pencil":1`, `"pencil":4`),
    ),
  )
  expect opponents(tab) == ["Red: you", "Blue: Daydreamer"] and news(tab)[0] == "Red to flick"
  expect scene(tab) == first_visit() and tab.count(css(".hint")) == 1
  flick(tab, "Red HB", 60)
  tab.reload()
  expect lengths(tab).starts_with("150 mm, 138 mm") and tab.is_visible("23 flicks until the bell")
}

test "the game plays on if the browser stops saving, and a reload takes no flick back" {
  tab = two_friends()
  flick(tab, "Red HB", 40)
  tab.set_storage_full(true)
  flick(tab, "Blue HB", 40)
  expect lengths(tab) == "150 mm, 146 mm, 150 mm, 150 mm, 146 mm, 150 mm"
  tab.reload()
  expect scene(tab) == first_visit()
}

test "once the browser saves again, it has the flicks that it missed" {
  tab = two_friends()
  tab.set_storage_full(true)
  flick(tab, "Red HB", 40)
  tab.set_storage_full(false)
  flick(tab, "Blue HB", 40)
  played = scene(tab)
  tab.reload()
  expect scene(tab) == played
}

test "two tabs each play their own duel, and a reload brings back the one that was saved last" {
  first = two_friends()
  flick(first, "Red HB", 40)
  second = open_tab("/")

  // Both flicks are sliding at once, and the earlier is the later to stop.
  launch(first, "Blue 2B", 45, swerve: 20)
  launch(second, "Blue HB", 31, spot: 100)
  wait_for_rest(first)
  expect lengths(first) == "150 mm, 146 mm, 150 mm, 143 mm, 150 mm, 150 mm"
  expect lengths(second) == "150 mm, 146 mm, 150 mm, 150 mm, 149 mm, 150 mm"
  expect news(second)[0] == "Red to flick"
  saved_last = scene(second)
  for tab in [first, second] {
    tab.reload()
    expect scene(tab) == saved_last
  }
}

test "a fallen pencil doesn't come back to fall again when the page opens" {
  tab = two_friends()
  standing = tab.bounding_box(css("[data-piece='Red HB']"))
  flick(tab, "Red HB", 60, swerve: -180)
  tab.reload()

  // It shrinks as it falls, and is under half its size by the time that it has faded away.
  expect tab.bounding_box(css(".fallen")).height < standing.height / 2.0
}

test "a reload brings back each pencil that's been put down, and whose turn it is" {
  tab = two_friends_placing()
  for count in 0..6 {
    put_at(tab, 20 + count, 60 * count - 150, 3 * count)
    placed = scene(tab)
    tab.reload()
    expect scene(tab) == placed and tab.count(css("[data-piece]")) == 6 + count
  }
}

test "after a reload while it's choosing a place, the computer puts down one pencil" {
  tab = two_friends()
  start_duel(tab, "Prefect", desk: "Wet lunch", opening: "Place your own")
  hold_at(tab, 60, 50, 45)
  tab.click("Put down")
  wait(each(100ms, 1200ms))
  expect news(tab)[0] == "Blue is thinking"
  tab.reload()
  expect placement_of(tab, "Red 2B") == "translate(-260.0 50.0) rotate(45.0)"
  wait(3s)
  expect news(tab)[0] == "Red to place HB"
  expect lengths(tab) == "150 mm, waiting, waiting, 150 mm, waiting, waiting"
  placed = scene(tab)
  tab.reload()
  wait(10s)
  expect scene(tab) == placed
}

// Red's 2B and HB lie side by side, touching, and its 2H has been flicked.
fn placed_and_flicked() -> BrowserTab {
  tab = two_friends_placing()
  put_at(tab, 100, 0, 0)
  put(tab)
  put_at(tab, 100, 11, 0)
  put_usually(tab, 3)
  flick(tab, "Red 2H", 40)
  tab
}

test "a duel is played over from its own places" {
  tab = placed_and_flicked()
  played = scene(tab)
  tab.reload()
  expect scene(tab) == played and tab.is_visible("23 flicks until the bell")
  expect lengths(tab) == "150 mm, 150 mm, 147 mm, 150 mm, 150 mm, 150 mm"
}

test "a save with a forbidden place, or a flick before all six are down, opens as a first visit" {
  tab = placed_and_flicked()
  saved = tab.stored(:local, "duel") else panic("nothing is saved")
  last_two = `,{"forward":115,"across":138,"turn":18}`
  (was, damaged): (Str, Str) = each(
    (`"across":11,`, `"across":10,`),
    (`"across":11,`, `"across":11.5,`),
    (`"across":11,`, `"across":211,`),
    (`"forward":100,"across":11`, `"forward":-1,"across":11`),
    (`"forward":100,"across":11`, `"forward":221,"across":11`),
    (`"turn":18}`, `"turn":181}`),
    (`"opening":"own"`, `"opening":"usual"`),
    (last_two, ""),
  )
  load(tab, saved.replace(was, damaged))
  expect scene(tab) == first_visit() and tab.count(css(".hint")) == 1
}

test "two tabs each place their own pencils, and a reload never mixes them" {
  first = two_friends_placing()
  put_at(first, 10, 0, 0)
  second = open_tab("/")
  put_at(first, 20, 0, 0)
  put_at(first, 30, 100, 0)
  put_at(second, 40, 0, 0)
  expect news(first)[0] == "Blue to place HB" and news(second)[0] == "Red to place HB"
  first.reload()
  expect scene(first) == scene(second)
}
