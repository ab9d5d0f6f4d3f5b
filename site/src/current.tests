// A task in current.stet could assign any game that it can get hold of, such as an earlier copy or
// another tab's save, and no claim covers that. So these do to the page what might set one off.
import test_tabs { BrowserTab, open_tab, wait }
import ./helpers {
  flick, launch, lengths, news, put_at, scene, start_duel, two_friends, two_friends_placing,
}

with test_tabs

type Disturbance = hide | show | blur | focus | narrow | widen | idle

fn disturb(tab: BrowserTab, disturbance: Disturbance) {
  match disturbance {
    :hide => tab.hide()
    :show => tab.show()
    // The window loses the focus when that's moved back from the page's first control.
    :blur => tab.press_in("New duel", "shift+tab")
    :focus => tab.press("tab")
    :narrow => tab.resize(390, 700)
    :widen => tab.resize(1280, 800)
    :idle => wait(10m)
  }
}

fn expect_unshaken(tab: BrowserTab) {
  (shown, saved) = (scene(tab), tab.stored(:local, "duel"))
  for pause in [0s, 24h] {
    for disturbance in Disturbance.all {
      disturb(tab, disturbance)
      wait(pause)
      expect scene(tab) == shown and tab.stored(:local, "duel") == saved
    }
  }
}

test "length doesn't come back from hiding the tab, losing the focus, resizing or waiting" {
  tab = two_friends()
  flick(tab, "Red HB", 40)
  for disturbance in Disturbance.all {
    disturb(tab, disturbance)
    expect lengths(tab) == "150 mm, 146 mm, 150 mm, 150 mm, 150 mm, 150 mm"
    expect news(tab)[0] == "Blue to flick" and tab.is_visible("23 flicks until the bell")
  }
}

test "no disturbance changes a duel, even once another tab has saved a different one" {
  tab = two_friends()
  flick(tab, "Red HB", 60, swerve: -180)
  flick(tab, "Blue HB", 40)
  other = open_tab("/")
  start_duel(other, "A friend", desk: "Art")
  other.close()
  expect lengths(tab) == "150 mm, fell, 150 mm, 150 mm, 146 mm, 150 mm"
  expect_unshaken(tab)
}

test "no disturbance changes a duel against the computer that's been brought back and played on" {
  set_time_limit(120s)
  tab = two_friends()
  start_duel(tab, "Daydreamer")
  for name in ["Red HB", "Red 2B"] {
    tab.reload()
    flick(tab, name, 60, swerve: -180)
    wait(10s)
  }

  expect tab.is_visible("20 flicks until the bell")
  expect_unshaken(tab)
}

test "no disturbance moves the pencils that have been put down, while others are waiting" {
  tab = two_friends_placing()
  for across in [0, 50, 100] { put_at(tab, 60, across, 45) }
  expect news(tab)[0] == "Blue to place HB"
  expect_unshaken(tab)
}

test "a flick that's disturbed as it slides is played once, to the same end" {
  (undisturbed, tab) = (two_friends(), two_friends())
  flick(undisturbed, "Red HB", 60)
  launch(tab, "Red HB", 60)
  for disturbance in Disturbance.all {
    wait(20ms)
    expect news(tab)[0] == "Red flicks…"
    disturb(tab, disturbance)
  }

  expect scene(tab) == scene(undisturbed)
}
