// Leaving the page, and going Back to it. test/back_button.py tries Chromium's real Back.
import test_tabs { BrowserTab, css, open_tab, wait }
import ./helpers { first_visit, flick, launch, news, scene, start_duel, two_friends }

with test_tabs

// A page test has no frozen pages, so these only tell the page that it's been left or woken. Its
// timers go on running meanwhile, which is the worst that a browser could do.
fn leave(tab: BrowserTab) { tab.fire_event(css("main"), "pagehide") }
fn come_back(tab: BrowserTab) { tab.fire_event(css("main"), "pageshow") }

type Doing = flicking | placing
type Timing = before_leaving | while_away

// The computer's turn comes next.
fn after_reds_move(doing: Doing) -> BrowserTab {
  tab = two_friends()
  tab.set_frame_rate(10)
  match doing {
    :flicking => {
      start_duel(tab, "Daydreamer")
      launch(tab, "Red HB", 10)
    }
    :placing => {
      start_duel(tab, "Daydreamer", opening: "Place your own")
      tab.click("Put down")
    }
  }

  tab
}

// The pauses end in each part of the computer's turn, and in the person's next.
fn each_pause() -> Duration { each(0s, 400ms, 1s, 1500ms, 2200ms, 5s) }

test "whenever a page is left, it plays and saves nothing, and Back finds the newer duel" {
  set_time_limit(120s)
  (doing, timing) = (each(Doing.all), each(Timing.all))
  tab = after_reds_move(doing)
  wait(each_pause())
  if timing == :while_away { leave(tab) }
  later = open_tab("/")
  start_duel(later, "A friend", desk: "Art")
  (newer, saved) = (scene(later), later.stored(:local, "duel"))
  if timing == :before_leaving { leave(tab) }
  as_left = scene(tab)
  wait(10s)
  expect scene(tab) == as_left and tab.stored(:local, "duel") == saved
  come_back(tab)
  wait(10s)
  expect scene(tab) == newer and tab.stored(:local, "duel") == saved
}

test "if nothing newer has been saved, or nothing can be, the computer plays its turn after Back" {
  set_time_limit(120s)
  doing = each(Doing.all)
  tab = after_reds_move(doing)
  tab.set_storage_full(each(false, true))
  wait(each_pause())
  leave(tab)
  wait(10s)
  come_back(tab)
  wait(10s)
  expect match doing {
    :flicking => news(tab)[0] == "Red to flick" and tab.is_visible("22 flicks until the bell")
    :placing => news(tab)[0] == "Red to place HB"
  }
}

test "Back keeps a flick that's lined up, even once another tab has failed to save" {
  tab = two_friends()
  flick(tab, "Red HB", 40)
  if each(false, true) {
    tab.set_storage_full(true)
    flick(open_tab("/"), "Blue 2B", 40)
    expect tab.stored(:local, "duel") is none
  }

  tab.click("Blue HB")
  played = scene(tab)
  leave(tab)
  come_back(tab)
  expect scene(tab) == played and tab.is_visible("Flick")
}

test "Back takes no flick back if a later visit has played on, and failed to save" {
  tab = two_friends()
  flick(tab, "Red HB", 40)
  leave(tab)
  tab.set_storage_full(true)
  flick(open_tab("/"), "Blue 2B", 40)
  come_back(tab)
  expect scene(tab) == first_visit()
}
