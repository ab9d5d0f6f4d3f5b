// What the page tests share.
import json
import test_tabs { BrowserTab, becomes_true, css, open_tab, role, wait }

// Points in this are in millimeters from the desk's middle, right and down the screen.
pub fn desk() -> Text { role(:img, "The desk") }

pub type Pointer = mouse | finger

// Presses at the path's first point, moves through the rest, and holds on.
pub fn begin_drag(tab: BrowserTab, pointer: Pointer, path: [(F64, F64)]) {
  for i, (x, y) in path {
    match pointer {
      :mouse => {
        tab.point_at(desk(), x, y)
        if i == 0 { tab.pointer_down() }
      }
      :finger => if i == 0 { tab.finger_down(desk(), x, y) } else { tab.finger_move(desk(), x, y) }
    }
  }
}

// A path of one point is a click or a tap.
pub fn drag_along(tab: BrowserTab, pointer: Pointer, path: [(F64, F64)]) {
  begin_drag(tab, pointer, path)
  match pointer {
    :mouse => tab.pointer_up()
    :finger => tab.finger_up()
  }
}

pub fn placement_of(tab: BrowserTab, name: Str) -> Text {
  tab.attribute(css("[data-piece='{name}'] > g"), "transform") else panic("it isn't drawn")
}

pub fn start_duel(
  tab: BrowserTab,
  opponent: Str,
  desk: Str = "Maths",
  opening: Str = "Usual places",
) {
  tab.click("New duel")
  tab.click(opponent)
  tab.click(desk)
  tab.click(opening)
  tab.click("Start")
}

// Sound needs a real browser, which is slower. The tests that play the computer leave it on.
pub fn two_friends(opening: Str = "Usual places") -> BrowserTab {
  tab = open_tab("/")
  if tab.attribute("Sound", "aria-pressed") == "true" { tab.click("Sound") }
  start_duel(tab, "A friend", opening: opening)
  tab
}

pub fn lengths(tab: BrowserTab) -> Text { tab.texts(css(".member .length")).join(", ") }
pub fn news(tab: BrowserTab) -> List<Text> { tab.texts(css(".news > *")) }
pub fn readings(tab: BrowserTab) -> List<Text> { tab.texts(css(".reading")) }

pub fn opponents(tab: BrowserTab) -> List<Text> { tab.texts(css(".team h2 span")) }
pub fn is_unplayed(tab: BrowserTab) -> Bool { tab.is_visible("24 flicks until the bell") }

pub fn held_placement(tab: BrowserTab) -> Text {
  tab.attribute(css(".held"), "transform") else panic("there's no pencil in hand")
}

// All that the page shows of a duel: the news, the notebook's figures, and where everything lies.
pub fn scene(tab: BrowserTab) -> List<Text> {
  var shown = tab.texts(css(".news > *, .team h2, .member .length, .bell p"))
  for number in 1..=tab.count(css("[data-piece]")) {
    piece = css(":nth-child({number} of [data-piece]) > g")
    shown.push(tab.attribute(piece, "transform") else panic("it isn't drawn"))
  }

  shown
}

pub fn first_visit() -> List<Text> { scene(open_tab("/", browser: "another")) }

pub fn is_in_view(tab: BrowserTab, selector: Str, height: Int) -> Bool {
  tab.bounding_boxes(css(selector))
    .all(box => box.y > -1.0 and box.y + box.height < F64(height + 1))
}

pub fn wait_for_rest(tab: BrowserTab) {
  expect news(tab)[0].ends_with("flicks…")
  expect becomes_true(5s, () => not news(tab)[0].ends_with("flicks…"))
}

// Plays a flick with the sliders, and leaves it sliding.
pub fn launch(tab: BrowserTab, name: Str, strength: Int, swerve: Int = 0, spot: Int = 0) {
  tab.click(name)
  tab.type("Strike", "{spot}")
  tab.type("Aim", "{swerve}")
  tab.type("Strength", "{strength}")
  tab.click("Flick")
}

// Plays a whole turn with the sliders.
pub fn flick(tab: BrowserTab, name: Str, strength: Int, swerve: Int = 0, spot: Int = 0) {
  launch(tab, name, strength, swerve: swerve, spot: spot)
  wait_for_rest(tab)
}

// Red flicks all three of its pencils off its own end, while Blue dawdles.
pub fn throw_duel(tab: BrowserTab) {
  for grade in ["2B", "HB", "2H"] {
    if grade != "2B" { flick(tab, "Blue HB", 1) }
    flick(tab, "Red {grade}", 100, swerve: -180)
  }
}

pub fn two_friends_placing() -> BrowserTab { two_friends(opening: "Place your own") }

// Sets the pencil in hand with the sliders.
pub fn hold_at(tab: BrowserTab, forward: Int, across: Int, turn: Int) {
  tab.type("Forward", "{forward}")
  tab.type("Across", "{across}")
  tab.type("Turn", "{turn}")
}

// The button does nothing for half a second after it has placed a pencil.
pub fn put(tab: BrowserTab) {
  tab.click("Put down")
  wait(600ms)
}

pub fn put_at(tab: BrowserTab, forward: Int, across: Int, turn: Int) {
  hold_at(tab, forward, across, turn)
  put(tab)
}

pub fn put_usually(tab: BrowserTab, count: Int) {
  for _ in 0..count { put(tab) }
}

// The forms in which the page has saved a duel, oldest first.
pub type SaveForm = before_placing | before_prices_by_grade | latest

// A saved duel, with no pencil put down by hand. Each flick is a pencil, a spot, a heading and a
// strength. The forms are written out, so that they can't follow a change to the code that saves.
pub fn written_save(
  form: SaveForm,
  flicks: [(Int, Int, Int, Int)],
  layout: Str = "maths",
  computer: Str? = none,
  first: Str = "red",
  opening: Str = "usual",
) -> Text {
  require form != :before_placing or opening == "usual"

  setup = if form == :before_placing {
    json.fill_raw(`{"layout":?,"computer":?,"first":?}`, layout, computer, first)
  } else {
    json.fill_raw(
      `{"layout":?,"computer":?,"first":?,"opening":?}`,
      layout,
      computer,
      first,
      opening,
    )
  }

  written = flicks.map(
    ((pencil, spot, heading, strength)) => json.fill_raw(
      `{"pencil":?,"spot":?,"heading":?,"strength":?}`,
      pencil,
      spot,
      heading,
      strength,
    )
  )
  match form {
    :before_placing => json.fill(`{"setup":?,"flicks":?}`, setup, written)
    :before_prices_by_grade => json.fill(`{"setup":?,"places":[],"flicks":?}`, setup, written)
    :latest => json.fill(`{"setup":?,"places":[],"flicks":?,"flat_count":0}`, setup, written)
  }
}

pub fn load(tab: BrowserTab, save: Str) {
  tab.store(:local, "duel", save)
  tab.reload()
}

// A duel on Wet lunch with Place your own, before any pencil is down.
pub fn unplaced(computer: Str, first: Str) -> BrowserTab {
  tab = open_tab("/")
  load(
    tab,
    written_save(:latest, [], layout: "lunch", computer: computer, first: first, opening: "own"),
  )
  tab
}
