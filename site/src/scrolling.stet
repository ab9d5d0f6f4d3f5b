// All of the page's scrolling, with a function for each occasion. It matters only in a window that
// can't show everything at once, as when the notebook is below the desk.
import ./camera { fitting_camera }

// The stage is the whole picture, and the desk is just the desk's top, without the floor around it.
// The controls are the top of the notebook, whatever that holds. While a pencil is placed they end
// in a paragraph of help, and `place_sliders` is the part above that, which ends in Put down.
table Part      | id: Str {
  news          | "news"
  stage         | "stage"
  desk          | "desk"
  controls      | "controls"
  place_sliders | "place"
  verdict       | "verdict"
}

// Each part is scrolled to in turn, and only as far as it takes. So they all show if there's room,
// and otherwise a later one pushes an earlier one out. The part that matters most goes last.
fn show(parts: [Part]) {
  for part in parts { Window.scroll_into_view(part.id) }
}

// A player needs the desk and the sliders together. If only one fits, it's the one that they've
// just used.
pub fn after_pick_in_notebook() { show([:stage, :controls]) }
pub fn after_aim_on_desk() { show([:stage, :controls, :desk]) }
pub fn after_place_slider() { show([:stage, :place_sliders]) }
pub fn after_move_on_desk() { show([:stage, :place_sliders, :desk]) }

// An upright window keeps the sliders in view for the next flick, in place of the news.
pub fn after_flick() {
  if fitting_camera() == :upright { show([:desk]) } else { show([:news, :desk]) }
}

// The result lies over the stage, and may be taller than the window.
pub fn after_result_shown() { show([:stage, :verdict]) }
pub fn after_result_put_aside() { show([:stage]) }
pub fn after_rematch() { show([:news]) }
