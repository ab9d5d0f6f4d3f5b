// The pencil in hand, which is still to be put down.
import ./play
import ./rules/place as places { Place, usual_place }

// Where a person has moved it to.
var moved: Place? = none

// These are none once all six are down.
live usual = play.duel.in_hand().map(id => usual_place(play.duel.pencils[id].grade))

pub live place =
  @usual.map(usual => (if play.is_thinking { play.intended_place } else { @moved }) else usual)

pub live held = if @place is some(place) { play.duel.held_at(place) } else { none }
pub live obstacle = if @held is some(pencil) { play.duel.obstacle_to(pencil) } else { none }

// It's none while the pencil is the computer's.
pub live movable = if play.is_thinking { none } else { @place }

pub fn reset() { @moved = none }

pub fn slide_to(forward: Int, across: Int, turn: Int) {
  if @movable is none { return }
  @moved = Place.nearest(forward, across, turn)
  show_desk_and_button()
}

pub fn put_down() {
  claim before play.place_by_hand(given) { old @place == given }

  chosen = @movable else return
  if play.place_by_hand(chosen) { reset() }
}

// On a tall screen the notebook is below the desk.
fn show_desk_and_button() {
  Window.scroll_into_view("stage")
  Window.scroll_into_view("place")
}
