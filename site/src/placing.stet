// The pencil in hand, which is still to be put down.
import ./camera { Camera }
import ./play
import ./press { Press }
import ./rules/duel { heading_of, pencil_count }
import ./rules/game { Game }
import ./rules/pencil as pencils { Pencil, radius }
import ./rules/place as places { Place, usual_place }
import ./rules/vector { Vector }
import ./scrolling

pub const handle_radius = 13.0

type Part = pencil | handle | nothing

// `from` is the pencil's place when the press began. A press beside the pencil or its handle takes
// hold of it, but is a tap on the bare desk unless it moves.
type Carry { press: Press, part: Part, from: Place, is_tap: Bool }

// Where a person has moved it to.
var moved: Place? = none
var carry: Carry? = none

pub live press = @carry?.press

// These are none once all six are down.
live usual = play.duel.in_hand().map(id => usual_place(play.duel.pencils[id].grade))

pub live place =
  @usual.map(usual => (if play.is_thinking { play.intended_place } else { @moved }) else usual)

pub live held = if @place is some(place) { play.duel.held_at(place) } else { none }
pub live obstacle = if @held is some(pencil) { play.duel.obstacle_to(pencil) } else { none }

// It's none while the pencil is the computer's.
pub live movable = if play.is_thinking { none } else { @place }

pub fn reset() {
  @moved = none
  @carry = none
}

pub fn slide_to(forward: Int, across: Int, turn: Int) {
  if @movable is none { return }
  @moved = Place.nearest(forward, across, turn)
  scrolling.after_place_slider()
}

// The rest of a double tap would put down the other side's pencil, for good.
pub action put_down() {
  skip if running

  claim before Game.place_by_hand(_, given) { old @place == given }

  chosen = @movable else return
  if not play.place_by_hand(chosen) { return }
  reset()
  await sleep(500ms)
}

// The handle is just beyond the tip, and comes in along the pencil to stay in the picture.
pub fn handle_of(pencil: Pencil, camera: Camera) -> Vector {
  size = Vector { x: 2.0 * handle_radius, y: 2.0 * handle_radius }
  for distance in reverse 0..=95 {
    point = pencil.point_along(F64(distance))
    if camera.kept_in_view(point, size) == point { return point }
  }

  panic("the dot is out of the picture")
}

fn is_on_placed_pencil(point: Vector) -> Bool {
  for id in 0..pencil_count {
    if play.duel.is_down(id) and play.duel.pencils[id].distance_from(point) <= radius {
      return true
    }
  }

  false
}

pub fn grab(press: Press, camera: Camera) {
  (some(from), some(pencil)) = (@movable, @held) else return
  to_handle = max((press.start - handle_of(pencil, camera)).length() - handle_radius, 0.0)
  to_pencil = max(pencil.distance_from(press.start) - radius, 0.0)
  gap = min(to_handle, to_pencil)
  @carry = Carry {
    press,
    part: if gap > press.reach { :nothing } else if to_handle == gap { :handle } else { :pencil },
    from,
    is_tap: gap > 0.0 and not is_on_placed_pencil(press.start),
  }
}

pub fn drag(point: Vector) {
  (some(began), some(now), some(pencil)) = (@carry, @movable, @held) else return
  start = began.press.start
  if began.is_tap and (point - start).length() <= began.press.slack { return }
  @carry = Carry { ..began, is_tap: false }
  dot = began.from.pencil(pencil.side, pencil.grade).motion.center
  @moved = match began.part {
    :pencil => now.sent_to(dot + point - start, pencil.side)
    :handle => now.turned_to(began.from.turn + heading_of(point - dot) - heading_of(start - dot))
    :nothing => now
  }
}

// The page scrolls only now, or the desk would move under the pointer.
pub fn let_go() {
  (some(began), some(now)) = (@carry, @movable) else return
  @carry = none
  if began.is_tap { @moved = now.sent_to(began.press.start, play.duel.turn) }
  scrolling.after_move_on_desk()
}

pub fn stop_dragging() { @carry = none }
