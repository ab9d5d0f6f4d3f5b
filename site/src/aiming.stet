// The flick that a player is lining up.
import ./play
import ./rules/aim
import ./rules/duel { Flick, PencilId }
import ./rules/vector { Vector }
import ./scrolling

// A pull counts from at least this many millimeters out, so that a tap, or a pull that's taken
// back, flicks nothing.
const least_slack = 12.0

// `unpulled` is the draft as it was when the pull began.
type Grip {
  pointer: Int,
  start: Vector,
  slack: F64,
  is_on_pencil: Bool,
  unpulled: Flick,
  is_pulled: Bool = false,
}

pub var draft: Flick? = none
var grip: Grip? = none

pub live is_gripping = @grip is not none
pub live slack = @grip?.slack else least_slack

// This is true while the pointer is too near where it began to count as a pull.
pub live is_slack = @grip?.is_pulled == false

// A flick that's lined up loses nothing but its spot, unless another pencil has been picked.
spec fn keeps_aim(before: Flick?, after: Flick?) -> Bool {
  if before is some(was) {
    after is some(now) and (now.pencil != was.pencil or now == Flick { ..was, spot: now.spot })
  }
}

pub fn pick(id: PencilId) {
  claim if old @draft?.pencil == id { @draft == old @draft }
  claim if old @draft?.pencil != id and play.can_pick(id) {
    @draft == aim.suggestion(play.duel, id)
  }

  if not play.can_pick(id) { return }
  @draft = draft_for(id)
  @grip = none
}

fn draft_for(id: PencilId) -> Flick {
  if @draft is some(flick) and flick.pencil == id { flick } else { aim.suggestion(play.duel, id) }
}

pub fn set_spot(spot: Int) {
  if edit @draft is some(flick) { flick.spot = spot.clamp(-100, 100) }
}

pub fn set_swerve(degrees: Int) {
  if @draft is some(flick) { @draft = aim.with_swerve(play.duel, flick, degrees) }
}

pub fn set_strength(strength: Int) {
  if @draft is some(flick) { @draft = aim.with_strength(play.duel, flick, strength) }
}

pub fn cancel() {
  @draft = none
  @grip = none
}

pub fn shoot() {
  flick = @draft else return
  cancel()
  play.flick_by_hand(flick)
  scrolling.after_flick()
}

// A picked pencil can be aimed from anywhere, since one at the screen's edge has no room for a
// pull. `wobble` is how far the pointer may slip without meaning to.
pub fn grab(pointer: Int, point: Vector, reach: F64, wobble: F64) {
  claim keeps_aim(old @draft, @draft)
  claim if not old @is_gripping and @grip is some(held) {
    held.is_on_pencil == (aim.pencil_near(play.duel, point, reach) is not none)
  }

  if @is_gripping { return }
  pressed = aim.pencil_near(play.duel, point, reach)
  if pressed is some(id) and play.can_pick(id) {
    @draft = Flick { ..draft_for(id), spot: play.duel.pencils[id].spot_nearest(point) }
  }

  if @draft is some(unpulled) {
    @grip = Grip {
      pointer,
      start: point,
      slack: max(wobble, least_slack),
      is_on_pencil: pressed is not none,
      unpulled,
    }
  }
}

pub fn pull(pointer: Int, point: Vector) {
  claim @grip?.is_on_pencil == old @grip?.is_on_pencil

  held = @grip else return
  if held.pointer != pointer { return }
  pulled = aim.pulled(play.duel, held.unpulled, point - held.start, held.slack)
  @draft = pulled else held.unpulled
  @grip = Grip { ..held, is_pulled: pulled is not none }
}

// A pencil that's let go without a pull stays picked, for the sliders. A drag that began on the
// bare desk may have been meant to scroll, so it leaves its flick lined up.
pub fn let_go(pointer: Int) {
  claim if old @is_slack { @draft == old @draft }
  claim before play.flick_by_hand(_) {
    old @grip is some(began) and began.is_on_pencil and began.is_pulled
  }

  held = @grip else return
  if held.pointer != pointer { return }
  @grip = none
  if not held.is_pulled { return }
  if held.is_on_pencil { shoot() } else { scrolling.after_aim_on_desk() }
}

pub fn interrupt() {
  if @is_gripping { cancel() }
}

// After these, the release may never be heard, or the desk may have moved under the pointer.
task drop_when_disturbed {
  loop {
    await Window.wait_for(["blur", "resize"])
    interrupt()
  }
}
