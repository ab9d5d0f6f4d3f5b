// The flick that a player is lining up.
import ./play
import ./press { Press, Purpose }
import ./rules/aim
import ./rules/duel { Flick, PencilId }
import ./rules/vector { Vector }
import ./scrolling

// `unpulled` is the draft as it was when the press began.
type Pull { press: Press, is_on_pencil: Bool, unpulled: Flick, is_pulled: Bool = false }

pub var draft: Flick? = none
var pull: Pull? = none

pub live press = @pull?.press
pub live slack = @press?.slack else Purpose.aiming.least_slack

// This is true while the pointer is too near where it began to count as a pull.
pub live is_slack = @pull?.is_pulled == false

// A flick that's lined up loses nothing but its spot, unless another pencil has been picked.
spec fn keeps_aim(before: Flick?, after: Flick?) -> Bool {
  if before is some(was) {
    after is some(now) and (now.pencil != was.pencil or now == Flick { ..was, spot: now.spot })
  }
}

pub fn pick(id: PencilId) {
  claim if old @draft?.pencil == id { @draft == old @draft }
  claim if old @draft?.pencil != id and play.can_pick(id) {
    @draft == aim.suggestion(play.duel, id)
  }

  if not play.can_pick(id) { return }
  @draft = draft_for(id)
  @pull = none
}

fn draft_for(id: PencilId) -> Flick {
  if @draft is some(flick) and flick.pencil == id { flick } else { aim.suggestion(play.duel, id) }
}

pub fn set_spot(spot: Int) {
  if edit @draft is some(flick) { flick.spot = spot.clamp(-100, 100) }
}

pub fn set_swerve(degrees: Int) {
  if @draft is some(flick) { @draft = aim.with_swerve(play.duel, flick, degrees) }
}

pub fn set_strength(strength: Int) {
  if @draft is some(flick) { @draft = aim.with_strength(play.duel, flick, strength) }
}

pub fn cancel() {
  @draft = none
  @pull = none
}

pub fn shoot() {
  flick = @draft else return
  cancel()
  play.flick_by_hand(flick)
  scrolling.after_flick()
}

// A picked pencil can be aimed from anywhere, since one at the screen's edge has no room for a
// pull.
pub fn grab(press: Press) {
  claim keeps_aim(old @draft, @draft)
  claim if @pull is some(held) {
    held.is_on_pencil == (aim.pencil_near(play.duel, press.start, press.reach) is not none)
  }

  pressed = aim.pencil_near(play.duel, press.start, press.reach)
  if pressed is some(id) and play.can_pick(id) {
    @draft = Flick { ..draft_for(id), spot: play.duel.pencils[id].spot_nearest(press.start) }
  }

  @pull = @draft.map(unpulled => Pull { press, is_on_pencil: pressed is not none, unpulled })
}

pub fn drag(point: Vector) {
  claim @pull?.is_on_pencil == old @pull?.is_on_pencil

  held = @pull else return
  pulled = aim.pulled(play.duel, held.unpulled, point - held.press.start, held.press.slack)
  @draft = pulled else held.unpulled
  @pull = Pull { ..held, is_pulled: pulled is not none }
}

// A pencil that's let go without a pull stays picked, for the sliders. A drag that began on the
// bare desk may have been meant to scroll, so it leaves its flick lined up.
pub fn let_go() {
  claim if old @is_slack { @draft == old @draft }
  claim before play.flick_by_hand(_) {
    old @pull is some(began) and began.is_on_pencil and began.is_pulled
  }

  held = @pull else return
  @pull = none
  if not held.is_pulled { return }
  if held.is_on_pencil { shoot() } else { scrolling.after_aim_on_desk() }
}
