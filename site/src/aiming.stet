// The flick that a player is lining up.
import ./play
import ./rules/aim
import ./rules/duel { Flick, PencilId }

pub var draft: Flick? = none

pub fn pick(id: PencilId) {
  if play.can_pick(id) { @draft = aim.suggestion(play.duel, id, 0) }
}

pub fn set_spot(spot: Int) {
  if edit @draft is some(flick) { flick.spot = spot.clamp(-100, 100) }
}

pub fn set_swerve(degrees: Int) {
  if @draft is some(flick) { @draft = aim.with_swerve(play.duel, flick, degrees) }
}

pub fn set_strength(strength: Int) {
  if @draft is some(flick) { @draft = aim.with_strength(play.duel, flick, strength) }
}

pub fn cancel() { @draft = none }

pub fn shoot() {
  flick = @draft else return
  cancel()
  play.flick_by_hand(flick)
}
