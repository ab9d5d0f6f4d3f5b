// Turning what a player does into a flick.
import ./duel { Duel, Flick, Heading, PencilId, heading_of, pencil_count }
import ./pencil { Pencil }
import ./sharpening { free_strength, full_strength }
import ./vector { Vector }

// Degrees clockwise from the line to the nearest rival. Unlike a heading, this means the same to
// both players, however the desk is turned on the screen.
pub type Swerve = Int where -180 <= it < 180

pub fn nearest_rival(duel: Duel, id: PencilId) -> Pencil? {
  claim if result is some(rival) { rival.side != duel.pencils[id].side and rival.is_on_desk() }
  claim if duel.can_flick(id) { result is not none }

  own = duel.pencils[id]
  rivals = duel.pencils.filter(other => other.side != own.side and other.is_on_desk())
  rivals.min_by(rival => (rival.motion.center - own.motion.center).length())
}

fn bearing(duel: Duel, id: PencilId) -> Heading {
  rival = nearest_rival(duel, id) else return 0
  heading_of(rival.motion.center - duel.pencils[id].motion.center)
}

pub fn swerve(duel: Duel, flick: Flick) -> Swerve {
  (flick.heading - bearing(duel, flick.pencil) + 180).floor_mod(360) - 180
}

pub fn with_swerve(duel: Duel, flick: Flick, degrees: Int) -> Flick {
  Flick { ..flick, heading: (bearing(duel, flick.pencil) + degrees).floor_mod(360) }
}

// However hard the player tries, the result is a flick that the pencil can pay for.
pub fn with_strength(duel: Duel, flick: Flick, strength: Int) -> Flick {
  claim if duel.can_flick(flick.pencil) { duel.allows(result) }

  Flick { ..flick, strength: strength.clamp(1, duel.pencils[flick.pencil].strength_limit()) }
}

// Where the sliders start: the hardest free flick, straight at the nearest rival.
pub fn suggestion(duel: Duel, id: PencilId) -> Flick {
  claim if duel.can_flick(id) {
    duel.allows(result) and duel.pencils[id].cost(result.strength) == 0
  }

  Flick { pencil: id, spot: 0, heading: bearing(duel, id), strength: free_strength }
}

// The pencil that a press at `point` takes hold of, if one that can be flicked is within `reach`.
pub fn pencil_near(duel: Duel, point: Vector, reach: F64) -> PencilId? {
  var nearest: PencilId? = none, least = reach
  for id in 0..pencil_count {
    distance = duel.pencils[id].distance_from(point)
    if duel.can_flick(id) and distance <= least { (nearest, least) = (id, distance) }
  }

  nearest
}

// A pencil goes the opposite way to the pull, as from a catapult. Each millimeter beyond `slack`
// adds one to the strength.
pub fn pulled(duel: Duel, flick: Flick, pull: Vector, slack: F64) -> Flick? {
  if pull.length() <= slack { return none }
  strength = (pull.length() - slack).round().to_int_clamped(1, full_strength)
  with_strength(duel, Flick { ..flick, heading: heading_of(-pull) }, strength)
}
