// Where a pencil is put down, in whole millimeters and degrees, as its owner faces the rival's end.
// A place that's outside the owner's zone can't be made, or read from a save.
import ./body { Motion }
import ./desk
import ./pencil { Grade, Pencil, Side }
import ./vector { Vector }

pub const most_forward = 220
pub const most_across = 210

pub type Forward = Int where 0 <= it <= most_forward

// These two are positive to the right.
pub type Across = Int where -most_across <= it <= most_across
pub type Turn = Int where -180 <= it <= 180

pub data Place { forward: Forward, across: Across, turn: Turn }

pub table usual_place(grade: Grade) -> Place {
  :soft   => Place { forward: 115, across: -138, turn: -18 }
  :medium => Place { forward: 140, across: 0, turn: -90 }
  :hard   => Place { forward: 115, across: 138, turn: 18 }
}

// The figures are written out, so that a slip in a constant can't take the claims along with it.
pub spec fn is_in_own_zone(pencil: Pencil) -> Bool {
  Vector { x, y } = pencil.motion.center
  is_at_own_end = if pencil.side == :red { -320.0 <= x <= -100.0 } else { 100.0 <= x <= 320.0 }
  is_at_own_end and -210.0 <= y <= 210.0
}

// A new pencil that lies at this place.
pub fn Place.pencil(self, side: Side, grade: Grade) -> Pencil {
  claim is_in_own_zone(result) and result.motion.is_still()
  claim result.side == side and result.grade == grade and result.length == 150

  center = Vector { x: F64(@forward) - desk.width / 2.0, y: F64(@across) }
  as_red = Motion { center, angle: F64(@turn).to_radians() }
  Pencil { side, grade, motion: if side == :red { as_red } else { as_red.opposite() } }
}

// The dot stops at the zone's limits.
pub fn Place.nearest(forward: Int, across: Int, turn: Int) -> Place {
  Place {
    forward: forward.clamp(0, most_forward),
    across: across.clamp(-most_across, most_across),
    turn: turn.clamp(-180, 180),
  }
}

// With its dot as near to this point on the desk as the side's zone allows.
pub fn Place.sent_to(self, point: Vector, side: Side) -> Place {
  claim result.turn == @turn

  as_red = if side == :red { point } else { -point }
  forward = (as_red.x + desk.width / 2.0).round().to_int_clamped(0, most_forward)
  Place { ..self, forward, across: as_red.y.round().to_int_clamped(-most_across, most_across) }
}

pub fn Place.turned_to(self, degrees: Int) -> Place {
  claim result.forward == @forward and result.across == @across

  Place { ..self, turn: (degrees + 180).floor_mod(360) - 180 }
}
