// The players' pencils.
import ./body { Body, Motion, Shape }
import ./desk
import ./sharpening { Length, Strength }
import ./vector { Vector }

pub const radius = 5.5

const grams_a_millimeter = 0.04

pub table Side | title: Str {
  red          | "Red"
  blue         | "Blue"
}

pub fn Side.other(self) -> Side {
  if self == :red { :blue } else { :red }
}

// A grade sets the price of a flick, and nothing else. They all slide alike.
pub table Grade | stamp: Str {
  soft          | "2B"
  medium        | "HB"
  hard          | "2H"
}

// How far along a pencil, from -100 at the eraser, through 0 at the balance point, to 100 at the
// tip.
pub type Spot = Int where -100 <= it <= 100

pub data Pencil { side: Side, grade: Grade, length: Length = sharpening.new_length, motion: Motion }

pub fn Pencil.name(self) -> Text { "{@side.title} {@grade.stamp}" }
pub fn Pencil.is_on_desk(self) -> Bool { desk.holds(@motion) }
pub fn Pencil.half_spine(self) -> F64 { F64(@length) / 2.0 - radius }
pub fn Pencil.cost(self, strength: Strength) -> Int { sharpening.cost(@grade, strength) }
pub fn Pencil.strength_limit(self) -> Strength { sharpening.strength_limit(@grade, @length) }

// These two measure from the balance point, toward the tip.
pub fn Pencil.distance_to(self, spot: Spot) -> F64 { @half_spine() * F64(spot) / 100.0 }

pub fn Pencil.point_along(self, distance: F64) -> Vector {
  @motion.center + Vector.at_angle(@motion.angle) * distance
}

pub fn Pencil.point_at(self, spot: Spot) -> Vector { @point_along(@distance_to(spot)) }

pub fn Pencil.spot_nearest(self, point: Vector) -> Spot {
  along = (point - @motion.center).dot(Vector.at_angle(@motion.angle))
  (100.0 * along / @half_spine()).round().to_int_clamped(-100, 100)
}

// How far this point is from the pencil's middle line.
pub fn Pencil.distance_from(self, point: Vector) -> F64 {
  (@point_at(@spot_nearest(point)) - point).length()
}

pub fn Pencil.body(self) -> Body {
  inverse_mass = 1.0 / (F64(@length) * grams_a_millimeter)
  shape = Shape { half_spine: @half_spine(), radius, inverse_mass, friction: 900.0, bounce: 0.6 }
  Body { shape, motion: @motion }
}

// The desk is 640 by 420. Neither a pencil's length nor its angle has any say in whether it falls.
pub proof fn falls_by_its_balance_point(pencil: Pencil) {
  spec center = pencil.motion.center
  claim pencil.is_on_desk() == (-320.0 <= center.x <= 320.0 and -210.0 <= center.y <= 210.0)
}
