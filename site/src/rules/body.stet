// One rigid thing that slides and spins. Units are millimeters, grams, seconds and radians.
import math { pi }
import ./vector { Vector }

const finger_mass = 9.0

// Everything on the desk is a capsule, which is all that lies within `radius` of a straight spine.
// A round thing has a spine of no length.
pub data Shape {
  half_spine: F64,
  radius: F64,
  // This is zero for a thing that's too heavy to shift.
  inverse_mass: F64,
  // This is how much speed the desk takes away each second.
  friction: F64,
  bounce: F64,
}

// `center` is the balance point.
pub data Motion { center: Vector, angle: F64 = 0.0, velocity: Vector = Vector {}, spin: F64 = 0.0 }

pub data Body { shape: Shape, motion: Motion }

pub fn Shape.reach(self) -> F64 { @half_spine + @radius }

// The mean square distance of the mass from the balance point, which is what resists a spin.
pub fn Shape.spread(self) -> F64 { @half_spine * @half_spine / 3.0 + @radius * @radius / 2.0 }

pub fn Motion.is_still(self) -> Bool { @velocity.x == 0.0 and @velocity.y == 0.0 and @spin == 0.0 }

// Lying just as this does, but as seen from the other end of the desk.
pub fn Motion.opposite(self) -> Motion { Motion { center: -@center, angle: @angle + pi } }

pub fn Motion.velocity_at(self, point: Vector) -> Vector {
  @velocity + (point - @center).quarter_turned() * @spin
}

// The speed at which the body would have the same energy if it weren't spinning.
pub fn Body.pace(self) -> F64 {
  (@motion.velocity.dot(@motion.velocity) + @shape.spread() * @motion.spin * @motion.spin).sqrt()
}

// How much speed `point` gains along `direction` from one unit of impulse there.
pub fn Body.give(self, point: Vector, direction: Vector) -> F64 {
  lever = (point - @motion.center).cross(direction)
  @shape.inverse_mass * (1.0 + lever * lever / @shape.spread())
}

pub fn Body.push(edit self, point: Vector, impulse: Vector) {
  @motion.velocity += impulse * @shape.inverse_mass
  @motion.spin += (point - @motion.center).cross(impulse) * @shape.inverse_mass / @shape.spread()
}

// The finger has a mass of its own, so a stub leaves it faster than a long pencil, but carries less
// momentum.
pub fn Body.strike(edit self, point: Vector, direction: Vector, finger_speed: F64) {
  @push(point, direction * (finger_speed / (1.0 / finger_mass + @give(point, direction))))
}

// Friction wears down the slide and the spin in step, so they end together, as a real pencil's do.
pub fn Body.slide(edit self, seconds: F64) {
  (pace, loss) = (@pace(), @shape.friction * seconds)
  kept = if pace > loss { 1.0 - loss / pace } else { 0.0 }
  average = (1.0 + kept) / 2.0
  @motion.center += @motion.velocity * (average * seconds)
  @motion.angle += @motion.spin * average * seconds
  @motion.velocity *= kept
  @motion.spin *= kept
}
