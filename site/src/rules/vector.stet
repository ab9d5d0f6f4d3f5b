// A point or a velocity on the desk, in millimeters, with y pointing down.
pub data Vector { x: F64 = 0.0, y: F64 = 0.0 }
pub Vector is vector

// Angles are in radians, clockwise from the right.
pub fn Vector.at_angle(angle: F64) -> Vector { Vector { x: angle.cos(), y: angle.sin() } }

pub fn Vector.angle(self) -> F64 { @y.atan2(@x) }
pub fn Vector.length(self) -> F64 { (@x * @x + @y * @y).sqrt() }
pub fn Vector.dot(self, other: Vector) -> F64 { @x * other.x + @y * other.y }
pub fn Vector.cross(self, other: Vector) -> F64 { @x * other.y - @y * other.x }
pub fn Vector.quarter_turned(self) -> Vector { Vector { x: -@y, y: @x } }
