// Where two bodies touch, and how they bounce apart.
import ./body { Body }
import ./vector { Vector }

// Two bodies that just touch can seem to overlap by this much, since sines and cosines are rounded.
const rounding = 1e-9

// `normal` points from the first body toward the second.
pub data Contact { point: Vector, normal: Vector, depth: F64 }

type Spine { center: Vector, axis: Vector, half: F64 }

fn Spine.new(body: Body) -> Spine {
  Spine {
    center: body.motion.center,
    axis: Vector.at_angle(body.motion.angle),
    half: body.shape.half_spine,
  }
}

fn Spine.at(self, along: F64) -> Vector { @center + @axis * along }

fn Spine.nearest(self, point: Vector) -> Vector {
  @at((point - @center).dot(@axis).clamp(-@half, @half))
}

fn Spine.ends(self) -> List<Vector> { [@at(-@half), @at(@half)] }

// Whether its ends are on opposite sides of the other's line, and not just by rounding.
fn Spine.straddles(self, other: Spine) -> Bool {
  sides = @ends().map(end => other.axis.cross(end - other.center))
  sides.any(side => side < -rounding) and sides.any(side => side > rounding)
}

fn Spine.has_end_within(self, distance: F64, other: Spine) -> Bool {
  @ends().any(end => (other.nearest(end) - end).length() < distance)
}

// Whether two bodies do more than touch. Unlike `between`, this sees ones that cross or lie right
// on top of each other, which sliding never leads to, but putting a pencil down could.
pub fn is_overlapping(first: Body, second: Body) -> Bool {
  (spine, other) = (Spine(first), Spine(second))
  clearance = first.shape.radius + second.shape.radius - rounding
  (spine.straddles(other) and other.straddles(spine))
    or spine.has_end_within(clearance, other)
    or other.has_end_within(clearance, spine)
}

// Spines that don't cross are closest at an end of one of them, so there are four places to try.
pub fn between(first: Body, second: Body) -> Contact? {
  distance = (second.motion.center - first.motion.center).length()
  if distance > first.shape.reach() + second.shape.reach() { return none }

  (spine, other) = (Spine(first), Spine(second))
  radius = first.shape.radius
  clearance = radius + second.shape.radius
  var overlaps = List<Contact>()
  for sign in [-1.0, 1.0] {
    (end, other_end) = (spine.at(sign * spine.half), other.at(sign * other.half))
    for (from, to) in [(end, other.nearest(end)), (spine.nearest(other_end), other_end)] {
      if overlap(from, to, radius, clearance) is some(found) { overlaps.push(found) }
    }
  }

  merged(overlaps)
}

fn overlap(from: Vector, to: Vector, radius: F64, clearance: F64) -> Contact? {
  gap = (to - from).length()
  if gap >= clearance or gap == 0.0 { return none }
  normal = (to - from) / gap
  Contact { point: from + normal * radius, normal, depth: clearance - gap }
}

// Pencils that meet flat on touch in several places, and push each other from between those.
fn merged(overlaps: [Contact]) -> Contact? {
  deepest = try overlaps.max_by(found => found.depth)
  total_depth = overlaps.sum(found => found.depth)
  var point = Vector {}
  for found in overlaps { point += found.point * (found.depth / total_depth) }
  Contact { ..deepest, point }
}

// Parts the two bodies, and returns how fast they were closing. One of them must be movable.
pub fn Contact.resolve(self, edit first: Body, edit second: Body) -> F64 {
  closing = (first.motion.velocity_at(@point) - second.motion.velocity_at(@point)).dot(@normal)
  if closing > 0.0 {
    bounce = (first.shape.bounce + second.shape.bounce) / 2.0
    give = first.give(@point, @normal) + second.give(@point, @normal)
    impulse = @normal * ((1.0 + bounce) * closing / give)
    first.push(@point, -impulse)
    second.push(@point, impulse)
  }

  shift = @normal * (@depth / (first.shape.inverse_mass + second.shape.inverse_mass))
  first.motion.center -= shift * first.shape.inverse_mass
  second.motion.center += shift * second.shape.inverse_mass
  closing
}
