// A second way to measure overlaps. It shares no geometry with contact.stet, and unlike that, it
// sees two bodies that lie across each other.
import math { pi }
import ./body { Body, Motion }
import ./desk
import ./pencil { Pencil }
import ./vector { Vector }

// The distance from a point along one body's spine to the other's spine.
fn gap_at(body: Body, along: F64, other: Body) -> F64 {
  x = body.motion.center.x + along * body.motion.angle.cos() - other.motion.center.x
  y = body.motion.center.y + along * body.motion.angle.sin() - other.motion.center.y
  (cos, sin) = (other.motion.angle.cos(), other.motion.angle.sin())
  past_end = max((x * cos + y * sin).abs() - other.shape.half_spine, 0.0)
  past_end.hypot(y * cos - x * sin)
}

// The gap falls and then rises along the spine, so its least value can be found by narrowing down.
fn overlap(body: Body, other: Body) -> F64 {
  var low = -body.shape.half_spine, high = body.shape.half_spine
  clearance = body.shape.radius + other.shape.radius
  loop {
    third = (high - low) / 3.0
    (near, far) = (gap_at(body, low + third, other), gap_at(body, high - third, other))
    if min(near, far) - third >= clearance { return 0.0 }
    if third < 1e-6 { return max(clearance - near, 0.0) }
    if near < far { high -= third } else { low += third }
  }
}

pub fn deepest_overlap(bodies: [Body]) -> F64 {
  standing = bodies.filter(body => desk.holds(body.motion))
  var deepest = 0.0
  for i, body in standing {
    for other in standing[..i] { deepest = max(deepest, overlap(body, other)) }
  }

  deepest
}

fn lying(x: F64, y: F64, angle: F64) -> Body {
  Pencil { side: :red, grade: :soft, motion: Motion { center: Vector { x, y }, angle } }.body()
}

test "the ruler measures pencils that lie apart, side by side, end on and across each other" {
  level = lying(0.0, 0.0, 0.0)
  expect overlap(level, lying(0.0, 12.0, 0.0)) == 0.0
  expect overlap(level, lying(100.0, 8.0, 0.0)).is_near(3.0, 1e-4)
  expect overlap(level, lying(40.0, 78.5, pi / 2.0)).is_near(2.0, 1e-4)
  expect deepest_overlap([level, lying(0.0, 150.0, 0.0), lying(20.0, 10.0, 1.0)])
    .is_near(11.0, 1e-4)
}
