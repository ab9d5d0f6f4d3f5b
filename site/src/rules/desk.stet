// The desk, and what happens to the bodies on it as time passes. Its middle is at (0, 0).
import ./body { Body, Motion }
import ./contact
import ./vector { Vector }

pub const width = 640.0
pub const depth = 420.0
pub const tick_seconds = 1.0 / 120.0

// Nothing moves further than this between two looks for contacts, so that even the fastest pencil
// can't pass through another.
const longest_stride = 2.0
const quietest_knock = 40.0

// An overlap this shallow can't be seen, so it isn't worth another pass. The limit on passes keeps
// a jam from stalling the page. It's high because a pencil that's wedged at both ends is pushed
// back and forth, and works its way out by only a little each time.
const slight_overlap = 0.01
const most_passes = 5000

pub data Knock { point: Vector, speed: F64 }

// Only the balance point matters, however much overhangs.
pub fn holds(motion: Motion) -> Bool {
  -width / 2.0 <= motion.center.x <= width / 2.0 and -depth / 2.0 <= motion.center.y <= depth / 2.0
}

// How far a point on the desk is from the nearest edge.
pub fn margin(point: Vector) -> F64 {
  min(width / 2.0 - point.x.abs(), depth / 2.0 - point.y.abs())
}

pub fn is_sliding(motion: Motion) -> Bool { holds(motion) and not motion.is_still() }

// Moves everything on by one tick. A body that has fallen stays just as it was when it went over.
pub fn tick(edit bodies: List<Body>) -> List<Knock> {
  claim bodies.size == old bodies.size
  claim every i, body in old bodies { holds(body.motion) or identical(bodies[i], body) }

  strides = (top_speed(bodies) * tick_seconds / longest_stride).ceil().to_int_clamped(1, 100)
  var knocks = List<Knock>()
  var has_moved = List.filled(bodies.size, false)
  for _ in 0..strides {
    for i in 0..bodies.size {
      has_moved[i] = is_sliding(bodies[i].motion)
      if has_moved[i] { bodies[i].slide(tick_seconds / F64(strides)) }
    }

    // Parting two bodies can press one of them into a third, so a crowd takes several passes.
    for _ in 0..most_passes {
      if collide(edit bodies, edit has_moved, edit knocks) <= slight_overlap { break }
    }
  }

  knocks
}

fn top_speed(bodies: [Body]) -> F64 {
  var fastest = 0.0
  for body in bodies {
    if not is_sliding(body.motion) { continue }
    end_speed = body.motion.spin.abs() * body.shape.half_spine
    fastest = max(fastest, body.motion.velocity.length() + end_speed)
  }

  fastest
}

// Bounces each pair that touches, and returns the deepest overlap that it found. It goes by what
// has moved in this stride, and not by what has speed, since a body may have just stopped, or been
// shoved aside without gaining any.
fn collide(edit bodies: List<Body>, edit has_moved: List<Bool>, edit knocks: List<Knock>) -> F64 {
  var deepest = 0.0
  for later in 0..bodies.size {
    for earlier in 0..later {
      if not (has_moved[earlier] or has_moved[later]) { continue }
      if not (holds(bodies[earlier].motion) and holds(bodies[later].motion)) { continue }
      touch = contact.between(bodies[earlier], bodies[later]) else continue
      speed = touch.resolve(edit bodies[..later][earlier], edit bodies[later])
      if speed >= quietest_knock { knocks.push(Knock { point: touch.point, speed }) }
      for i in [earlier, later] { has_moved[i] = bodies[i].shape.inverse_mass > 0.0 }
      deepest = max(deepest, touch.depth)
    }
  }

  deepest
}
