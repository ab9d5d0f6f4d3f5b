import math { pi }
import ./body { Shape }

fn rod(x: F64, y: F64 = 0.0, speed: F64 = 0.0, angle: F64 = pi / 2.0, mass: F64 = 6.0) -> Body {
  Body {
    shape: Shape {
      half_spine: 60.0,
      radius: 5.0,
      inverse_mass: 1.0 / mass,
      friction: 1000.0,
      bounce: 0.5,
    },
    motion: Motion { center: Vector { x, y }, angle, velocity: Vector { x: speed } },
  }
}

fn settled(take bodies: List<Body>) -> List<Body> {
  while bodies.any(body => is_sliding(body.motion)) { _ = tick(edit bodies) }
  bodies
}

fn energy(bodies: [Body]) -> F64 {
  bodies.sum(body => body.pace() * body.pace() / body.shape.inverse_mass / 2.0)
}

test "a rod stays up with nearly half of it over the edge, and falls a little further on" {
  // At 200 mm a second, it slides about 20 mm.
  expect holds(settled([rod(298.0, speed: 200.0, angle: 0.0)])[0].motion)
  expect not holds(settled([rod(301.0, speed: 200.0, angle: 0.0)])[0].motion)
}

test "a rod that has fallen hits nothing" {
  after = settled([rod(319.0, speed: 900.0, angle: 0.0), rod(320.0, y: 100.0, angle: -0.9)])
  expect not holds(after[0].motion) and after[0].motion.center.x < 323.0
  expect after[1].motion.center == Vector { x: 320.0, y: 100.0 }
}

test "a hit end on passes three quarters of the speed to an equal rod" {
  var bodies: List<Body> = [rod(-70.5, speed: 1000.0, angle: 0.0), rod(0.0)]
  [knock] = tick(edit bodies) else panic("there should be one knock")
  expect knock.point.x.is_near(-5.0, 2.0) and knock.speed.is_near(1000.0, 5.0)
  expect bodies[0].motion.velocity.x.is_near(250.0, 10.0)
  expect bodies[1].motion.velocity.x.is_near(750.0, 10.0)
}

test "rods that meet flat on don't spin" {
  after = settled([rod(-100.0, speed: 700.0), rod(0.0)])
  expect after.all(body => body.motion.angle.is_near(pi / 2.0, 0.01))
}

test "a lighter rod is shoved further" {
  light = settled([rod(-100.0, speed: 600.0), rod(0.0, mass: 2.0)])[1]
  heavy = settled([rod(-100.0, speed: 600.0), rod(0.0, mass: 6.0)])[1]
  expect light.motion.center.x > 2.0 * heavy.motion.center.x > 0.0
}

test "a spinning rod clubs a neighbor that it would have slid past" {
  var club = rod(-150.0, speed: 600.0, angle: 0.0)
  neighbor = rod(-40.0, y: 40.0, angle: 0.0)
  expect settled([club, neighbor])[1] == neighbor
  club.motion.spin = 12.0
  expect settled([club, neighbor])[1].motion.center.y > 50.0
}

test "no hit makes energy, or leaves one rod inside another" (offset: i8, turn: u8, spin: i8) {
  var bodies: List<Body> = [
    rod(-140.0, speed: 2000.0),
    rod(0.0, y: F64(offset), angle: F64(turn) / 40.0),
  ]
  bodies[0].motion.spin = F64(spin) / 4.0
  while bodies.any(body => is_sliding(body.motion)) {
    before = energy(bodies)
    _ = tick(edit bodies)
    expect energy(bodies) < before
    if bodies.all(body => holds(body.motion)) {
      expect (contact.between(bodies[0], bodies[1])?.depth else 0.0) < 0.5
    }
  }
}
