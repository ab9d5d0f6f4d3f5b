const down = Vector { y: 1.0 }

fn rod(mass: F64 = 6.0) -> Body {
  shape = Shape {
    half_spine: 60.0,
    radius: 5.0,
    inverse_mass: 1.0 / mass,
    friction: 1000.0,
    bounce: 0.5,
  }

  Body { shape, motion: Motion { center: Vector {} } }
}

fn struck(at: F64, mass: F64 = 6.0) -> Body {
  var body = rod(mass: mass)
  body.strike(Vector { x: at }, down, 1000.0)
  body
}

test "a strike at the balance point slides without spinning" {
  motion = struck(0.0).motion
  expect motion.spin == 0.0
  expect motion.velocity.y.is_near(1000.0 * 9.0 / (9.0 + 6.0), 1e-9)
}

test "a strike toward an end trades slide for spin" {
  expect struck(50.0).motion.spin > 0.0 and struck(-50.0).motion.spin < 0.0
  expect struck(50.0).motion.velocity.y < struck(20.0).motion.velocity.y
}

test "a lighter body leaves faster, with less momentum" {
  light = struck(0.0, mass: 2.0).motion.velocity.y
  heavy = struck(0.0, mass: 6.0).motion.velocity.y
  expect light > heavy and light * 2.0 < heavy * 6.0
}

test "a slide is as long as the textbook says" {
  var body = struck(0.0)
  for _ in 0..1000 { body.slide(0.001) }
  expect body.motion.is_still()
  expect body.motion.center.y.is_near(600.0 * 600.0 / (2.0 * 1000.0), 0.5)
}

test "the slide and the spin end together" {
  var body = struck(40.0)
  for _ in 0..1000 {
    body.slide(0.001)
    expect (body.motion.spin == 0.0) == (body.motion.velocity.y == 0.0)
  }

  expect body.motion.is_still()
}
