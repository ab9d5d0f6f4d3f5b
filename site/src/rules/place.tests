import math { pi }

test "a place is measured from its owner's end, with right as that owner sees it" {
  place = Place { forward: 60, across: 50, turn: 45 }
  (red, blue) = (place.pencil(:red, :soft).motion, place.pencil(:blue, :soft).motion)
  expect red.center == Vector { x: -260.0, y: 50.0 } and red.angle.is_near(pi / 4.0, 1e-12)
  expect blue.center == Vector { x: 260.0, y: -50.0 } and blue.angle.is_near(1.25 * pi, 1e-12)
}
