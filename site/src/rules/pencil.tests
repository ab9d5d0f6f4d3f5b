fn level(length: Length) -> Pencil {
  Pencil {
    side: :red,
    grade: :soft,
    length,
    motion: Motion { center: Vector { x: 10.0, y: 20.0 } },
  }
}

test "a stub is a smaller target, and is lighter in proportion" {
  (whole, stub) = (level(150).body().shape, level(30).body().shape)
  expect whole.reach() == 75.0 and stub.reach() == 15.0
  expect stub.inverse_mass.is_near(5.0 * whole.inverse_mass, 1e-9)
}

test "a spot is found again from its point" (length: Length, spot: Spot) {
  expect level(length).spot_nearest(level(length).point_at(spot)) == spot
}

expect level(150).spot_nearest(Vector { x: 500.0 }) == 100
