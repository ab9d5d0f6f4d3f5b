import random
import ./layout { Layout }
import ./pencil { Side }
import ./place { Across, Forward, Place, Turn }
import ./ruler { deepest_overlap }

fn at(side: Side, forward: Forward, across: Across, turn: Turn) -> Body {
  Place { forward, across, turn }.pencil(side, :soft).body()
}

test "pencils may touch side by side, end to end or end to side, but no more" (side: Side) {
  for turn in [-180, 0, 180] {
    first = at(side, 50, 0, turn)
    for (nearest, too_near) in [
      (at(side, 50, 11, 0), at(side, 50, 10, 0)),
      (at(side, 200, 0, 0), at(side, 199, 0, 0)),
      (at(side, 70, -81, 90), at(side, 70, -80, 90)),
    ] {
      expect not is_overlapping(first, nearest) and is_overlapping(first, too_near)
    }
  }
}

test "pencils overlap if they cross, or one lies right on the other" (side: Side, turn: Turn) {
  expect is_overlapping(at(side, 100, 0, 0), at(side, 100, 0, turn))
  expect is_overlapping(at(side, 100, 0, 0), at(side, 140, 0, turn))
}

test "pencils that are in line on a slant don't overlap unless they meet" (side: Side) {
  expect not is_overlapping(at(side, 0, 0, 45), at(side, 107, 107, 45))
  expect is_overlapping(at(side, 0, 0, 45), at(side, 106, 106, 45))
}

test "overlaps agree with the ruler's at any place, beside a pencil and each desk's clutter" (
  layout: Layout,
  side: Side,
  seed: Int,
) {
  var rng = random.new(seed)
  [placed, other] = List.filled_by(
    2,
    _ => at(side, rng.between(100, 220), rng.between(-210, 210), rng.between(-180, 180)),
  ) else panic("there are two")
  for body in layout.clutter().map(thing => thing.body()) + [other] {
    depth = deepest_overlap([placed, body])

    // The ruler is only good to a few millionths of a millimeter.
    if depth == 0.0 or depth > 1e-5 { expect is_overlapping(placed, body) == (depth > 0.0) }
    expect is_overlapping(placed, body) == is_overlapping(body, placed)
  }
}
