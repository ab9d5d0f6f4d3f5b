import random { Rng }
import ./body { Motion }
import ./pencil { Grade }
import ./place { Across, Forward, Turn, usual_place }
import ./ruler { deepest_overlap }
import ./sharpening { Length }

fn nudge(pencil: PencilId) -> Flick { Flick { pencil, spot: 0, heading: 0, strength: 1 } }

fn Duel.play(edit self, flick: Flick) {
  expect @flick(flick)
  @settle()
}

// Plays out a flick, which has to end within four seconds, with nothing heavy moved. On the way,
// nothing may sink into anything else, let alone pass through it.
fn Duel.watch(edit self) {
  heavy = @clutter.filter(thing => thing.kind.mass is none)
  for _ in 0..480 {
    if not @is_moving { break }
    _ = @tick()
    expect deepest_overlap(@bodies()) < 0.1
  }

  expect not @is_moving and not @bodies().any(body => desk.is_sliding(body.motion))
  expect @bodies().all(body => body.motion.center.length() < 400.0)
  expect @clutter.filter(thing => thing.kind.mass is none) == heavy
}

fn resting(x: F64, y: F64, angle: F64) -> Motion { Motion { center: Vector { x, y }, angle } }

// Drops the pencils in a heap, each as near to `middle` as it will go without touching anything.
fn crowded(layout: Layout, middle: Vector, edit rng: Rng) -> Duel {
  var duel = Duel(layout, :red)
  for id in 0..pencil_count {
    duel.pencils[id].length = rng.between(30, 150)
    var spread = 1.0
    loop {
      center = middle + Vector { x: rng.normal(), y: rng.normal() } * spread
      duel.pencils[id].motion = Motion { center, angle: F64(rng.below(360)).to_radians() }
      if deepest_overlap(duel.bodies()) == 0.0 { break }
      spread += 0.5
    }
  }

  duel
}

// Stands Red's HB with one end against an apple, and swings it until the other just clears the
// pencil case. Those two are 118.6 mm apart, and neither gives way.
fn wedged(edit rng: Rng) -> Duel {
  var duel = Duel(:lunch, :red)
  duel.pencils[1].length = rng.between(119, 135)
  across = F64(-65).to_radians()
  end = Vector { x: -60.0, y: 168.0 } + Vector.at_angle(across + rng.normal() * 0.05) * 39.6
  swing = if rng.below(2) == 0 { 0.01 } else { -0.01 }
  var angle = across
  loop {
    center = end + Vector.at_angle(angle) * duel.pencils[1].half_spine()
    duel.pencils[1].motion = Motion { center, angle }
    if deepest_overlap(duel.bodies()) == 0.0 { return duel }
    angle += swing
  }
}

test "a hard flick shortens just its own pencil, and then the turn passes" {
  var duel = Duel(:maths, :red)
  expect duel.flick(Flick { pencil: 1, spot: 0, heading: 0, strength: 60 })
  expect duel.turn == :red and not duel.flick(nudge(0))
  duel.settle()
  expect duel.pencils.map(pencil => Int(pencil.length)) == [150, 138, 150, 150, 150, 150]
  expect duel.turn == :blue and duel.flicks_left == 23
}

test "pencils of any grade go alike, once they've been sharpened to the same length" (
  layout: Layout,
  grade: Grade,
  heading: Heading,
  strength: Strength,
) {
  var usual = Duel(layout, :red), regraded = Duel(layout, :red)
  for edit pencil in regraded.pencils { pencil.grade = grade }
  usual.pencils[1].length = 100 + usual.pencils[1].cost(strength)
  regraded.pencils[1].length = 100 + regraded.pencils[1].cost(strength)
  flick = Flick { pencil: 1, spot: 0, heading, strength }
  usual.play(flick)
  regraded.play(flick)
  expect regraded.bodies() == usual.bodies()
}

test "the end that's struck leads the way" {
  // Red's HB lies across the desk, so its ends start level.
  spot: Spot = each(-100, 100)
  var duel = Duel(:maths, :red)
  duel.play(Flick { pencil: 1, spot, heading: 0, strength: 15 })
  expect duel.pencils[1].point_at(spot).x > -180.0 > duel.pencils[1].point_at(-spot).x
}

test "any pencil is struck at its marker, which is as near the chosen spot as it can be" (
  length: Length,
  spot: Spot,
  wanted: Strength,
  heading: Heading,
) {
  // The pencil lies square to the flick, with its tip to the left.
  var duel = Duel(:maths, :red)
  duel.pencils[1].length = length
  duel.pencils[1].motion.angle = F64(heading - 90).to_radians()
  flick = Flick {
    pencil: 1,
    spot,
    heading,
    strength: min(wanted, duel.pencils[1].strength_limit()),
  }

  marker = flick.point_on(duel.pencils[1])
  expect duel.flick(flick)

  chosen = (F64(length) / 2.0 - 5.5) * F64(spot) / 100.0
  outermost = F64(duel.pencils[1].length) / 2.0 - 5.5
  expected = if chosen > outermost { outermost } else { max(chosen, -outermost) }
  Body { shape, motion } = duel.pencils[1].body()
  expect (shape.spread() * motion.spin / motion.velocity.length()).is_near(expected, 1e-9)
  expect (marker - motion.center - Vector.at_angle(motion.angle) * expected).length() < 1e-9
}

test "neither a rival's pencil nor a fallen one can be flicked" {
  var duel = Duel(:maths, :red)
  expect not duel.flick(nudge(3))
  duel.play(Flick { pencil: 1, spot: 0, heading: 180, strength: 60 })
  duel.play(nudge(3))
  expect not duel.pencils[1].is_on_desk() and not duel.flick(nudge(1))
}

test "a stub can only make the free flicks" {
  var duel = Duel(:maths, :red)
  duel.pencils[0].length = 30
  expect not duel.flick(Flick { ..nudge(0), strength: 31 })
  expect duel.flick(Flick { ..nudge(0), strength: 30 })
}

test "the bell rings after twelve flicks each" {
  var duel = Duel(:art, :blue)
  for _ in 0..12 {
    duel.play(nudge(3))
    duel.play(nudge(0))
  }

  expect duel.is_over() and not duel.flick(nudge(3))
}

test "a duel is over when one side has no pencils left" {
  var duel = Duel(:maths, :blue)
  for pencil in 0..3 {
    duel.play(nudge(3))
    duel.play(Flick { pencil, spot: 0, heading: 180, strength: 60 })
  }

  expect duel.is_over()
}

test "every flick ends within four seconds, with nothing overlapping and nothing heavy moved" (
  layout: Layout,
  flicks: List<Flick>,
) {
  var duel = Duel(layout, :red)
  for flick in flicks {
    // Whichever pencil is drawn, its counterpart on the side to play is used.
    _ = duel.flick(Flick { ..flick, pencil: flick.pencil % 3 + 3 * Int(duel.turn) })
    duel.watch()
  }
}

test "a flick among crowded pencils ends in time, with nothing overlapping" (
  layout: Layout,
  seed: Int,
) {
  var rng = random.new(seed)

  // On Wet lunch, this is between the pencil case and an apple, where a pencil can jam.
  var duel = crowded(layout, Vector { x: -30.0, y: 60.0 }, edit rng)
  for _ in 0..6 {
    pencil: PencilId = rng.below(3) + 3 * Int(duel.turn)
    strength = rng.between(1, duel.pencils[pencil].strength_limit())
    _ = duel.flick(Flick {
      pencil,
      spot: rng.between(-100, 100),
      heading: rng.below(360),
      strength,
    })

    duel.watch()
  }
}

test "a flick of a pencil that's wedged at both ends finishes in time, with nothing overlapping" (
  seed: Int,
) {
  var rng = random.new(seed)
  for _ in 0..5 {
    var duel = wedged(edit rng)
    expect duel.flick(Flick {
      pencil: 1,
      spot: rng.between(-100, 100),
      heading: rng.below(360),
      strength: rng.between(1, 50),
    })

    duel.watch()
  }
}

// This duel was played at the flat price. Blue's 2B couldn't pay for these flicks by its grade.
test "nothing overlaps in a duel where Red keeps to the middle of the desk" {
  var duel = Duel(:lunch, :blue)
  for (pencil, spot, heading, strength) in [
    (5, 76, 168, 83), (0, 0, 34, 30), (3, 1, 209, 62), (2, 0, 326, 30), (3, -26, 194, 74),
    (2, 0, 329, 30), (3, 4, 231, 99), (2, 0, 330, 30), (5, 15, 132, 49), (1, 0, 2, 30),
    (3, -68, 47, 64), (2, 0, 328, 30), (3, 0, 120, 31), (1, 0, 346, 30), (3, 22, 37, 65),
    (2, 0, 307, 30), (3, 39, 126, 26), (1, 0, 323, 30), (4, 5, 34, 57), (2, 0, 287, 30),
  ] {
    expect duel.flick_at_flat_price(Flick { pencil, spot, heading, strength })
    duel.watch()
  }
}

// The next flick of a duel like that once left Red's HB at rest 3.2 mm inside its 2H. The position
// is written out, since the smallest change to the physics sends twenty flicks somewhere else.
test "a pencil that's nudged slowly against a second doesn't sink into it" {
  var duel = Duel(:lunch, :blue)
  duel.pencils[1].motion = resting(-33.888, 30.148, -2.86332)
  duel.pencils[2].motion = resting(-10.303, 64.198, -0.01179)
  duel.pencils[3].motion = resting(-101.414, -11.334, 3.98881)
  duel.pencils[3].length = 34
  expect duel.flick(Flick { pencil: 3, spot: 22, heading: 30, strength: 34 })
  duel.watch()
}

test "a pencil that's turned between an apple and the pencil case sinks into neither" {
  var duel = Duel(:lunch, :red)
  duel.pencils[1].length = 124
  duel.pencils[1].motion = resting(-30.507, 77.911, 1.56295)
  expect duel.flick(Flick { pencil: 1, spot: 69, heading: 198, strength: 14 })
  duel.watch()
}

fn at(forward: Forward, across: Across, turn: Turn) -> Place { Place { forward, across, turn } }

fn Duel.held(self) -> Pencil { @pencils[@in_hand() else panic("all six are down")] }

fn Duel.blocker(self, place: Place) -> Text? { @obstacle_to(try @held_at(place)) }

fn Duel.put_rest_down(edit self) {
  while @is_placing() { expect @put_down(usual_place(@held().grade)) }
}

test "six pencils put at their usual places make the usual duel, and none is flicked sooner" (
  layout: Layout,
  first: Side,
) {
  var duel = Duel(layout, first, opening: :own)
  for stamp in ["2B", "HB", "2H"] {
    for side in [first, first.other()] {
      expect duel.held().name() == "{side.title} {stamp}" and not duel.is_over()
      for id in 0..pencil_count { expect not duel.flick(nudge(id)) }
      expect duel.put_down(usual_place(duel.held().grade))
    }
  }

  expect duel == Duel(layout, first) and not duel.put_down(at(0, 0, 0))
}

test "a pencil may touch the ink pot, but not overlap it or lie across a bottle cap" (side: Side) {
  var duel = Duel(:maths, side, opening: :own)
  for forward in [220, 219] {
    expect duel.blocker(at(forward, 0, 0)) == "the ink pot" and not duel.put_down(at(forward, 0, 0))
  }

  expect duel.put_down(at(218, 0, 0))
  expect Duel(:art, side, opening: :own).blocker(at(220, -35, 0)) == "a bottle cap"
}

test "a pencil that's down is in the way, and one that's waiting isn't" (side: Side) {
  var duel = Duel(:maths, side, opening: :own)
  expect duel.put_down(at(100, 0, 0)) and duel.put_down(usual_place(:soft))
  for place in [usual_place(:medium), at(100, 0, 0), at(100, 10, 0)] {
    expect duel.blocker(place) == "{side.title} 2B" and not duel.put_down(place)
  }

  expect duel.put_down(at(100, 11, 0))
}

test "pencils that are put down touching, or on a corner, lie still while another is flicked" (
  first: Side,
) {
  var duel = Duel(:maths, first, opening: :own)
  for place in [at(0, 210, 0), at(218, 0, 0), at(0, 199, 0), at(68, 0, 0)] {
    expect duel.put_down(place)
  }

  duel.put_rest_down()
  (before, flicked) = (copy duel, 3 * Int(first) + 2)
  duel.play(nudge(flicked))
  for id in 0..pencil_count {
    expect (duel.pencils[id] == before.pencils[id]) == (id != flicked)
  }
}

test "wherever pencils are put, the ruler finds no overlap, and flicks from there end cleanly" (
  layout: Layout,
  seed: Int,
) {
  var rng = random.new(seed)
  var duel = Duel(layout, :red, opening: :own)

  // These are crowded, and square to each other, so that many cross and some just touch.
  while duel.is_placing() {
    _ = duel.put_down(at(rng.between(60, 220), rng.between(-4, 4) * 11, rng.between(-2, 2) * 90))
      or duel.put_down(at(rng.between(0, 220), rng.between(-210, 210), rng.between(-180, 180)))
  }

  expect deepest_overlap(duel.bodies()) < 1e-5
  for _ in 0..2 {
    pencil: PencilId = rng.below(3) + 3 * Int(duel.turn)
    spot = rng.between(-100, 100)
    _ = duel.flick(Flick { pencil, spot, heading: rng.below(360), strength: rng.between(1, 100) })
    duel.watch()
  }
}
