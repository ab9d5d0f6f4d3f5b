import ./contact

fn nudge(pencil: PencilId) -> Flick { Flick { pencil, spot: 0, heading: 0, strength: 1 } }

fn Duel.play(edit self, flick: Flick) {
  expect @flick(flick)
  @settle()
}

// This doesn't use contact.between, which can't see two pencils that lie across each other.
fn are_crossed(first: Pencil, second: Pencil) -> Bool {
  straddles(first, second) and straddles(second, first)
}

fn straddles(pencil: Pencil, line: Pencil) -> Bool {
  axis = Vector.at_angle(line.motion.angle)
  center = line.motion.center
  axis.cross(pencil.point_at(-100) - center) * axis.cross(pencil.point_at(100) - center) < 0.0
}

test "a hard flick shortens just its own pencil, and then the turn passes" {
  var duel = Duel(:maths, :red)
  expect duel.flick(Flick { pencil: 1, spot: 0, heading: 0, strength: 60 })
  expect duel.turn == :red and not duel.flick(nudge(0))
  duel.settle()
  expect duel.pencils.map(pencil => Int(pencil.length)) == [150, 138, 150, 150, 150, 150]
  expect duel.turn == :blue and duel.flicks_left == 23
}

test "neither a rival's pencil nor a fallen one can be flicked" {
  var duel = Duel(:maths, :red)
  expect not duel.flick(nudge(3))
  duel.play(Flick { pencil: 1, spot: 0, heading: 180, strength: 60 })
  duel.play(nudge(3))
  expect not duel.pencils[1].is_on_desk() and not duel.flick(nudge(1))
}

test "a stub can only make the free flicks" {
  var duel = Duel(:maths, :red)
  duel.pencils[0].length = 30
  expect not duel.flick(Flick { ..nudge(0), strength: 31 })
  expect duel.flick(Flick { ..nudge(0), strength: 30 })
}

test "the bell rings after twelve flicks each" {
  var duel = Duel(:art, :blue)
  for _ in 0..12 {
    duel.play(nudge(3))
    duel.play(nudge(0))
  }

  expect duel.is_over() and not duel.flick(nudge(3))
}

test "a duel is over when one side has no pencils left" {
  var duel = Duel(:maths, :blue)
  for pencil in 0..3 {
    duel.play(nudge(3))
    duel.play(Flick { pencil, spot: 0, heading: 180, strength: 60 })
  }

  expect duel.is_over()
}

test "every flick ends within four seconds, with nothing overlapping and nothing heavy moved" (
  layout: Layout,
  flicks: List<Flick>,
) {
  var duel = Duel(layout, :red)
  for flick in flicks {
    // Whichever pencil is drawn, its counterpart on the side to play is used.
    _ = duel.flick(Flick { ..flick, pencil: flick.pencil % 3 + 3 * Int(duel.turn) })
    for _ in 0..480 {
      if not duel.is_moving { break }
      _ = duel.tick()
      standing = duel.pencils.filter(pencil => pencil.is_on_desk())
      for i, pencil in standing {
        expect not standing[..i].any(other => are_crossed(pencil, other))
      }
    }

    expect not duel.is_moving

    bodies = duel.bodies().filter(body => desk.holds(body.motion))
    for i, body in bodies {
      expect bodies[..i].all(other => (contact.between(other, body)?.depth else 0.0) < 0.5)
    }

    expect duel.bodies().all(body => body.motion.center.length() < 400.0)
    for i, thing in layout.clutter() {
      if thing.kind.mass is none { expect duel.clutter[i] == thing }
    }
  }
}
