// A duel. Its pencils can only change through `flick` and `tick`, whoever is playing.
import ./body { Body }
import ./clutter { Thing }
import ./desk { Knock }
import ./layout { Layout, starting_pencils }
import ./pencil { Pencil, Side, Spot }
import ./sharpening { Strength, cost, strength_limit, stub_length }
import ./vector { Vector }

pub const pencil_count = 6

// The bell ends a duel that nobody has won, so that two stubs can't dodge each other for ever.
pub const flicks_before_bell = 24

const finger_speed_per_strength = 22.0

pub type PencilId = Int where 0 <= it < pencil_count

// Whole degrees, clockwise from the right.
pub type Heading = Int where 0 <= it < 360

pub data Flick { pencil: PencilId, spot: Spot, heading: Heading, strength: Strength }

pub fn Flick.direction(self) -> Vector { Vector.at_angle(F64(@heading).to_radians()) }

// Where the marker is shown and the blow lands. The spot is measured on the pencil as it lies
// before the flick, but can be no further out than the sharpened one reaches.
pub fn Flick.point_on(self, pencil: Pencil) -> Vector {
  outermost = Pencil { ..pencil, length: pencil.length - cost(@strength) }.half_spine()
  pencil.point_along(pencil.distance_to(@spot).clamp(-outermost, outermost))
}

pub fn heading_of(direction: Vector) -> Heading {
  direction.angle().to_degrees().round().to_int_clamped(-180, 180).floor_mod(360)
}

pub type Duel {
  pub readonly pencils: List<Pencil>,
  pub readonly clutter: List<Thing>,
  pub readonly turn: Side,
  pub readonly flicks_left: Int = flicks_before_bell,
  pub readonly is_moving: Bool = false,
}
  claim @pencils.size == pencil_count
  claim 0 <= @flicks_left <= flicks_before_bell
  claim every method { nothing_comes_back(old self, self) }

// No pencil grows, changes sides or returns from the floor, and the bell is never put back.
pub spec fn nothing_comes_back(before: Duel, after: Duel) -> Bool {
  after.flicks_left <= before.flicks_left and every id, was in before.pencils {
    now = after.pencils[id]
    now.length <= was.length and now.side == was.side and (was.is_on_desk() or not now.is_on_desk())
  }
}

pub fn Duel.new(layout: Layout, first: Side) -> Duel {
  claim result.turn == first and result.flicks_left == 24 and not result.is_moving
  claim every id, pencil in result.pencils {
    pencil.length == 150 and pencil.is_on_desk() and (pencil.side == :red) == (id < 3)
  }

  Duel { pencils: starting_pencils(), clutter: layout.clutter(), turn: first }
}

pub fn Duel.has_pencils(self, side: Side) -> Bool {
  @pencils.any(pencil => pencil.side == side and pencil.is_on_desk())
}

pub fn Duel.is_over(self) -> Bool {
  spec is_wiped_out = any side: Side {
    every pencil in @pencils { pencil.side != side or not pencil.is_on_desk() }
  }

  claim result == (not @is_moving and (@flicks_left == 0 or is_wiped_out))

  not @is_moving and (@flicks_left == 0 or not @has_pencils(:red) or not @has_pencils(:blue))
}

pub fn Duel.can_flick(self, id: PencilId) -> Bool {
  not @is_moving and not @is_over() and @pencils[id].side == @turn and @pencils[id].is_on_desk()
}

pub fn Duel.allows(self, flick: Flick) -> Bool {
  @can_flick(flick.pencil) and flick.strength <= strength_limit(@pencils[flick.pencil].length)
}

// The pencil is sharpened first, and keeps its balance point, so that paying can't tip it off the
// desk. Returns false if the flick isn't allowed.
pub fn Duel.flick(edit self, flick: Flick) -> Bool {
  spec chosen = old @pencils[flick.pencil]
  spec is_ready = not old @is_moving and not old @is_over()
  spec can_pay = chosen.length - cost(flick.strength) >= stub_length
  claim result == (is_ready and chosen.side == old @turn and chosen.is_on_desk() and can_pay)
  claim if result { @flicks_left == old @flicks_left - 1 } else { identical(self, old self) }
  claim if result { @is_moving and @turn == old @turn }

  // The pencil that's flicked pays exactly the price, and no other pays anything.
  claim every id, pencil in old @pencils {
    @pencils[id].length
      == pencil.length - (if result and id == flick.pencil { cost(flick.strength) } else { 0 })
  }

  // Nothing grows back, and nothing is moved on or off the desk.
  claim every id, pencil in old @pencils {
    @pencils[id].length <= pencil.length
      and identical(@pencils[id].motion.center, pencil.motion.center)
  }

  // Whoever is playing, one pencil is struck once, at its marker and as hard as it has paid for.
  claim Body.strike.calls.size <= 1
  claim before Body.strike(body, _, direction, finger_speed) {
    identical(body.motion, chosen.motion)
      and identical(direction, flick.direction())
      and identical(finger_speed, F64(flick.strength) * 22.0)
  }

  claim if result {
    any Body.strike(struck, point) returned _ {
      identical(struck, @pencils[flick.pencil].body()) and identical(point, flick.point_on(chosen))
    }
  }

  claim every id, pencil in old @pencils { id == flick.pencil or identical(@pencils[id], pencil) }
  claim identical(@clutter, old @clutter)

  if not @allows(flick) { return false }
  edit pencil = @pencils[flick.pencil]
  point = flick.point_on(pencil)
  pencil.length -= cost(flick.strength)
  var struck = pencil.body()
  struck.strike(point, flick.direction(), F64(flick.strength) * finger_speed_per_strength)
  pencil.motion = struck.motion
  @flicks_left -= 1
  @is_moving = true
  true
}

// Plays out one tick of a flick. The turn passes once everything has stopped or fallen.
pub fn Duel.tick(edit self) -> List<Knock> {
  claim every id, pencil in old @pencils {
    identical(@pencils[id], Pencil { ..pencil, motion: @pencils[id].motion })
  }

  claim every id, pencil in old @pencils { pencil.is_on_desk() or not @pencils[id].is_on_desk() }
  claim @flicks_left == old @flicks_left
  claim (@turn != old @turn) == (old @is_moving and not @is_moving)
  claim if not old @is_moving { identical(self, old self) }

  // A pencil that's heading for the edge isn't saved by the turn ending early.
  claim if @turn != old @turn {
    every pencil in @pencils {
      (pencil.motion.velocity == Vector {} and pencil.motion.spin == 0.0) or not pencil.is_on_desk()
    }
  }

  if not @is_moving { return [] }
  var bodies = @bodies()
  knocks = desk.tick(edit bodies)
  for id in 0..pencil_count { @pencils[id].motion = bodies[id].motion }
  for i in 0..@clutter.size { @clutter[i].motion = bodies[pencil_count + i].motion }
  if not bodies.any(body => desk.is_sliding(body.motion)) {
    @is_moving = false
    @turn = @turn.other()
  }

  knocks
}

pub fn Duel.settle(edit self) {
  claim not @is_moving and (@turn != old @turn) == old @is_moving
  claim @flicks_left == old @flicks_left
  claim every id, pencil in old @pencils { @pencils[id].length == pencil.length }

  while @is_moving { _ = @tick() }
}

fn Duel.bodies(self) -> List<Body> {
  @pencils.map(pencil => pencil.body()) + @clutter.map(thing => thing.body())
}
