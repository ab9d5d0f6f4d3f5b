// A duel. Whoever is playing, its pencils change only through `put_down`, `flick` and `tick`. As an
// old save is played over, `flick_at_flat_price` also lends one an HB's grade for a single flick.
import ./body { Body }
import ./clutter { Thing }
import ./contact { is_overlapping }
import ./desk { Knock }
import ./layout { Layout, Opening, starting_pencils }
import ./pencil { Pencil, Side, Spot }
import ./place { Place, is_in_own_zone }
import ./sharpening { Strength, cost, stub_length }
import ./vector { Vector }

pub const pencil_count = 6

// The bell ends a duel that nobody has won, so that two stubs can't dodge each other for ever.
pub const flicks_before_bell = 24

const finger_speed_per_strength = 22.0

pub type PencilId = Int where 0 <= it < pencil_count

// Whole degrees, clockwise from the right.
pub type Heading = Int where 0 <= it < 360

pub data Flick { pencil: PencilId, spot: Spot, heading: Heading, strength: Strength }

pub fn Flick.direction(self) -> Vector { Vector.at_angle(F64(@heading).to_radians()) }

// Where the marker is shown and the blow lands. The spot is measured on the pencil as it lies
// before the flick, but can be no further out than the sharpened one reaches.
pub fn Flick.point_on(self, pencil: Pencil) -> Vector {
  outermost = Pencil { ..pencil, length: pencil.length - pencil.cost(@strength) }.half_spine()
  pencil.point_along(pencil.distance_to(@spot).clamp(-outermost, outermost))
}

pub fn heading_of(direction: Vector) -> Heading {
  direction.angle().to_degrees().round().to_int_clamped(-180, 180).floor_mod(360)
}

pub type Duel {
  // One that's waiting to be put down is kept at its usual place, but is in nothing's way.
  pub readonly pencils: List<Pencil>,
  pub readonly clutter: List<Thing>,
  pub readonly turn: Side,
  pub readonly down_count: Int,
  pub readonly flicks_left: Int = flicks_before_bell,
  pub readonly is_moving: Bool = false,
}
  claim @pencils.size == pencil_count
  claim 0 <= @flicks_left <= flicks_before_bell
  claim 0 <= @down_count <= pencil_count
  claim every id, pencil in @pencils { (pencil.side == :red) == (id < 3) }
  // Until all six are down, nothing has been flicked, sharpened or lost.
  claim if @down_count < 6 {
    @flicks_left == 24
      and not @is_moving
      and every pencil in @pencils { pencil.length == 150 and is_in_own_zone(pencil) }
  }
  claim every method { nothing_comes_back(old self, self) }
  claim every method { only_flicks_move(old self, self) }

// Unless a flick begins or is under way, what's on the desk stays there, just as it lies.
pub spec fn only_flicks_move(before: Duel, after: Duel) -> Bool {
  if not before.is_moving and after.flicks_left == before.flicks_left {
    not after.is_moving
      and identical(after.clutter, before.clutter)
      and every id in 0..pencil_count {
        if before.is_down(id) {
          after.is_down(id) and identical(after.pencils[id], before.pencils[id])
        }
      }
  }
}

// No pencil grows, changes its side or grade, or returns from the floor, and the bell is never put
// back.
pub spec fn nothing_comes_back(before: Duel, after: Duel) -> Bool {
  after.flicks_left <= before.flicks_left and every id, was in before.pencils {
    now = after.pencils[id]
    now.length <= was.length
      and now.side == was.side
      and now.grade == was.grade
      and (was.is_on_desk() or not now.is_on_desk())
  }
}

pub fn Duel.new(layout: Layout, first: Side, opening: Opening = :usual) -> Duel {
  claim result.down_count == if opening == :usual { 6 } else { 0 }
  claim result.turn == first and result.flicks_left == 24 and not result.is_moving
  claim every id, pencil in result.pencils {
    pencil.length == 150 and pencil.is_on_desk() and (pencil.side == :red) == (id < 3)
  }

  claim result.pencils.map(pencil => pencil.grade) == [:soft, :medium, :hard, :soft, :medium, :hard]

  down_count = if opening == :usual { pencil_count } else { 0 }
  Duel { pencils: starting_pencils(), clutter: layout.clutter(), turn: first, down_count }
}

pub fn Duel.is_placing(self) -> Bool { @down_count < pencil_count }

// The sides take turns, so the one that's to play is never ahead.
pub fn Duel.is_down(self, id: PencilId) -> Bool {
  claim @is_placing() or result
  claim @down_count > 0 or not result

  id % 3 < (@down_count + (if @pencils[id].side == @turn { 0 } else { 1 })) / 2
}

// The pencil that's next to be put down: both 2Bs, then both HBs, then both 2Hs.
pub fn Duel.in_hand(self) -> PencilId? {
  claim (result is none) == (@down_count == 6)
  claim if result is some(id) {
    @pencils[id].side == @turn and id % 3 == @down_count / 2 and not @is_down(id)
  }

  if not @is_placing() { return none }
  3 * Int(@turn) + @down_count / 2
}

// The pencil in hand, as it would lie at this place.
pub fn Duel.held_at(self, place: Place) -> Pencil? {
  held = @pencils[try @in_hand()]
  place.pencil(held.side, held.grade)
}

pub spec fn is_clear_of_all(pencil: Pencil, duel: Duel) -> Bool {
  (every thing in duel.clutter { not is_overlapping(pencil.body(), thing.body()) })
    and every id in 0..pencil_count {
      not duel.is_down(id) or not is_overlapping(pencil.body(), duel.pencils[id].body())
    }
}

// The name of something on the desk that this pencil would overlap.
pub fn Duel.obstacle_to(self, pencil: Pencil) -> Text? {
  claim (result is none) == is_clear_of_all(pencil, self)

  for thing in @clutter {
    if is_overlapping(pencil.body(), thing.body()) { return thing.kind.title() }
  }

  for id in 0..pencil_count {
    other = @pencils[id]
    if @is_down(id) and is_overlapping(pencil.body(), other.body()) { return other.name() }
  }

  none
}

pub fn Duel.allows_place(self, place: Place) -> Bool {
  claim result == (@held_at(place) is some(held) and is_clear_of_all(held, self))

  @held_at(place) is some(pencil) and @obstacle_to(pencil) is none
}

// Puts down the pencil in hand, and passes the turn. Returns false if that isn't allowed.
pub fn Duel.put_down(edit self, place: Place) -> Bool {
  claim result == old @allows_place(place)
  claim if result { has_put_down(old self, self, place) } else { identical(self, old self) }

  if not @allows_place(place) { return false }
  id = @in_hand() else panic("there's no pencil in hand")
  @pencils[id] = place.pencil(@pencils[id].side, @pencils[id].grade)
  @down_count += 1
  @turn = @turn.other()
  true
}

// One more pencil is down, at this place in its own zone and overlapping nothing. It was free, and
// nothing was pushed aside.
pub spec fn has_put_down(before: Duel, after: Duel, place: Place) -> Bool {
  before.in_hand() is some(id)
    and identical(after.pencils[id], place.pencil(before.turn, before.pencils[id].grade))
    and is_in_own_zone(after.pencils[id])
    and is_clear_of_all(after.pencils[id], before)
    and after.down_count == before.down_count + 1
    and after.turn != before.turn
    and after.flicks_left == 24
    and only_flicks_move(before, after)
    and every other in 0..pencil_count {
      after.is_down(other) == (other == id or before.is_down(other))
    }
}

pub fn Duel.has_pencils(self, side: Side) -> Bool {
  @pencils.any(pencil => pencil.side == side and pencil.is_on_desk())
}

pub fn Duel.is_over(self) -> Bool {
  spec is_wiped_out = any side: Side {
    every pencil in @pencils { pencil.side != side or not pencil.is_on_desk() }
  }

  claim result == (not @is_moving and (@flicks_left == 0 or is_wiped_out))
  claim @down_count == 6 or not result

  not @is_moving and (@flicks_left == 0 or not @has_pencils(:red) or not @has_pencils(:blue))
}

pub fn Duel.can_flick(self, id: PencilId) -> Bool {
  is_ready = not @is_placing() and not @is_moving and not @is_over()
  is_ready and @pencils[id].side == @turn and @pencils[id].is_on_desk()
}

pub fn Duel.allows(self, flick: Flick) -> Bool {
  @can_flick(flick.pencil) and flick.strength <= @pencils[flick.pencil].strength_limit()
}

// The pencil is sharpened first, and keeps its balance point, so that paying can't tip it off the
// desk. Returns false if the flick isn't allowed.
pub fn Duel.flick(edit self, flick: Flick) -> Bool {
  spec chosen = old @pencils[flick.pencil]
  spec is_ready = old @down_count == 6 and not old @is_moving and not old @is_over()
  spec can_pay = chosen.length - chosen.cost(flick.strength) >= stub_length
  claim result == (is_ready and chosen.side == old @turn and chosen.is_on_desk() and can_pay)
  claim if result { @flicks_left == old @flicks_left - 1 } else { identical(self, old self) }
  claim if result { @is_moving and @turn == old @turn and @down_count == 6 }

  // The pencil that's flicked pays exactly its own price, and no other pays anything.
  claim every id, pencil in old @pencils {
    @pencils[id].length
      == pencil.length
        - (if result and id == flick.pencil { pencil.cost(flick.strength) } else { 0 })
  }

  // No balance point moves, so nothing is moved on or off the desk.
  claim every id, pencil in old @pencils {
    identical(@pencils[id].motion.center, pencil.motion.center)
  }

  // Whoever is playing, one pencil is struck once, at its marker and as hard as it has paid for.
  claim Body.strike.calls.size <= 1
  claim before Body.strike(body, _, direction, finger_speed) {
    identical(body.motion, chosen.motion)
      and identical(direction, flick.direction())
      and identical(finger_speed, F64(flick.strength) * 22.0)
  }

  claim if result {
    any Body.strike(struck, point) returned _ {
      identical(struck, @pencils[flick.pencil].body()) and identical(point, flick.point_on(chosen))
    }
  }

  claim every id, pencil in old @pencils { id == flick.pencil or identical(@pencils[id], pencil) }
  claim identical(@clutter, old @clutter)

  if not @allows(flick) { return false }
  edit pencil = @pencils[flick.pencil]
  point = flick.point_on(pencil)
  pencil.length -= pencil.cost(flick.strength)
  var struck = pencil.body()
  struck.strike(point, flick.direction(), F64(flick.strength) * finger_speed_per_strength)
  pencil.motion = struck.motion
  @flicks_left -= 1
  @is_moving = true
  true
}

// Before the grade set the price, every pencil paid as an HB does. This is only for playing over a
// flick that was saved then. The price also decides how hard a pencil may flick, and how far out it
// can be struck. `flick` gets all three from the grade, which changes nothing else, so flicking the
// pencil as an HB gives just the flick that was saved.
pub fn Duel.flick_at_flat_price(edit self, flick: Flick) -> Bool {
  claim every id, pencil in old @pencils {
    paid = if result and id == flick.pencil { cost(:medium, flick.strength) } else { 0 }
    @pencils[id].length == pencil.length - paid
  }

  grade = @pencils[flick.pencil].grade
  @pencils[flick.pencil].grade = :medium
  is_played = @flick(flick)
  @pencils[flick.pencil].grade = grade
  is_played
}

// Plays out one tick of a flick. The turn passes once everything has stopped or fallen.
pub fn Duel.tick(edit self) -> List<Knock> {
  claim every id, pencil in old @pencils {
    identical(@pencils[id], Pencil { ..pencil, motion: @pencils[id].motion })
  }

  claim every id, pencil in old @pencils { pencil.is_on_desk() or not @pencils[id].is_on_desk() }
  claim @flicks_left == old @flicks_left and @down_count == old @down_count
  claim (@turn != old @turn) == (old @is_moving and not @is_moving)
  claim if not old @is_moving { identical(self, old self) }

  // A pencil that's heading for the edge isn't saved by the turn ending early.
  claim if @turn != old @turn {
    every pencil in @pencils {
      (pencil.motion.velocity == Vector {} and pencil.motion.spin == 0.0) or not pencil.is_on_desk()
    }
  }

  if not @is_moving { return [] }
  var bodies = @bodies()
  knocks = desk.tick(edit bodies)
  for id in 0..pencil_count { @pencils[id].motion = bodies[id].motion }
  for i in 0..@clutter.size { @clutter[i].motion = bodies[pencil_count + i].motion }
  if not bodies.any(body => desk.is_sliding(body.motion)) {
    @is_moving = false
    @turn = @turn.other()
  }

  knocks
}

pub fn Duel.settle(edit self) {
  claim not @is_moving and (@turn != old @turn) == old @is_moving
  claim @flicks_left == old @flicks_left and @down_count == old @down_count
  claim every id, pencil in old @pencils { @pencils[id].length == pencil.length }

  while @is_moving { _ = @tick() }
}

fn Duel.bodies(self) -> List<Body> {
  @pencils.map(pencil => pencil.body()) + @clutter.map(thing => thing.body())
}
