// The duel that's really being played, and who is playing it. The computer and the aiming outlines
// try flicks on copies of the duel, but there's no way to put one of those back in its place.
import json { Json }
import ./computer { Level, Search }
import ./desk { Knock }
import ./duel { Duel, Flick, PencilId, has_put_down, nothing_comes_back, only_flicks_move }
import ./layout { Layout, Opening }
import ./pencil { Grade, Pencil, Side }
import ./place { Place }
import ./sharpening { cost }
import ./survey { Survey, is_full_survey }

// `computer` is none when two friends are playing. Otherwise the computer plays Blue.
pub data Setup {
  layout: Layout = :maths,
  computer: Level? = Level.daydreamer,
  first: Side = :red,
  opening: Opening = :usual,
}

// All that it takes to play a duel over again, since a flick always ends the same way.
pub data Transcript {
  setup: Setup,
  places: List<Place> = [],
  flicks: List<Flick>,
  // A save from before the grade set the price has none, and all its flicks paid the flat price.
  flat_count: Int? = none,
}

pub Transcript is Json { is_saved = true }

pub type Game {
  pub readonly setup: Setup,
  pub readonly duel: Duel,
  // This only tells each duel from the one before it, while the page is open.
  pub readonly duel_number: Int = 1,
  // Nobody chose this duel. The page opened with it for want of a save that it could use.
  is_first_visit: Bool = false,
  pub readonly places: List<Place> = [],
  pub readonly flicks: List<Flick> = [],
  // The first this many flicks were played before the grade set the price, and paid as an HB does.
  pub readonly flat_count: Int = 0,
  // The pencils as they were before the latest flick.
  pub readonly earlier_pencils: List<Pencil> = [],
}
  // The places and flicks that are noted account for every turn and every millimeter that's spent.
  claim @duel.down_count == @places.size + (if @setup.opening == :usual { 6 } else { 0 })
  claim @duel.flicks_left == 24 - @flicks.size
  claim 0 <= @flat_count <= @flicks.size
  claim every id, pencil in @duel.pencils {
    flat = spent(@flicks[..@flat_count], id, :medium)
    pencil.length == 150 - flat - spent(@flicks[@flat_count..], id, pencil.grade)
  }
  claim (@duel.turn == @setup.first)
    == (((@places.size + @flicks.size) % 2 == 0) != @duel.is_moving)
  claim every method { is_fair_step(old self, self) }
  claim every method except [start] { nothing_comes_back(old @duel, @duel) }
  claim every method except [start] { only_flicks_move(old @duel, @duel) }
  // It's the real duel that's flicked or slid, and not a copy that has had extra turns.
  claim every method {
    before Duel.flick(duel, _) { identical(duel, old @duel) }
  }
  claim every method {
    before Duel.tick(duel) { identical(duel, old @duel) }
  }

spec fn spent(flicks: [Flick], id: Int, grade: Grade) -> Int {
  flicks.sum(flick => if flick.pencil == id { cost(grade, flick.strength) } else { 0 })
}

// A duel changes only by an allowed place, by an allowed flick, by its sliding, or by starting a
// new one.
pub spec fn is_fair_step(before: Game, after: Game) -> Bool {
  identical(after, before)
    or has_placed(before, after)
    or has_flicked(before, after)
    or has_slid(before, after)
    or has_restarted(before, after)
}

spec fn is_same_duel(before: Game, after: Game) -> Bool {
  after.setup == before.setup
    and after.duel_number == before.duel_number
    and after.is_first_visit == before.is_first_visit
}

spec fn has_placed(before: Game, after: Game) -> Bool {
  after.places.last() is some(place)
    and after.places == before.places + [place]
    and has_put_down(before.duel, after.duel, place)
    and after.flicks.is_empty()
    and is_same_duel(before, after)
}

spec fn has_flicked(before: Game, after: Game) -> Bool {
  any Duel.flick(flicked, flick) returned true {
    is_paid_for = every id, was in before.duel.pencils {
      paid = was.length - flicked.pencils[id].length
      paid == if id == flick.pencil { was.cost(flick.strength) } else { 0 }
    }

    is_noted = after.flicks == before.flicks + [flick]
      and after.flat_count == before.flat_count
      and after.places == before.places
      and identical(after.earlier_pencils, before.duel.pencils)
    before.duel.allows(flick)
      and is_paid_for
      and is_noted
      and is_same_duel(before, after)
      and identical(after.duel, flicked)
  }
}

spec fn has_slid(before: Game, after: Game) -> Bool {
  any Duel.tick(slid) returned _ {
    is_free = every id, was in before.duel.pencils { slid.pencils[id].length == was.length }
    before.duel.is_moving and is_free and identical(after, Game { ..before, duel: slid })
  }
}

spec fn has_restarted(before: Game, after: Game) -> Bool {
  after.duel_number == before.duel_number + 1
    and not after.is_first_visit
    and after.flicks.is_empty()
    and after.places.is_empty()
    and identical(
      after.duel,
      Duel(after.setup.layout, after.setup.first, opening: after.setup.opening),
    )
}

spec fn is_computers_pencil(game: Game, id: PencilId) -> Bool {
  game.setup.computer is not none and game.duel.pencils[id].side == :blue
}

pub fn Game.new(setup: Setup, is_first_visit: Bool = false) -> Game {
  Game { setup, duel: Duel(setup.layout, setup.first, opening: setup.opening), is_first_visit }
}

// Whoever has flicked, started a duel or come back to a saved one needs no demonstration.
pub fn Game.is_for_newcomer(self) -> Bool { @is_first_visit and @flicks.is_empty() }

pub fn Game.transcript(self) -> Transcript {
  Transcript { setup: @setup, places: @places, flicks: @flicks, flat_count: @flat_count }
}

// The game once these pencils are down and these flicks have come to rest, or none if the rules
// refuse one of them.
pub fn Game.replay(transcript: Transcript) -> Game? {
  claim if result is some(game) {
    game.setup == transcript.setup
      and game.places == transcript.places
      and game.flicks == transcript.flicks
      and game.flat_count == (transcript.flat_count else transcript.flicks.size)
      and not game.duel.is_moving
  }

  Transcript { setup, places, flicks, .. } = transcript
  flat_count = transcript.flat_count else flicks.size
  if not (0 <= flat_count <= flicks.size) { return none }
  var duel = Duel(setup.layout, setup.first, opening: setup.opening)
  for at, place in places {
    invariant (duel.turn == setup.first) == (at % 2 == 0)

    if not duel.put_down(place) { return none }
  }

  var earlier_pencils = List<Pencil>()
  for at, flick in flicks {
    invariant duel.flicks_left == 24 - at and not duel.is_moving
    invariant (duel.turn == setup.first) == ((places.size + at) % 2 == 0)
    invariant every id, pencil in duel.pencils {
      flat = spent(flicks[..min(at, flat_count)], id, :medium)
      pencil.length == 150 - flat - spent(flicks[min(at, flat_count)..at], id, pencil.grade)
    }

    earlier_pencils = duel.pencils
    is_played = if at < flat_count { duel.flick_at_flat_price(flick) } else { duel.flick(flick) }
    if not is_played { return none }
    duel.settle()
  }

  Game { setup, duel, places, flicks, flat_count, earlier_pencils }
}

fn Game.put_down(edit self, place: Place) -> Bool {
  if not @duel.put_down(place) { return false }
  @places.push(place)
  true
}

fn Game.play(edit self, flick: Flick) -> Bool {
  before = copy @duel.pencils
  if not @duel.flick(flick) { return false }
  @flicks.push(flick)
  @earlier_pencils = before
  true
}

pub fn Game.start(edit self, setup: Setup) {
  claim @setup == setup and has_restarted(old self, self)

  self = Game { ..Game(setup), duel_number: @duel_number + 1 }
}

pub fn Game.is_computers_turn(self) -> Bool {
  @setup.computer is not none
    and @duel.turn == :blue
    and not @duel.is_moving
    and not @duel.is_over()
}

spec fn is_computers_hand(game: Game) -> Bool {
  game.duel.in_hand() is some(id) and is_computers_pencil(game, id)
}

pub fn Game.place_by_hand(edit self, place: Place) -> Bool {
  claim result == (old @duel.allows_place(place) and not is_computers_hand(old self))
  claim if result {
    has_placed(old self, self) and @places.last() == place
  } else {
    identical(self, old self)
  }

  not @is_computers_turn() and @put_down(place)
}

pub fn Game.survey(self, seed: Int) -> Survey? {
  claim (result is not none) == is_computers_hand(self)
  claim if result is some(survey) {
    @setup.computer is some(level) and is_full_survey(survey, @duel, level)
  }

  if not @is_computers_turn() or not @duel.is_placing() { return none }
  Survey(@duel, try @setup.computer, seed)
}

pub fn Game.place_by_computer(edit self, place: Place) -> Bool {
  claim result == (old @duel.allows_place(place) and is_computers_hand(old self))
  claim if result {
    has_placed(old self, self) and @places.last() == place
  } else {
    identical(self, old self)
  }

  @is_computers_turn() and @put_down(place)
}

pub fn Game.can_pick(self, id: PencilId) -> Bool {
  not @is_computers_turn() and @duel.can_flick(id)
}

pub fn Game.flick_by_hand(edit self, flick: Flick) -> Bool {
  claim result == (old @duel.allows(flick) and not is_computers_pencil(old self, flick.pencil))
  claim if result { has_flicked(old self, self) } else { identical(self, old self) }
  claim before Duel.flick(_, played) { played == flick }

  @can_pick(flick.pencil) and @play(flick)
}

pub fn Game.new_search(self, seed: Int) -> Search? {
  claim (result is not none) == (@is_computers_turn() and not @duel.is_placing())
  claim if result is some(search) {
    identical(search.duel, @duel) and search.level == @setup.computer and search.trials.is_empty()
  }

  if not @is_computers_turn() or @duel.is_placing() { return none }
  Search(@duel, try @setup.computer, seed)
}

pub spec fn is_full_search(search: Search, game: Game) -> Bool {
  identical(search.duel, game.duel)
    and game.setup.computer is some(level)
    and search.trials.size == level.trial_count
}

pub fn Game.flick_by_computer(edit self, flick: Flick) -> Bool {
  claim result == (old @duel.allows(flick) and is_computers_pencil(old self, flick.pencil))
  claim if result { has_flicked(old self, self) } else { identical(self, old self) }
  claim before Duel.flick(_, played) { played == flick }

  @is_computers_turn() and @play(flick)
}

pub fn Game.tick(edit self) -> List<Knock> { @duel.tick() }
