// The page's one game. Only a var's own file can assign to it, so this one is kept away from every
// handler and task. They can reach it only by these functions, which package.stet lists.
// Put no task here (see current.tests).
import ./rules/desk { Knock }
import ./rules/duel as duels { Duel, Flick }
import ./rules/game as games { Setup, is_fair_step }
import ./rules/place { Place }
import ./saving

pub var game = saving.opening_game()

// A page that has been left plays nothing, until Back has found that its game is still the latest.
pub live is_away = saving.is_away
pub live is_behind = saving.is_behind

pub fn start(setup: Setup) {
  claim is_fair_step(old @game, @game)
  claim if saving.is_away { identical(@game, old @game) }
  claim if not saving.is_away {
    @game.setup == setup
      and identical(@game.duel, Duel(setup.layout, setup.first, opening: setup.opening))
      and any saving.save(saved) returned _ { identical(saved, @game) }
  }

  if saving.is_away { return }
  @game.start(setup)
  saving.save(@game)
}

pub fn place_by_hand(place: Place) -> Bool {
  claim is_fair_step(old @game, @game)
  claim if saving.is_away { identical(@game, old @game) }
  claim if result { @game.places == old @game.places + [place] }
  claim result == any saving.save(saved) returned _ { identical(saved, @game) }

  is_placed = not saving.is_away and @game.place_by_hand(place)
  if is_placed { saving.save(@game) }
  is_placed
}

pub fn place_by_computer(place: Place) -> Bool {
  claim is_fair_step(old @game, @game)
  claim if saving.is_away { identical(@game, old @game) }
  claim if result { @game.places == old @game.places + [place] }
  claim result == any saving.save(saved) returned _ { identical(saved, @game) }

  is_placed = not saving.is_away and @game.place_by_computer(place)
  if is_placed { saving.save(@game) }
  is_placed
}

pub fn flick_by_hand(flick: Flick) -> Bool {
  claim is_fair_step(old @game, @game)
  claim if saving.is_away { identical(@game, old @game) }
  claim before Duel.flick(duel, played) { identical(duel, old @game.duel) and played == flick }
  claim result == any saving.save(saved) returned _ { identical(saved, @game) }

  is_played = not saving.is_away and @game.flick_by_hand(flick)
  if is_played { saving.save(@game) }
  is_played
}

pub fn flick_by_computer(flick: Flick) -> Bool {
  claim is_fair_step(old @game, @game)
  claim if saving.is_away { identical(@game, old @game) }
  claim before Duel.flick(duel, played) { identical(duel, old @game.duel) and played == flick }
  claim result == any saving.save(saved) returned _ { identical(saved, @game) }

  is_played = not saving.is_away and @game.flick_by_computer(flick)
  if is_played { saving.save(@game) }
  is_played
}

pub fn tick() -> List<Knock> {
  claim is_fair_step(old @game, @game)
  claim if saving.is_away { identical(@game, old @game) }
  claim before Duel.tick(duel) { identical(duel, old @game.duel) }
  claim Duel.flick never called

  if saving.is_away { [] } else { @game.tick() }
}
