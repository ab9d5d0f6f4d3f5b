// The duel that's being played.
import ./current
import ./litter
import ./rules/computer { Search, Trial }
import ./rules/desk { tick_seconds }
import ./rules/duel as duels { Flick, PencilId }
import ./rules/game as games { Game, Setup }
import ./rules/place { Place }
import ./rules/survey as surveys { Survey }
import ./sound

const trials_a_frame = 3

pub live setup = current.game.setup
pub live duel = current.game.duel
pub live duel_number = current.game.duel_number
pub live earlier_pencils = current.game.earlier_pencils
pub live is_for_newcomer = current.game.is_for_newcomer()
pub live is_thinking = current.game.is_computers_turn()

// What the computer has tried in this turn, and then the flick that it has settled on.
pub var trials: List<Trial> = []
pub var intention: Flick? = none

// The same, for a pencil that it's placing.
pub var tried_places: List<Place> = []
pub var intended_place: Place? = none

pub fn start(chosen: Setup) {
  current.start(chosen)
  litter.sweep()
  forget_thoughts()
}

fn forget_thoughts() {
  @trials = []
  @intention = none
  @tried_places = []
  @intended_place = none
}

pub fn can_pick(id: PencilId) -> Bool { current.game.can_pick(id) }

pub fn place_by_hand(place: Place) -> Bool { current.place_by_hand(place) }

pub fn flick_by_hand(flick: Flick) {
  if current.flick_by_hand(flick) { announce(flick) }
}

fn flick_by_computer(flick: Flick) {
  if current.flick_by_computer(flick) { announce(flick) }
}

fn announce(flick: Flick) {
  pencil = @earlier_pencils[flick.pencil]
  litter.shave(pencil, pencil.cost(flick.strength))
  sound.flick(pencil.cost(flick.strength))
}

fn count_on_desk() -> Int { @duel.pencils.count(pencil => pencil.is_on_desk()) }

fn tick() {
  count_before = count_on_desk()
  for knock in current.tick() {
    litter.flash(knock)
    sound.knock(knock.speed)
  }

  if count_on_desk() < count_before { sound.fall() }
  if @duel.is_over() { sound.bell() }
}

// The duel moves in whole ticks, so a flick ends the same way at any frame rate.
task slide {
  run while @duel.is_moving

  var last_frame = await Window.next_frame()
  var seconds_owed = 0.0
  loop {
    now = await Window.next_frame()

    // A hidden tab gets no frames, so a long gap counts as a short one.
    seconds_owed += min(now - last_frame, 100.0) / 1000.0
    last_frame = now
    while @duel.is_moving and seconds_owed >= tick_seconds {
      tick()
      seconds_owed -= tick_seconds
    }
  }
}

pub fn new_search(seed: Int) -> Search? {
  claim every Game.new_search(game, _) returned _ { identical(game, current.game) }

  current.game.new_search(seed)
}

pub fn survey(seed: Int) -> Survey? {
  claim every Game.survey(game, _) returned _ { identical(game, current.game) }

  current.game.survey(seed)
}

// Places are quick to try, so this waits for no frames, and takes as long on a slow screen.
task choose_place {
  run while @is_thinking and @duel.is_placing()
  restart on @duel_number

  found = survey(Random.below(1_000_000_000)) else return
  @tried_places = found.places
  await sleep(900ms)
  @intended_place = found.choice
  await sleep(700ms)
  await until not current.is_away
  forget_thoughts()
  _ = current.place_by_computer(found.choice)
}

// The trials are spread over frames, so that the page never stalls. The pauses are for the
// onlooker.
task think {
  run while @is_thinking and not @duel.is_placing()
  restart on @duel_number

  var search = new_search(Random.below(1_000_000_000)) else return
  await sleep(500ms)
  for count in 1..=search.level.trial_count {
    invariant search.trials.size == count - 1
    invariant not search.duel.is_moving and not search.duel.is_over()

    search.try_another()
    @trials = search.trials
    if count % trials_a_frame == 0 { _ = await Window.next_frame() }
  }

  await sleep(500ms)
  flick = search.choice() else panic("the computer has no flick")
  @trials = []
  @intention = flick
  await sleep(900ms)
  await until not current.is_away
  forget_thoughts()
  flick_by_computer(flick)
}
