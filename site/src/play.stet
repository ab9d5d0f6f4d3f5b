// The duel that's being played.
import ./litter
import ./rules/computer { Level, Search, Trial }
import ./rules/desk { tick_seconds }
import ./rules/duel as duels { Duel, Flick, PencilId }
import ./rules/layout { Layout }
import ./rules/pencil { Pencil, Side }
import ./rules/sharpening { cost }
import ./sound

const trials_a_frame = 3

// `computer` is none when two friends are playing. Otherwise the computer plays Blue.
pub data Setup { layout: Layout = :maths, computer: Level? = Level.daydreamer, first: Side = :red }

pub var setup = Setup {}
pub var duel = Duel(@setup.layout, @setup.first)
pub var duel_number = 1

// The pencils as they were before the latest flick.
pub var earlier_pencils: List<Pencil> = []

// What the computer has tried in this turn, and then the flick that it has settled on.
pub var trials: List<Trial> = []
pub var intention: Flick? = none

pub live is_thinking = @setup.computer is not none
  and @duel.turn == :blue
  and not @duel.is_moving
  and not @duel.is_over()

pub fn start(chosen: Setup) {
  @setup = chosen
  @duel = Duel(chosen.layout, chosen.first)
  @duel_number += 1
  @earlier_pencils = []
  litter.sweep()
  forget_thoughts()
}

fn forget_thoughts() {
  @trials = []
  @intention = none
}

pub fn can_pick(id: PencilId) -> Bool { not @is_thinking and @duel.can_flick(id) }

pub fn flick_by_hand(flick: Flick) {
  if can_pick(flick.pencil) { launch(flick) }
}

fn launch(flick: Flick) {
  before = @duel.pencils
  if not @duel.flick(flick) { return }
  @earlier_pencils = before
  litter.shave(before[flick.pencil], cost(flick.strength))
  sound.flick(cost(flick.strength))
}

fn count_on_desk() -> Int { @duel.pencils.count(pencil => pencil.is_on_desk()) }

fn tick() {
  count_before = count_on_desk()
  for knock in @duel.tick() {
    litter.flash(knock)
    sound.knock(knock.speed)
  }

  if count_on_desk() < count_before { sound.fall() }
  if @duel.is_over() { sound.bell() }
}

// The duel moves in whole ticks, so a flick ends the same way at any frame rate.
task slide {
  run while @duel.is_moving

  var last_frame = await Window.next_frame()
  var seconds_owed = 0.0
  loop {
    now = await Window.next_frame()

    // A hidden tab gets no frames, so a long gap counts as a short one.
    seconds_owed += min(now - last_frame, 100.0) / 1000.0
    last_frame = now
    while @duel.is_moving and seconds_owed >= tick_seconds {
      tick()
      seconds_owed -= tick_seconds
    }
  }
}

// The trials are spread over frames, so that the page never stalls. The pauses are for the
// onlooker.
task think {
  run while @is_thinking
  restart on @duel_number

  level = @setup.computer else return
  var search = Search(@duel, Random.below(1_000_000_000))
  await sleep(500ms)
  for count in 1..=level.trial_count {
    search.try_another()
    @trials = search.trials
    if count % trials_a_frame == 0 { _ = await Window.next_frame() }
  }

  await sleep(500ms)
  flick = search.choice() else panic("the computer has no flick")
  @trials = []
  @intention = flick
  await sleep(900ms)
  forget_thoughts()
  launch(flick)
}
