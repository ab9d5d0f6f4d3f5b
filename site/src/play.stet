// The duel that's being played.
import ./rules/desk { tick_seconds }
import ./rules/duel as duels { Duel, Flick, PencilId }
import ./rules/pencil { Pencil }

pub var duel = Duel(:maths, :red)

// The pencils as they were before the latest flick.
pub var earlier_pencils: List<Pencil> = []

pub fn can_pick(id: PencilId) -> Bool { @duel.can_flick(id) }

pub fn flick_by_hand(flick: Flick) {
  if can_pick(flick.pencil) { launch(flick) }
}

fn launch(flick: Flick) {
  before = @duel.pencils
  if not @duel.flick(flick) { return }
  @earlier_pencils = before
}

// The duel moves in whole ticks, so a flick ends the same way at any frame rate.
task slide {
  run while @duel.is_moving

  var last_frame = await Window.next_frame()
  var seconds_owed = 0.0
  loop {
    now = await Window.next_frame()

    // A hidden tab gets no frames, so a long gap counts as a short one.
    seconds_owed += min(now - last_frame, 100.0) / 1000.0
    last_frame = now
    while seconds_owed >= tick_seconds {
      _ = @duel.tick()
      seconds_owed -= tick_seconds
    }
  }
}
