import ./sharpening { Strength }

fn Game.rest(edit self) {
  while @duel.is_moving { _ = @tick() }
}

fn replays(flicks: [Flick]) -> Bool {
  Game.replay(Transcript { setup: Setup {}, flicks }) is not none
}

fn backward(pencil: PencilId, strength: Strength) -> Flick {
  Flick { pencil, spot: 0, heading: if pencil < 3 { 180 } else { 0 }, strength }
}

test "a transcript that's taken as a flick begins gives back the duel just as that flick ends" (
  setup: Setup,
  flicks: List<Flick>,
) {
  var game = Game(Setup {})
  expect game.flick_by_hand(backward(1, 60))
  game.start(setup)
  for drawn in flicks[..min(flicks.size, 8)] {
    // Whichever pencil is drawn, its counterpart on the side to play is used.
    flick = Flick { ..drawn, pencil: drawn.pencil % 3 + 3 * Int(game.duel.turn) }
    _ = game.flick_by_hand(flick) or game.flick_by_computer(flick)
    transcript = game.transcript()
    game.rest()
    expect Game.replay(transcript) == game
  }
}

test "a transcript is refused for a flick out of turn, or of a fallen pencil" {
  expect replays([backward(1, 60), backward(3, 1), backward(0, 1)])
  expect not replays([backward(1, 60), backward(3, 1), backward(1, 1)])
  expect not replays([backward(1, 60), backward(0, 1)])
  expect not replays([backward(3, 1)])
}

test "a transcript is refused for a flick after the bell" {
  flicks = List.filled_by(25, i => backward(i % 2 * 3, 1))
  expect replays(flicks[..24]) and not replays(flicks)
}
