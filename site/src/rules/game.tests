import ./pencil { Grade }
import ./place { usual_place }
import ./sharpening { Strength }

fn Game.rest(edit self) {
  while @duel.is_moving { _ = @tick() }
}

// Whichever pencil is drawn, its counterpart on the side to play is used.
fn Game.counterpart(self, drawn: Flick) -> Flick {
  Flick { ..drawn, pencil: drawn.pencil % 3 + 3 * Int(@duel.turn) }
}

// A page counts its duels afresh each time that it opens.
fn as_opened(game: Game) -> Game { Game { ..game, duel_number: 1 } }

fn replays(flicks: [Flick]) -> Bool {
  Game.replay(Transcript { setup: Setup {}, flicks }) is not none
}

fn backward(pencil: PencilId, strength: Strength) -> Flick {
  Flick { pencil, spot: 0, heading: if pencil < 3 { 180 } else { 0 }, strength }
}

// Each is listed twice, once for each side.
fn corners() -> List<Place> {
  [(0, -210), (0, 210), (220, 210), (0, 0)].flat_map(((forward, across)) => List.filled(2, Place {
    forward,
    across,
    turn: 90,
  }))
}

test "a transcript that's taken as a flick begins gives back the duel just as that flick ends" (
  setup: Setup,
  places: List<Place>,
  flicks: List<Flick>,
) {
  var game = Game(Setup {}, is_first_visit: true)
  expect game.flick_by_hand(backward(1, 60))
  game.start(setup)
  for place in places + corners() {
    _ = game.put_down(place)
    expect Game.replay(game.transcript()) == as_opened(game)
  }

  for drawn in flicks[..min(flicks.size, 8)] {
    flick = game.counterpart(drawn)
    _ = game.flick_by_hand(flick) or game.flick_by_computer(flick)
    transcript = game.transcript()
    game.rest()
    expect Game.replay(transcript) == as_opened(game)
  }
}

test "a duel that began at the flat price goes on by grade, and is played over just as it went" (
  layout: Layout,
  earlier: List<Flick>,
  later: List<Flick>,
) {
  setup = Setup { layout, computer: none }
  var game = Game(setup)
  for drawn in earlier[..min(earlier.size, 4)] {
    flicks = game.flicks + [game.counterpart(drawn)]
    if Game.replay(Transcript { setup, flicks }) is some(longer) { game = longer }
  }

  for drawn in later[..min(later.size, 4)] {
    flick = game.counterpart(drawn)
    was = copy game.duel.pencils[flick.pencil]
    if not game.flick_by_hand(flick) { continue }
    expect game.duel.pencils[flick.pencil].length == was.length - cost(was.grade, flick.strength)
    game.rest()
    expect Game.replay(game.transcript())?.duel == game.duel
  }
}

test "a transcript is refused if its count of flat prices doesn't fit its flicks" {
  flat_count = each(-1, 0, 1, 2)
  transcript = Transcript { setup: Setup {}, flicks: [backward(0, 40)], flat_count }
  length = Game.replay(transcript).map(game => Int(game.duel.pencils[0].length))
  expect length == match flat_count {
    0 => some(145)
    1 => some(146)
    else => none
  }
}

test "a transcript is refused for a flick out of turn, or of a fallen pencil" {
  expect replays([backward(1, 60), backward(3, 1), backward(0, 1)])
  expect not replays([backward(1, 60), backward(3, 1), backward(1, 1)])
  expect not replays([backward(1, 60), backward(0, 1)])
  expect not replays([backward(3, 1)])
}

test "a transcript is refused for a flick after the bell" {
  flicks = List.filled_by(25, i => backward(i % 2 * 3, 1))
  expect replays(flicks[..24]) and not replays(flicks)
}

fn replays_own(places: [Place], flicks: [Flick]) -> Bool {
  Game.replay(Transcript { setup: Setup { opening: :own }, places, flicks }) is not none
}

test "a transcript is refused for a blocked place, a seventh, or a flick before the sixth" {
  six = Grade.all.flat_map(grade => List.filled(2, usual_place(grade)))
  expect replays_own(six, [backward(1, 1)])
  for count in 0..6 {
    expect replays_own(six[..count], [])
    expect not replays_own(six[..count], [backward(count % 2 * 3, 1)])
  }

  expect not replays_own([six[0], six[0], six[0]], [])
  expect not replays_own(six + [corners()[0]], [])
}

test "a transcript with the usual places can't have places of its own" {
  expect Game.replay(Transcript { setup: Setup {}, places: [corners()[0]], flicks: [] }) is none
}

test "a person can't put down the computer's pencil, nor the computer a person's" {
  var game = Game(Setup { opening: :own })
  expect game.survey(1) is none and not game.place_by_computer(usual_place(:soft))
  expect game.place_by_hand(usual_place(:soft)) and not game.place_by_hand(usual_place(:soft))
  expect game.new_search(1) is none
  expect game.place_by_computer(game.survey(1)?.choice else panic("there's no survey"))
}
