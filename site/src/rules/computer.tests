import ./layout { Layout }

fn searched(duel: Duel, level: Level, seed: Int) -> Search {
  var search = Search(duel, level, seed)
  for _ in 0..level.trial_count { search.try_another() }
  search
}

fn played_out(layout: Layout, red: Level, blue: Level, seed: Int) -> Duel {
  var duel = Duel(layout, :red)
  while not duel.is_over() {
    level = if duel.turn == :red { red } else { blue }
    flick = searched(duel, level, seed * 100 + duel.flicks_left).choice() else panic("no flick")
    expect duel.flick(flick)
    duel.settle()
  }

  duel
}

test "the computer picks its best trial, and the real flick turns out just as the trial did" {
  var duel = Duel(:art, :blue)
  search = searched(duel, :classmate, 7)
  expect search.trials.size == 20
  expect duel.flick(search.choice() else panic("no flick"))
  duel.settle()
  expect score(duel, :blue) == search.trials.map(trial => trial.score).max()
}

test "the computer tries all its pencils, and strengths right up to a player's limit" {
  trials = searched(Duel(:maths, :blue), :prefect, 3).trials
  expect trials.map(trial => Int(trial.flick.strength)).max() == 100
  expect Set.of(trials.map(trial => trial.flick.pencil)).size == 3
}

test "the prefect beats the daydreamer on every desk, even going second" (layout: Layout) {
  set_time_limit(120s)
  expect standings.winner(played_out(layout, :daydreamer, :prefect, 1).pencils) == Side.blue
}

test "there's nothing to choose once the duel is over" {
  finished = played_out(:maths, :daydreamer, :daydreamer, 2)
  expect searched(finished, :classmate, 1).choice() is none
}
