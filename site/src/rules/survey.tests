import ./desk
import ./layout { Layout }
import ./ruler { deepest_overlap }

fn placed(layout: Layout, level: Level, seed: Int) -> Duel {
  var duel = Duel(layout, :blue, opening: :own)
  while duel.is_placing() {
    survey = Survey(duel, level, seed * 10 + duel.down_count)
    expect survey.places.size == level.trial_count and duel.put_down(survey.choice)
  }

  duel
}

test "over 30 duels, each level's places are allowed and vary, and a higher level's are safer" {
  set_time_limit(120s)
  layout = each(Layout.maths, Layout.art, Layout.lunch)
  var margins = List<F64>()
  for level in Level.all {
    duels = List.filled_by(30, seed => placed(layout, level, seed))
    for duel in duels {
      bodies = duel.pencils.map(pencil => pencil.body()) + duel.clutter.map(thing => thing.body())
      expect deepest_overlap(bodies) < 1e-5
    }

    expect Set.of(duels.map(duel => "{duel.pencils[3].motion.center}")).size > 20
    blue = duels.flat_map(duel => duel.pencils[3..].map(pencil => pencil.motion.center))
    margins.push(blue.sum(desk.margin) / 90.0)
  }

  expect margins[0] < margins[1] < margins[2]
}

test "a place's safety is its dot's distance from the nearest edge" (place: Place) {
  expect F64(safety(place)) == desk.margin(place.pencil(:blue, :soft).motion.center)
}
