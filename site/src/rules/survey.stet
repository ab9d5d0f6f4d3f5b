// How the computer places a pencil. It tries places at random, under the same limits as a person,
// and takes the safest. Its levels differ only in how many it tries.
import random
import ./computer { Level }
import ./duel { Duel }
import ./place { Place, most_across, most_forward }

pub type Survey { pub readonly places: List<Place>, pub readonly choice: Place }
  claim @places.has(@choice) and every place in @places { safety(place) <= safety(@choice) }

// How far the dot is from the nearest edge of the desk.
fn safety(place: Place) -> Int { min(place.forward, most_across - place.across.abs()) }

pub spec fn is_full_survey(survey: Survey, duel: Duel, level: Level) -> Bool {
  survey.places.size == level.trial_count
    and every place in survey.places { duel.allows_place(place) }
}

pub fn Survey.new(duel: Duel, level: Level, seed: Int) -> Survey {
  require duel.is_placing()
  claim is_full_survey(result, duel, level)

  var rng = random.new(seed)
  var places = List<Place>()

  // A blocked place doesn't count. Two pencils and the clutter always leave plenty that aren't.
  while places.size < level.trial_count {
    place = Place {
      forward: rng.between(0, most_forward),
      across: rng.between(-most_across, most_across),
      turn: rng.between(-180, 180),
    }

    if duel.allows_place(place) { places.push(place) }
  }

  choice = places.max_by(safety) else panic("no place was tried")
  Survey { places, choice }
}
