// The computer player. It tries flicks on copies of the duel, through the same `Duel.flick` as a
// person's, and picks the one that turned out best. Its levels differ only in how many it tries.
import random { Rng }
import ./desk
import ./duel { Duel, Flick, PencilId, heading_of, pencil_count }
import ./pencil { Pencil, Side }
import ./sharpening { Strength }
import ./standings

// Scores are in millimeters of pencil. Position counts for more than length, or the computer would
// hoard its pencils and never attack.
const survivor_worth = 900
const safety_worth = 1.5
const win_worth = 10000

pub table Level | title: Str   | trial_count: Int {
  daydreamer    | "Daydreamer" | 4
  classmate     | "Classmate"  | 20
  prefect       | "Prefect"    | 200
}

claim Level.all.map(level => level.trial_count) == [4, 20, 200]

pub data Trial { flick: Flick, score: Int }

pub type Search {
  pub readonly duel: Duel,
  pub readonly level: Level,
  pub readonly trials: List<Trial> = [],
  rng: Rng,
}
  claim every trial in @trials { @duel.allows(trial.flick) }
  // Trying a flick costs nothing, and no trial is forgotten.
  claim every method {
    identical(@duel, old @duel) and @level == old @level and @trials.starts_with(old @trials)
  }

pub fn Search.new(take duel: Duel, level: Level, seed: Int) -> Search {
  Search { duel, level, rng: random.new(seed) }
}

pub fn Search.try_another(edit self) {
  // While there's a flick to play, the computer is never left without one.
  claim @duel.is_placing()
    or @duel.is_moving
    or @duel.is_over()
    or @trials.size == old @trials.size + 1

  flick = proposal(@duel, edit @rng) else return
  var after = copy @duel
  if not after.flick(flick) { return }
  after.settle()
  @trials.push(Trial { flick, score: score(after, @duel.turn) })
}

pub fn Search.choice(self) -> Flick? {
  claim (result is none) == @trials.is_empty()
  claim if result is some(flick) {
    @duel.allows(flick) and any best in @trials {
      best.flick == flick and every other in @trials { other.score <= best.score }
    }
  }

  @trials.max_by(trial => trial.score)?.flick
}

// A flick in the rough direction of a rival. Most are struck near the middle, where they carry.
fn proposal(duel: Duel, edit rng: Rng) -> Flick? {
  var own = List<PencilId>()
  for id in 0..pencil_count {
    if duel.can_flick(id) { own.push(id) }
  }

  id = try rng.choice(own)
  pencil = duel.pencils[id]
  rival =
    try rng.choice(duel.pencils.filter(other => other.side != duel.turn and other.is_on_desk()))
  limit = pencil.strength_limit()
  bearing = heading_of(rival.motion.center - pencil.motion.center)
  Flick {
    pencil: id,
    spot: (rng.normal() * 35.0).to_int_clamped(-100, 100),
    heading: (bearing + (rng.normal() * 9.0).to_int_clamped(-90, 90)).floor_mod(360),
    strength: rng.between(limit / 3, limit),
  }
}

fn score(duel: Duel, side: Side) -> Int {
  lead =
    duel.pencils.sum(pencil => if pencil.side == side { worth(pencil) } else { -worth(pencil) })
  if not duel.is_over() { return lead }
  winner = standings.winner(duel.pencils) else return lead
  if winner == side { lead + win_worth } else { lead - win_worth }
}

// A pencil is worth more for being long, and for being far from an edge.
fn worth(pencil: Pencil) -> Int {
  if not pencil.is_on_desk() { return 0 }
  safety = (safety_worth * desk.margin(pencil.motion.center)).to_int_clamped(0, 1000)
  survivor_worth + pencil.length + safety
}
