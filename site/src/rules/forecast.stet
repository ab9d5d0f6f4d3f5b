// The start of a flick, to show a player who is aiming. It stops at the first knock, or after a
// short way, so that judging the rest is still up to them.
import ./body { Motion }
import ./duel { Duel, Flick }
import ./pencil { Pencil }

pub const range = 240.0
const ticks_between_marks = 5

pub type Ending = rests | knocks | falls | slides_on

pub data Forecast { marks: List<Motion>, last: Pencil, ending: Ending }

pub fn forecast(take duel: Duel, flick: Flick) -> Forecast? {
  if not duel.flick(flick) { return none }
  start = duel.pencils[flick.pencil].motion.center
  var marks = List<Motion>()
  loop {
    for _ in 0..ticks_between_marks {
      has_knocked = not duel.tick().is_empty()
      last = duel.pencils[flick.pencil]
      is_far = (last.motion.center - start).length() > range
      if ending_for(last.is_on_desk(), has_knocked, duel.is_moving, is_far) is some(ending) {
        return Forecast { marks, last, ending }
      }
    }

    marks.push(duel.pencils[flick.pencil].motion)
  }
}

table ending_for(is_on_desk: Bool, has_knocked: Bool, is_moving: Bool, is_far: Bool) -> Ending? {
  false | _    | _     | _    => :falls
  _     | true | _     | _    => :knocks
  _     | _    | false | _    => :rests
  _     | _    | _     | true => :slides_on
  _     | _    | _     | _    => none
}
