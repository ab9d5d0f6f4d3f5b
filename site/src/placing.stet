// The pencil in hand, which is still to be put down.
import ./play
import ./rules/place as places { usual_place }

// These are none once all six are down.
live usual = play.duel.in_hand().map(id => usual_place(play.duel.pencils[id].grade))
pub live place = @usual.map(usual => play.intended_place else usual)
pub live held = if @place is some(place) { play.duel.held_at(place) } else { none }
pub live obstacle = if @held is some(pencil) { play.duel.obstacle_to(pencil) } else { none }
