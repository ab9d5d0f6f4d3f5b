// The lines above the desk, which say whose turn it is and what has just happened.
import ./placing
import ./play
import ./words

fn headline() -> Text {
  if play.duel.is_over() { return "Pencils down!" }
  if play.is_thinking { return "Blue is thinking" }
  if placing.held is some(pencil) { return "{pencil.side.title} to place {pencil.grade.stamp}" }
  if play.duel.is_moving {
    "{play.duel.turn.title} flicks…"
  } else {
    "{play.duel.turn.title} to flick"
  }
}

fn detail() -> Text {
  if placing.held is some(pencil) {
    if play.is_thinking { return "It’s finding a place for its {pencil.grade.stamp}." }
    return "Move it in your zone, and press Put down."
  }

  if not play.earlier_pencils.is_empty() {
    return words.report(play.earlier_pencils, play.duel.pencils)
  }

  rival = if play.setup.computer is none { "other side" } else { "computer" }
  "Knock the {rival}’s pencils off the desk."
}

pub view News() {
  <div id="news" class="news {play.duel.turn.name}" class.over={play.duel.is_over()} role="status">
    <strong>{headline()}</strong>
    <p>{detail()}</p>
  </div>
}
