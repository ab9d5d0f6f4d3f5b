// The page of an exercise book that lies beside the desk, with the score and the controls.
import icons { Icon }
import ./aiming
import ./art/pencil_art { PencilArt, outline }
import ./controls { Controls }
import ./play
import ./rules/duel { PencilId, flicks_before_bell, pencil_count }
import ./rules/pencil as pencils { Side }
import ./rules/sharpening { new_length }
import ./rules/standings
import ./scrolling

pub view Notebook() {
  <aside class="notebook paper" tabindex="-1" aria-label="Score and controls">
    <Controls/>
    for side in Side.all { <Team side={side}/> }
    // A duel that's won before the bell has nothing left to count down to.
    if not play.duel.is_over() or play.duel.flicks_left == 0 { <Bell/> }
  </aside>
}

fn team_name(side: Side) -> Text {
  level = play.setup.computer else return side.title
  "{side.title}: {if side == :red { "you" } else { level.title }}"
}

view Team(side: Side) {
  <section
    class="team {side.name}"
    class.to-play={play.duel.turn == side and not play.duel.is_over()}
  >
    <h2>
      <span>{team_name(side)}</span>
      <small class="total">"{standings.total_length(play.duel.pencils, side)} mm"</small>
    </h2>
    for id in 0..pencil_count {
      if play.duel.pencils[id].side == side { <Member id={id}/> }
    }
  </section>
}

fn pick(id: PencilId) {
  aiming.pick(id)
  Window.focus("aim")
  scrolling.after_pick_in_notebook()
}

view Member(id: PencilId) {
  live pencil = play.duel.pencils[id]

  <button
    class="plain member"
    class.out={not @pencil.is_on_desk()}
    class.waiting={not play.duel.is_down(id)}
    aria-label={@pencil.name()}
    aria-describedby="length-{id}"
    aria-pressed={aiming.draft?.pencil == id}
    disabled={not play.can_pick(id)}
    on.click={pick(id)}
  >
    <b>{@pencil.grade.stamp}</b>
    <svg viewBox="-76 -6.5 152 13" aria-hidden="true">
      if @pencil.length < new_length { <path class="when-new" d={outline(new_length)}/> }
      <g transform="translate({F64(@pencil.length - new_length) / 2.0})">
        <PencilArt pencil={@pencil}/>
      </g>
    </svg>
    <span class="length" id="length-{id}">
      if not play.duel.is_down(id) {
        "waiting"
      } else if @pencil.is_on_desk() {
        "{@pencil.length} mm"
      } else {
        "fell"
      }
    </span>
  </button>
}

view Bell() {
  live left = play.duel.flicks_left

  <footer class="bell" class.soon={@left <= 4}>
    <Icon name={icons.bell}/>
    <p>
      if @left == 0 { "Time’s up" } else { "{@left.with_noun("flick", "flicks")} until the bell" }
    </p>
    <div aria-hidden="true">
      for flick in 0..flicks_before_bell { <i class.spent={flick >= @left}></i> }
    </div>
  </footer>
}
