import icons { Icon }
import widgets/tooltips { Tooltips }
import ./aiming
import ./class_photo { ClassPhoto }
import ./controls { Controls, PutDown }
import ./current
import ./new_duel { NewDuel }
import ./news { News }
import ./notebook { Notebook }
import ./placing
import ./play
import ./rule_book { RuleBook }
import ./rules/computer { Search }
import ./rules/duel { Duel }
import ./rules/game as games { Game, is_full_search }
import ./saving
import ./sound { SoundSwitch }
import ./stage { Stage }

// These cover every handler and task. New pencils come only from the New duel dialog or the result,
// and only the task that follows the frames makes anything slide.
claim never uses Game.start except [NewDuel, ClassPhoto]
claim never uses Game.tick except [play.slide]

// Nothing else can make a game to put in the real one's place, or save one over it.
claim never uses Game.new except [Game.start, saving.opening_game]
claim never uses Game.replay except [saving.opening_game]

claim never uses saving.save except [
  current.start,
  current.place_by_hand,
  current.place_by_computer,
  current.flick_by_hand,
  current.flick_by_computer,
]

// Only a flick that was saved at the flat price pays that. Even the outlines and the computer's
// trials go by grade.
claim never uses Duel.flick_at_flat_price except [Game.replay]

// A person flicks only by letting go of a pull, or from the sliders' form.
claim never uses Game.flick_by_hand except [aiming.let_go, Controls]

// A person's pencil is placed only by the action that then pauses, and only the Put down button
// calls that action.
claim never uses Game.place_by_hand except [placing.put_down]
claim never uses placing.put_down except [PutDown]

// The computer thinks only about the duel that's being played.
claim never uses Game.new_search except [play.new_search]
claim never uses Game.survey except [play.survey]

// The computer plays only what it has chosen from all the trials that its level promises.
claim before Game.flick_by_computer(_, flick) {
  any Game.new_search(game, _) returned some(_) {
    any Search.choice(search) returned chosen { chosen == flick and is_full_search(search, game) }
  }
}

// It puts a pencil down only at the place that its survey found safest.
claim before Game.place_by_computer(_, place) {
  any Game.survey(_, _) returned some(survey) { survey.choice == place }
}

view Page() {
  if current.is_behind { <CatchingUp/> } else { <Classroom/> }
}

// The button is for a reload that has been stopped.
view CatchingUp() {
  <main class="light catching-up">
    <div class="paper stack">
      <p role="status">"Fetching the duel as it was last saved…"</p>
      <button on.click={Nav.reload()}>"Try again"</button>
    </div>
  </main>
}

view Classroom() {
  var is_setting_up = false
  var is_reading_rules = false

  <main class="light" on.keydown.escape={aiming.cancel()}>
    <header class="masthead">
      <h1><small>"The Shrinking"</small>" Pencil Duel"</h1>
      <button on.click={@is_setting_up = true}>"New duel"</button>
      <button class="icon" aria-label="Rules" data-tip="Rules" on.click={@is_reading_rules = true}>
        <Icon name={icons.book_open}/>
      </button>
      <SoundSwitch/>
    </header>
    <News/>
    <Stage/>
    if play.duel.is_over() { <ClassPhoto pencils={play.duel.pencils}/> }
    <Notebook/>
    if @is_setting_up { <NewDuel on.close={@is_setting_up = false}/> }
    if @is_reading_rules { <RuleBook on.close={@is_reading_rules = false}/> }
    <Tooltips/>
  </main>
}
