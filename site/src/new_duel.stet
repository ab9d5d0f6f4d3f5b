// Starting a duel, and the dialog in which to choose its opponent, its desk and its places.
import widgets/dialog { Dialog }
import ./aiming
import ./pieces { Pieces }
import ./placing
import ./play
import ./rules/game { Setup }
import ./rules/computer as computers { Level }
import ./rules/desk { depth, width }
import ./rules/duel { Duel }
import ./rules/layout as layouts { Layout, Opening }

// Start and Rematch both come here, so that nothing that a player had in hand outlasts its duel.
pub fn start(setup: Setup) {
  aiming.cancel()
  placing.reset()
  play.start(setup)
}

pub view NewDuel(on.close) {
  var computer = play.setup.computer
  var layout = play.setup.layout
  var opening = play.setup.opening

  fn submit() {
    start(Setup { layout: @layout, computer: @computer, opening: @opening })
    on.close()
  }

  <Dialog class="paper" aria-label="Set up a duel" on.close={on.close()}>
    <form on.submit={submit()}>
      <h2>"A new duel"</h2>
      <fieldset class="opponents">
        <legend>"Who plays Blue?"</legend>
        <Choice
          name="opponent"
          label="A friend"
          note="Take turns on this screen"
          is_chosen={@computer is none}
          on.choose={@computer = none}
        />
        for level in Level.all {
          <Choice
            name="opponent"
            label={level.title}
            note="The computer tries {level.trial_count} flicks"
            is_chosen={@computer == level}
            on.choose={@computer = level}
          />
        }
      </fieldset>
      <fieldset class="desks">
        <legend>"Which desk?"</legend>
        for option in Layout.all {
          <Choice
            name="desk"
            label={option.title}
            note={option.blurb}
            is_chosen={@layout == option}
            on.choose={@layout = option}
          >
            <svg viewBox="{-width / 2.0} {-depth / 2.0} {width} {depth}" aria-hidden="true">
              <Pieces duel={Duel(option, :red, opening: @opening)}/>
            </svg>
          </Choice>
        }
      </fieldset>
      <fieldset class="openings">
        <legend>"Where do the pencils start?"</legend>
        for option in Opening.all {
          <Choice
            name="opening"
            label={option.title}
            note={option.blurb}
            is_chosen={@opening == option}
            on.choose={@opening = option}
          />
        }
      </fieldset>
      <footer>
        <button type="button" on.click={on.close()}>"Cancel"</button>
        <button class="primary">"Start"</button>
      </footer>
    </form>
  </Dialog>
}

view Choice(label: Str, note: Str, is_chosen: Bool, on.choose, children: view(), ...input) {
  <label class="choice">
    <input type="radio" aria-label={label} checked={is_chosen} on.change={on.choose()} .../>
    children()
    <b>{label}</b>
    <span>{note}</span>
  </label>
}
