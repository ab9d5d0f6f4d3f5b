// The sliders, which set a place or a flick exactly, and work from the keyboard.
import ./aiming
import ./class_photo { ResultRecall }
import ./placing
import ./play
import ./rules/aim
import ./rules/duel { Flick }
import ./rules/pencil { Pencil }
import ./rules/place { Place, most_across, most_forward }
import ./words

pub view Controls() {
  <section
    class="controls"
    class.over={play.duel.is_over()}
    id="controls"
    aria-label={if play.duel.is_placing() { "Placing" } else { "Your flick" }}
  >
    if play.duel.is_over() {
      <h2>"The duel is over"</h2>
      <ResultRecall/>
    } else if placing.held is some(pencil) {
      <Placing pencil={pencil}/>
    } else if aiming.draft is some(flick) {
      <FlickSliders key={flick.pencil} flick={flick}/>
    } else {
      <h2>"How to flick"</h2>
      <ol>
        <li><b>"Press"</b>" one of your pencils. The nearer its end, the more it will spin."</li>
        <li><b>"Pull back"</b>" to aim. A long pull costs length, and that never grows back."</li>
        <li><b>"Let go."</b></li>
      </ol>
      <p class="aside">"Or pick a pencil below, and use sliders."</p>
    }
  </section>
}

// This isn't a form, since Enter on a slider would then put the pencil down.
view Placing(pencil: Pencil) {
  <div id="place">
    <h2 class={pencil.side.name}>
      <span>{pencil.name()}</span>
      <small id="obstacle" role="status">
        if placing.obstacle is some(name) { "Blocked by {name}" }
      </small>
    </h2>
    if placing.movable is some(place) {
      <PlaceSliders place={place}/>
      <PutDown/>
    } else {
      <p>"The computer is placing its pencil."</p>
    }
  </div>
  <p class="aside">
    if placing.movable is not none {
      "Drag the pencil or tap the desk, and turn it by its handle. "
      "Its dot stays in the dashed zone, and it can’t overlap anything. Put down is final."
    }
  </p>
}

view PlaceSliders(place: Place) {
  <Slider
    label="Forward"
    min="0"
    max={most_forward}
    amount={place.forward}
    reading="{place.forward} mm"
    on.slide={placing.slide_to(value, place.across, place.turn)}
  />
  <Slider
    label="Across"
    min={-most_across}
    max={most_across}
    amount={place.across}
    reading={words.across(place.across)}
    on.slide={placing.slide_to(place.forward, value, place.turn)}
  />
  <Slider
    label="Turn"
    min="-180"
    max="180"
    amount={place.turn}
    reading={words.turn(place.turn)}
    on.slide={placing.slide_to(place.forward, place.across, value)}
  />
}

// It's never `disabled`, which would lose it the focus when the next pencil starts out blocked.
// A mouse's double click is one press, even if it's slower than the pause after a place.
pub view PutDown() {
  <button
    class="primary"
    aria-disabled={placing.obstacle is not none}
    aria-describedby="obstacle"
    on.click={if event.touch or event.click_count != 2 { placing.put_down() }}
  >
    "Put down"
  </button>
}

view FlickSliders(flick: Flick) {
  live pencil = play.duel.pencils[flick.pencil]
  live limit = @pencil.strength_limit()

  <form on.submit={aiming.shoot()}>
    <h2>
      {@pencil.name()}
      <small id="bill">
        "{@pencil.length} → {@pencil.length - @pencil.cost(flick.strength)} mm"
      </small>
    </h2>
    <Slider
      label="Strike"
      min="-100"
      max="100"
      amount={flick.spot}
      reading={words.spot(flick.spot)}
      on.slide={aiming.set_spot(value)}
    />
    <Slider
      label="Aim"
      id="aim"
      min="-180"
      max="179"
      amount={aim.swerve(play.duel, flick)}
      reading={words.direction(play.duel, flick)}
      on.slide={aiming.set_swerve(value)}
    />
    <Slider
      label="Strength"
      min="1"
      max={@limit}
      amount={flick.strength}
      reading="{flick.strength} of {@limit}"
      on.slide={aiming.set_strength(value)}
    />
    <button class="primary" aria-label="Flick" aria-describedby="bill">
      "Flick"<span id="price">{words.price(@pencil.grade, flick.strength)}</span>
    </button>
  </form>
}

view Slider(label: Str, amount: Int, reading: Str, on.slide: Int, ...input) {
  <div class="slider">
    <span>{label}</span>
    <input
      type="range"
      aria-label={label}
      aria-valuetext={reading}
      value={amount}
      on.input={on.slide(value)}
      ...
    />
    <span class="reading">{reading}</span>
  </div>
}
