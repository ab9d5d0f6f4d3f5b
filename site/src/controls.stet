// The sliders, which set a flick exactly, and work from the keyboard.
import ./aiming
import ./class_photo { ResultRecall }
import ./play
import ./rules/aim
import ./rules/duel { Flick }
import ./rules/sharpening { cost, strength_limit }
import ./words

pub view Controls() {
  <section class="controls" class.over={play.duel.is_over()} id="controls" aria-label="Your flick">
    if play.duel.is_over() {
      <h2>"The duel is over"</h2>
      <ResultRecall/>
    } else if aiming.draft is some(flick) {
      <Sliders key={flick.pencil} flick={flick}/>
    } else {
      <h2>"How to flick"</h2>
      <ol>
        <li><b>"Press"</b>" one of your pencils. The nearer its end, the more it will spin."</li>
        <li><b>"Pull back"</b>" to aim. A long pull costs length, and that never grows back."</li>
        <li><b>"Let go."</b></li>
      </ol>
      <p class="aside">"Or pick a pencil below, and use sliders."</p>
    }
  </section>
}

view Sliders(flick: Flick) {
  live pencil = play.duel.pencils[flick.pencil]
  live limit = strength_limit(@pencil.length)

  <form on.submit={aiming.shoot()}>
    <h2>
      {@pencil.name()}
      <small id="bill">"{@pencil.length} → {@pencil.length - cost(flick.strength)} mm"</small>
    </h2>
    <Slider
      label="Strike"
      min="-100"
      max="100"
      amount={flick.spot}
      reading={words.place(flick.spot)}
      on.slide={aiming.set_spot(value)}
    />
    <Slider
      label="Aim"
      id="aim"
      min="-180"
      max="179"
      amount={aim.swerve(play.duel, flick)}
      reading={words.direction(play.duel, flick)}
      on.slide={aiming.set_swerve(value)}
    />
    <Slider
      label="Strength"
      min="1"
      max={@limit}
      amount={flick.strength}
      reading="{flick.strength} of {@limit}"
      on.slide={aiming.set_strength(value)}
    />
    <button class="primary" aria-label="Flick" aria-describedby="bill">
      "Flick"<span id="price">{words.price(flick.strength)}</span>
    </button>
  </form>
}

view Slider(label: Str, amount: Int, reading: Str, on.slide: Int, ...input) {
  <div class="slider">
    <span>{label}</span>
    <input
      type="range"
      aria-label={label}
      aria-valuetext={reading}
      value={amount}
      on.input={on.slide(value)}
      ...
    />
    <span class="reading">{reading}</span>
  </div>
}
