// The rules, as a player reads them. The figures come from the code that keeps them.
import widgets/dialog { Dialog }
import ./art/pencil_art { PencilArt }
import ./rules/body { Motion }
import ./rules/duel { flicks_before_bell }
import ./rules/forecast
import ./rules/pencil { Grade, Pencil }
import ./rules/place { most_forward }
import ./rules/sharpening { Strength, free_strength, full_strength, stub_length }
import ./rules/vector { Vector }
import ./words

const sample_strengths: List<Strength> = [free_strength, 40, 60, 80, full_strength]
const sample = Pencil { side: :red, grade: :medium, motion: Motion { center: Vector {} } }

view Prices() {
  <div class="prices">
    <table aria-label="Prices">
      <thead>
        <tr>
          <th scope="col">"Strength"</th>
          for grade in Grade.all { <th scope="col">{grade.stamp}</th> }
        </tr>
      </thead>
      <tbody>
        for strength in sample_strengths {
          <tr>
            <td>"{strength}"</td>
            for grade in Grade.all { <td>{words.price(grade, strength)}</td> }
          </tr>
        }
      </tbody>
    </table>
  </div>
}

pub view RuleBook(on.close) {
  <Dialog class="paper" aria-label="The rules" on.close={on.close()}>
    <h2 tabindex="-1" autofocus>"The rules"</h2>
    <p>
      <b>"Knock the other side off. "</b>
      "A pencil falls only when its balance point, the white dot, leaves the desk. This one is safe:"
    </p>
    <svg
      viewBox="-170 -16 290 32"
      role="img"
      aria-label="A pencil with almost half of its length over the edge"
    >
      <rect x="-170" y="-16" width="290" height="32" fill="#2d5553"/>
      <rect x="-170" y="-16" width="175" height="32" fill="#e0b075"/>
      <PencilArt pencil={sample}/>
    </svg>
    <p>
      <b>"Pay for strength with length. "</b>
      "A hard flick sharpens the pencil that makes it, for good. "
      "Soft lead wears faster, so a 2B pays a quarter more than an HB, and a 2H a quarter less. "
      "A stub is hard to hit, but light and easy to shove. "
      "No pencil goes below {stub_length} mm, so a short one can only flick as hard as it can pay for."
    </p>
    <Prices/>
    <p>
      <b>"Beat the bell. "</b>
      "It rings after {flicks_before_bell / 2} flicks each. Then the side with more pencils wins, and their total length settles a tie."
    </p>
    <p>
      <b>"Aim by the outlines. "</b>
      "They stop at the first knock or after {forecast.range.to_fixed(0)} mm. A dark one warns of a fall, but a pencil can still fall after a pale one. "
      "The computer sees further, to the end of each flick that it tries."
    </p>
    <p>
      <b>"Pull from a pencil to flick it. "</b>
      "To call off a pull, bring it back to where it began, or press Escape. "
      "A drag from the bare desk only aims. So if there’s no room to pull, tap the pencil, drag anywhere else, and press Flick."
    </p>
    <p>
      <b>"Place your own, if you choose that in New duel. "</b>
      "Take turns to put down both 2Bs, both HBs and both 2Hs, and then whoever began flicks first. "
      "A pencil’s dot has to be within {most_forward} mm of your end. It may overhang, and touch things, but not overlap them. "
      "Drag it or tap the desk, turn it by its handle, and press Put down. That’s free, and final."
    </p>
    <button class="primary" on.click={on.close()}>"Back to the desk"</button>
  </Dialog>
}
